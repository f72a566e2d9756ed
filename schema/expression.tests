const scope: List<Field> = [
  Field { name: "count", kind: :number(0, 9) },
  Field { name: "paid", kind: :flag },
  Field { name: "status", kind: :choice(["draft", "live"]) },
  Field { name: "email", kind: :text, is_optional: true },
]

// The record has a count of 5, is paid, is a draft, and has no email.
fn is_true(text: Str) -> Bool {
  var input = tokens.scanner(text)
  parsed = read_condition(edit input, scope)
  input.expect_end()
  parsed.evaluate([5, 1, 1, 1, 1, 1, 0, 0])
}

fn refusal(text: Str) -> Text {
  _ = is_true(text) catch scan.ParseError(e) { return "{e.column}: {e.message}" }
  "accepted"
}

test is_true {
  "2 + 3 * count - 1 == 16"                    => true
  "(2 + 3) * -count == -2_5"                   => true
  "10 - count - 1 == 4"                        => true
  "4 < count <= 5"                             => true
  "4 < count < 5"                              => false
  "count >= 5 and not count > 5"               => true
  "count != 5"                                 => false
  "paid or paid and false"                     => true
  "not paid or paid"                           => true
  "false implies false implies false"          => true
  "paid implies has email"                     => false
  "has email iff status == 'live'"             => true
  "paid iff has email"                         => false
  "'draft' == status and status != 'live'"     => true
  "paid != has email"                          => true
  "count(paid, has email, not has email) == 2" => true
}

test "a constant that's too large for a factor can be on either side of a small one" {
  expect is_true("-9223372036854775808 * 2 == 2 * -9223372036854775808")
  expect is_true("9_223_372_036_854_775_805 * 181 * -41 < count")
}

test refusal {
  "cuont > 0"         => "1: no field called `cuont` is declared above this"
  "count * count > 0" => "1: one side of `*` has to be a constant"
  "count + paid > 0"  => "9: expected a number"
  "status < 'live'"   => "1: expected a number"
  "count > 5x"        => "9: expected a whole number that fits in 64 bits"
  "email == email"    => "1: only numbers, flags and choices can be compared"
  "paid or email"     => "9: expected a condition, such as `stock > 0` or `has email`"
  "count(count > 1)"  => "7: expected a flag, `has`, `true` or `false`"
  "status == 'live"   => "11: this quote isn't closed"
  "status == 'gone'"  => "11: expected one of 'draft' | 'live', or a choice of just those, in order"
  "paid and or"       => "10: expected a name, but `or` is reserved"
}
