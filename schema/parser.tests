import ../solver/linear { variable }
import ../tests/support/reports { refusal }

test "an operation's inputs are its arguments, and then the record" {
  model = parse("""
    field coupon: optional text  # A comment runs to the end of its line.
    field balance: -5 to 1_000
    operation spend(amount: 1 to 9) when has coupon: decrement balance by amount, remove coupon
    """)

  expect model.fields[1] == Field { name: "balance", kind: :number(-5, 1000) }
  spend = model.operations[0]
  expect spend.writes.get(2) == Write.add(variable(0).times(-1))
  expect spend.writes.get(1) == Write.set(constant(0))
  expect spend.guard.evaluate([9, 1, 0, 1, 0, 1])
  expect not spend.guard.evaluate([10, 1, 0, 1, 0, 1])
  expect not spend.guard.evaluate([9, 1, 0, 0, 0, 1])
}

fn allows(declaration: Str, value: Int, presence: Int) -> Bool {
  parse("field x: {declaration}").rules[0].condition.evaluate([value, presence])
}

test allows {
  "3 to 5", 5, 1                                  => true
  "3 to 5", 6, 1                                  => false
  "0 to 5", 0, 0                                  => false
  "optional 3 to 5", 0, 0                         => true
  "optional 3 to 5", 0, 1                         => false
  "optional 3 to 5", 3, 0                         => false
  "'a' | 'b'", 2, 1                               => true
  "'a' | 'b'", 0, 1                               => false
  "flag", 2, 1                                    => false
  "-9223372036854775808 to 0", Int.min_value(), 1 => true
}

// The line is the schema's second, below the fields n and t.
fn line_refusal(line: Str) -> Text { refusal("field n: 0 to 9 field t: optional text\n{line}") }

test line_refusal {
  "field n: flag"                                    => "2:7: `n` is already declared"
  "field m: 5 to 4"                                  => "2:10: this range is empty"
  "field _5: 0 to 9 field m: 0 to _5"                => "2:32: expected a whole number"
  "field m: -_5 to 9"                                => "2:11: expected a whole number"
  "field m: 0..9"                                    => "2:11: expected `to`"
  "field m: 0 to 9223372036854775808"                => "2:15: a bound has to fit in a signed 64-bit number"
  "field m: 'a' | 'a'"                               => "2:16: 'a' is already listed"
  "constraint c: n > 1.5"                            => "2:20: an expression can't have `.`"
  "constraint c: true constraint c: true"            => "2:31: `c` is already declared"
  "constraint c: n * 9999999999 * 9999999999 > 0"    => "2:1: this declaration's arithmetic is too large"
  "operation o: set t operation o: set t"            => "2:30: `o` is already declared"
  "operation o(n: flag): set t"                      => "2:13: `n` is already declared"
  "operation o(p: flag): set p to true"              => "2:27: no field called `p` is declared above this"
  "operation o: remove n"                            => "2:21: `n` isn't optional"
  "operation o: increment t"                         => "2:24: expected a number"
  "operation o: set n"                               => "2:19: expected `to`"
  "operation o: set t to 'x'"                        => "2:23: a text can only be set to another, or with no `to`"
  "operation o: increment n, set n to 0"             => "2:27: `n` is already changed"
  "operation o: clear n"                             => "2:14: expected `set`, `increment`, `decrement` or `remove`"

  // Safeguards.
  "operation x when n < 9 compares n: increment n"   => "accepted"
  "operation x compares b: increment n"              => "2:22: no field called `b` is declared above this"
  "operation x compares b: increment n field b: flag" => "2:22: no field called `b` is declared above this"
  "operation x(p: 1 to 3) compares p: increment n by p" => "2:33: no field called `p` is declared above this"
  "operation x compares n, n: increment n"           => "2:25: `n` is already compared"
  "operation x compares: increment n"                => "2:21: expected a name"
  "operation x compares n,: increment n"             => "2:24: expected a name"
  "operation x compares n compares n: increment n"   => "2:24: expected `:`"
  "operation x compares n when n < 5: increment n"   => "2:24: expected `:`"
  "operation x compares n rechecks n < 9: increment n" => "accepted"
  "operation x rechecks n < 9 iff true: increment n" => "accepted"
  "operation x rechecks n < 9 when n < 5: increment n" => "2:28: expected `:`"
  "operation x rechecks n < 9 compares n: increment n" => "2:28: expected `:`"
  "operation x rechecks true rechecks true: increment n" => "2:27: expected `:`"
  "operation x rechecks: increment n"                => "2:21: expected a name"
  "enforced field b: flag enforced constraint c: b"  => "accepted"
  "enforced operation x: increment n"                => "2:10: expected `field` or `constraint`"
  "enforced enforced field b: flag"                  => "2:10: expected `field` or `constraint`"
  "enforced"                                         => "2:1: `enforced` belongs before the word `field` or `constraint` that it marks, on the same line"
}

test "deep nesting is refused, and doesn't overflow the stack" {
  opening = each("(", "not ", "-", "true implies ", "count(")
  expect line_refusal("constraint c: {opening.repeat(50_000)}")
    .ends_with("more than 64 levels deep")
}

test "64 levels of nesting are accepted, and 65 aren't" {
  (opening, middle, closing) = each(
    ("(", "true", ")"),
    ("not ", "true", ""),
    ("-", "n > 0", ""),
    ("true implies ", "true", ""),
  )
  deepest = "{opening.repeat(64)}{middle}{closing.repeat(64)}"
  expect line_refusal("constraint c: {deepest}") == "accepted"
  expect line_refusal("constraint c: {opening}{deepest}{closing}")
    .ends_with("more than 64 levels deep")
}

test "only a field can be costly, and the word comes after `enforced`" {
  (line, expected) = each(
    ("costly field b: flag", "accepted"),
    ("enforced costly field b: flag", "accepted"),
    ("operation x(costly: 1 to 3): increment n by costly", "accepted"),
    ("costly constraint c: n > 0", "2:8: expected `field`"),
    ("costly operation x: increment n", "2:8: expected `field`"),
    ("costly enforced field b: flag", "2:8: expected `field`"),
    ("costly costly field b: flag", "2:8: expected `field`"),
    ("enforced costly constraint c: n > 0", "2:17: expected `field`"),
    ("costly", "2:1: `costly` belongs before the word `field` that it marks, on the same line"),
    ("operation x(costly p: 1 to 3): increment n by p", "2:20: expected `:`"),
  )

  expect line_refusal(line) == expected
}

test "a mark belongs to the field after it, and a name at the end of a declaration isn't one" {
  model = parse("""
    field costly: flag
    constraint c: costly
    field plain: flag
    constraint d: costly
    costly field marked: flag
    field last: flag
    """)

  expect model.costly.keys() == [2]
}
