const contacts = """
  field email: optional text
  field phone: optional text
  constraint reachable: has email or has phone
  operation remove_email: remove email
  operation remove_phone: remove phone
  operation change_email: set email
  """

fn example_of(report: Report, one: Str, other: Str) -> Example {
  some(:dangerous(found)) = report.verdict(one, other) else panic("the pair isn't dangerous")
  found
}

fn contact(email: Value, phone: Value) -> Record {
  Map.of_pairs([("email", email), ("phone", phone)])
}

test "two people each remove a different contact method, and none is left" {
  report = analyze(contacts)
  expect example_of(report, "remove_phone", "remove_email") == Example {
    start: contact(:present, :present),
    first: Writer {
      operation: "remove_email",
      arguments: Map(),
      alone: contact(:absent, :present),
    },
    second: Writer {
      operation: "remove_phone",
      arguments: Map(),
      alone: contact(:present, :absent),
    },
    after_both: contact(:absent, :absent),
    broken: [:constraint("reachable")],
  }

  expect report.pairs.size == 6 and report.pairs.count(pair => pair.verdict is :safe) == 5
  expect not report.is_safe()
  expect report.verdict("remove_email", "remove_fax") is none
}

test "an operation can race with itself, with different arguments" {
  report = analyze("""
    field balance: 0 to 1_000_000
    operation withdraw(amount: 300 to 500) when balance == 999: decrement balance by amount
    """)

  found = example_of(report, "withdraw", "withdraw")
  expect found.first.arguments.get("amount") == Value.number(500)
  expect found.after_both.get("balance") == Value.number(-1)
  expect found.broken == [:bounds("balance")]
}

test "a pair is dangerous if only the later declaration saving first breaks it" {
  report =
    analyze("field seats: 0 to 9 operation book: increment seats operation fill: set seats to 9")
  expect example_of(report, "book", "fill").first.operation == "fill"

  // The pair itself still has its names in the order that they were declared.
  expect report.pairs.map(pair => "{pair.one} {pair.other}")
    == ["book book", "book fill", "fill fill"]
}

test "an increment brings a removed number back, counting from 0" {
  report = analyze("""
    field level: optional 5 to 9
    operation clear: remove level
    operation raise: increment level
    """)

  expect example_of(report, "clear", "raise").after_both.get("level") == Value.number(1)
}

test "an example can pass the largest Int" {
  report = analyze("field id: 0 to 9223372036854775807 operation next: increment id")
  expect example_of(report, "next", "next").after_both.get("id") == Value.number(1 << 63)
}

test "a search that runs out of steps is unfinished, and isn't safe" {
  change = each("increment seats", "set seats to seats + 1")
  schema = "field seats: 0 to 9 operation book when seats < 5: {change}"
  finished = analyze(schema)
  expect finished.verdict("book", "book") == Verdict.safe

  // A late increment can still pass the bound.
  expect finished.is_safe() == change.starts_with("set")

  report = analyze(schema, max_steps: 0)
  expect report.verdict("book", "book") == Verdict.unfinished(:out_of_steps)
  expect not report.is_safe()
}

test "arithmetic that's too large is unfinished too" {
  report = analyze("""
    field x: 0 to 9
    constraint huge: 9_000_000_000_000_000_000 * x >= 0
    operation triple: set x to 3 * x
    """)

  expect report.verdict("triple", "triple") == Verdict.unfinished(:number_too_large)
  expect "{report}".contains("triple with triple\n  the search met a number that's too large")
}

test "a schema that no record can meet is refused" {
  expect analyze("field x: 0 to 9 constraint big: x > 9") fails NoValidRecord {}
  expect "{NoValidRecord {}}" == "no record meets all of the schema's bounds and constraints"
}

test "ten guests can't each have their own of nine seats, and giving up on that isn't safe" {
  set_time_limit(120s)
  var schema = "field is_printed: flag operation print: set is_printed to true"
  for guest in 0..10 {
    schema.add(" field seat{guest}: 1 to 9")
    for other in 0..guest {
      schema.add(" constraint apart{guest}_{other}: seat{guest} != seat{other}")
    }
  }

  report = analyze(schema)
  expect not report.is_safe()
  expect report.record_obstacle == Obstacle.out_of_steps
  expect "{report}".contains("Unfinished: whether any record is valid")
}

test "a mistake in a schema is refused with its place" {
  expect analyze("field x: flag\nconstraint c: y") fails SchemaError { line: 2, column: 15, .. }
}

test "a schema with no operations has no pairs" {
  expect analyze(each("", "field x: flag")).pairs.is_empty()
}

test "each remover has to compare the contact method that it relies on" {
  report = analyze(contacts)
  expect report.version_checks == VersionChecks {
    fields: ["email", "phone"],
    by_operation: Map.of_pairs([
      ("remove_email", ["phone"]),
      ("remove_phone", ["email"]),
      ("change_email", []),
    ]),
    is_minimal: true,
  }

  expect report.pairs.map(pair => pair.fields_to_compare.join(" "))
    == ["", "email phone", "", "", "", ""]
}

test "one field that every writer changes is chosen over several" {
  report = analyze("""
    field seats_taken: 0 to 10
    field adults: 0 to 10
    field children: 0 to 10
    constraint adds_up: adults + children == seats_taken
    operation add_adult: increment adults, increment seats_taken
    operation add_child: increment children, increment seats_taken
    """)

  expect report.version_checks.fields == ["seats_taken"]
}

test "the checks cover races that the example doesn't show" {
  report = analyze("""
    field left: 0 to 5
    field right: 0 to 5
    field note: 0 to 5
    operation load(a: 0 to 1, b: 0 to 1): increment left by a, increment right by b, set note to 1
    """)

  expect report.version_checks.fields == ["left", "right"]
}

test "an unfinished pair is still protected, by checks that may not all be needed" {
  report = analyze(contacts, max_steps: 0)
  expect report.version_checks.fields == ["email", "phone"]
  expect not report.version_checks.is_minimal
}

test "a report shows its examples and its checks" {
  expect "{analyze(contacts)}" == """
    Dangerous: remove_email with remove_phone
      start: email = present, phone = present
      remove_email alone: email = absent
      remove_phone alone: phone = absent
      both, in that order: email = absent, phone = absent
      breaks: reachable

    Pairs: 1 dangerous, 0 unfinished, 5 safe.

    Before saving, compare the versions of: email, phone
      remove_email needs: phone
      remove_phone needs: email
    """
}

test "an example shows every kind of value, and each rule that it breaks" {
  report = analyze("""
    field seats: -1 to 0
    field is_open: flag
    field status: 'new' | 'old'
    field note: optional text
    constraint closed_when_over: seats > 0 implies not is_open
    operation book(count: 1 to 1, is_late: flag, next: 'new' | 'old', memo: optional text)
      when not is_open and is_late and status == 'new' and next == 'old' and has note and not has memo:
      increment seats by count, set is_open to is_late, set status to next, set note to memo
    """)

  call = "book(count = 1, is_late = true, next = 'old', memo = absent)"
  expect "{report}".starts_with("""
    Dangerous: book with book
      start: seats = -1, is_open = false, status = 'new', note = present
      {call} alone: seats = 0, is_open = true, status = 'old', note = absent
      {call} alone: seats = 0, is_open = true, status = 'old', note = absent
      both, in that order: seats = 1, is_open = true, status = 'old', note = absent
      breaks: the bounds of seats, closed_when_over

    """)
}

test "an example says so if a writer changes nothing alone" {
  report = analyze("""
    field a: 0 to 1  field b: 0 to 1
    constraint same: a == b
    operation raise: set a to 1, set b to 1
    operation lower: set a to 0
    """)

  expect "{report}".contains("\n  lower alone: no change\n")
}

test "a report says which searches were unfinished" {
  expect "{analyze("field seats: 0 to 9 operation book: increment seats", max_steps: 0)}" == """
    Unfinished: book with book
      the search ran out of steps, so try a larger max_steps

    Unfinished: whether any record is valid
      the search ran out of steps, so try a larger max_steps

    Unfinished: whether book is ever accepted
      the search ran out of steps, so try a larger max_steps

    Pairs: 0 dangerous, 1 unfinished, 0 safe.

    Before saving, compare the versions of: seats
      book needs: seats
    A search was unfinished, so some of these may be needless.
    """
}

test "an example breaks a constraint, if it can, and not just a distant bound" {
  report = analyze("""
    field paid: 0 to 1_000_000
    field refunded: 0 to 1_000_000
    constraint no_overrefund: refunded <= paid
    operation refund: increment refunded
    """)

  expect example_of(report, "refund", "refund").broken == [:constraint("no_overrefund")]
}

test "operations that are never accepted are listed, and the schema isn't safe" {
  report = analyze("""
    field stock: 0 to 10
    field reserved: 0 to 10
    constraint covered: reserved <= stock
    operation reserve when reserved > stock: increment reserved
    operation overfill: set stock to 11
    operation top_up when stock == 9: set stock to 10
    """)

  expect report.never_accepted == ["reserve", "overfill"]
  expect report.acceptance_obstacles.is_empty()
  expect report.late_saves.values() == [:safe, :safe, :safe]
  expect not report.is_safe()
  expect "{report}" == """
    Never accepted: reserve
    Never accepted: overfill

    Pairs: 0 dangerous, 0 unfinished, 6 safe.
    """
}

test "an operation's arguments have to be within their bounds for it to be accepted" {
  report = analyze("""
    field level: 0 to 9
    operation barely(new: 9 to 99): set level to new
    operation too_high(new: 10 to 99): set level to new
    """)

  expect report.never_accepted == ["too_high"]
}

test "an operation that may never be accepted isn't listed, and isn't safe" {
  report = analyze(
    """
      field is_done: flag
      operation finish(x: 0 to 1_000_000_000, y: 0 to 1_000_000_000)
        when 1_000_003 * x - 700_001 * y == 1: set is_done to true
      """,
    max_steps: 2_000,
  )

  expect report.never_accepted.is_empty() and report.record_obstacle is none
  expect report.acceptance_obstacles == Map.of_pairs([("finish", Obstacle.out_of_steps)])
  expect not report.is_safe()
  expect "{report}".contains("Unfinished: whether finish is ever accepted\n")
}

// An unfinished verdict can be followed by a search that does finish.
test "a report says so if its late checks turn out to be empty" {
  late_saves: Map<Text, LateVerdict> = Map.of_pairs([("book", :unfinished(:out_of_steps))])
  report = Report { ..analyze("field seats: 0 to 9 operation book: set seats to 1"), late_saves }
  expect "{report}".ends_with("between read and save:\nNone are needed.")
}
