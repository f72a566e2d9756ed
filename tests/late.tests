// Schemas that only a late save can break, and some that it can't.
import unsafe_together { LateExample, LateVerdict, Report, Value, analyze }
import ./support/reports { dangerous_when_late, late_checks_of }

const order = """
  field status: 'cart' | 'paid' | 'shipped' | 'canceled'
  field address: optional text
  constraint deliverable: status == 'shipped' implies has address
  operation pay when status == 'cart' and has address: set status to 'paid'
  operation ship when status == 'paid': set status to 'shipped'
  operation cancel when status != 'shipped': set status to 'canceled'
  operation forget when status == 'canceled': remove address
  """

const expense = """
  field status: 'draft' | 'submitted' | 'approved'
  field amount: 1 to 9
  constraint within_limit: status == 'approved' implies amount <= 5
  operation edit(n: 1 to 9) when status == 'draft': set amount to n
  operation submit when status == 'draft': set status to 'submitted'
  operation withdraw when status == 'submitted': set status to 'draft'
  operation approve when status == 'submitted': set status to 'approved'
  """

const booking = "field seats: 0 to 9 operation book when seats < 8: increment seats"

fn expect_safe_pairs(report: Report, count: Size) {
  expect report.pairs.size == count and report.pairs.all(pair => pair.verdict is :safe)
  expect report.version_checks.fields.is_empty()
}

fn late_example(report: Report, operation: Str) -> LateExample {
  some(:dangerous(found)) = report.late_saves.get(operation) else panic("it isn't dangerous")
  found
}

test "an order that's canceled and forgotten while it's being shipped goes nowhere" {
  report = analyze(order)
  expect_safe_pairs(report, 10)
  expect not report.is_safe()
  expect report.late_saves.keys() == ["pay", "ship", "cancel", "forget"]
  expect dangerous_when_late(report) == ["ship", "forget"]
  expect late_checks_of(report) == ["status address", "ship: address", "forget: status"]
  expect late_example(report, each("ship", "forget")).broken == [:constraint("deliverable")]
}

test "an expense can be withdrawn and raised while it's being approved" {
  report = analyze(expense)
  expect_safe_pairs(report, 10)
  expect dangerous_when_late(report) == ["edit", "approve"]
  expect late_checks_of(report) == ["status amount", "edit: status", "approve: amount"]
}

test "a late booking finds the seats full" {
  report = analyze(booking)
  expect_safe_pairs(report, 1)
  found = late_example(report, "book")
  expect found.stored.get("seats") == Value.number(9)
  expect found.after_save.get("seats") == Value.number(10)
  expect found.broken == [:bounds("seats")]
  expect late_checks_of(report) == ["seats", "book: seats"]
}

test "a flag that nothing can turn off needs no check" {
  report = analyze("""
    field verified: flag
    field live: flag
    constraint vetted: live implies verified
    operation verify: set verified to true
    operation publish: set live to true
    """)

  expect report.late_saves.values() == [:safe, :safe]
  expect late_checks_of(report) == [""]
  expect report.is_safe()
  expect "{report}" == "Pairs: 0 dangerous, 0 unfinished, 3 safe."
}

test "the change of an operation that's never accepted still counts toward a late save" {
  report = analyze("""
    field is_live: flag  field photo: optional text
    constraint presentable: is_live implies has photo
    operation publish: set is_live to true
    operation purge when false: remove photo
    """)

  expect_safe_pairs(report, 3)
  expect report.never_accepted == ["purge"] and dangerous_when_late(report) == ["publish"]
  expect late_example(report, "publish").stored.get("photo") == Value.absent
  expect late_checks_of(report) == ["photo", "publish: photo"]
}

test "a report says nothing of late saves if the version checks stop them" {
  report = analyze("""
    field email: optional text
    field phone: optional text
    constraint reachable: has email or has phone
    operation remove_email: remove email
    operation remove_phone: remove phone
    """)

  expect report.late_saves.values() == [:safe, :safe]
  expect report.late_checks == report.version_checks
  expect "{report}" == """
    Dangerous: remove_email with remove_phone
      start: email = present, phone = present
      remove_email alone: email = absent
      remove_phone alone: phone = absent
      both, in that order: email = absent, phone = absent
      breaks: reachable

    Pairs: 1 dangerous, 0 unfinished, 2 safe.

    Before saving, compare the versions of: email, phone
      remove_email needs: phone
      remove_phone needs: email
    """
}

test "a report shows each dangerous late save, and then the late checks" {
  expect "{analyze(order)}" == """
    Pairs: 0 dangerous, 0 unfinished, 10 safe.

    Dangerous when late: ship
      ship reads: status = 'paid', address = present
      stored by then: address = absent
      after its save: status = 'shipped', address = absent
      breaks: deliverable

    Dangerous when late: forget
      forget reads: status = 'canceled', address = present
      stored by then: status = 'shipped'
      after its save: status = 'shipped', address = absent
      breaks: deliverable

    Late checks, the ones to use when more than one save can come between read and save:
    Before saving, compare the versions of: status, address
      ship needs: address
      forget needs: status
    """
}

test "a late example shows its arguments, and can pass the largest Int" {
  report = analyze("""
    field id: 0 to 9223372036854775807
    operation skip(count: 2 to 2) when id == 0: increment id by count
    """)

  expect "{report}".contains("\n  skip(count = 2) reads: id = 0\n")
  expect late_example(report, "skip").after_save.get("id") == Value.number(1 << 63)
}

// No two writers can start from the same record, so only a late save has to settle the equation.
const hard = """
  field x: 0 to 1_000_000_000
  field y: 0 to 1_000_000_000
  field is_sealed: flag
  constraint hard: is_sealed implies 1_000_003 * x - 700_001 * y != 1
  operation seal when x == 0 and y == 0: set is_sealed to true
  operation move(new_x: 0 to 9, new_y: 0 to 9) when x == 1 and y == 1:
    set x to new_x, set y to new_y
  """

test "an unfinished late verdict isn't safe, and the text says so" {
  report = analyze(hard, max_steps: 2_000)
  expect_safe_pairs(report, 3)
  expect report.acceptance_obstacles.is_empty() and report.never_accepted.is_empty()
  expect report.late_saves.get("seal") == LateVerdict.unfinished(:out_of_steps)
  expect not report.is_safe()
  expect "{report}".contains("Unfinished: a late save of seal\n  the search ran out of steps")
  expect report.late_checks.by_operation["seal"] == ["y"]
  expect "{report}".ends_with("A search was unfinished, so some of these may be needless.")
}

test "the order is protected, and isn't called safe, wherever the searches are cut short" {
  report = analyze(order, max_steps: each(0..=200))
  expect not report.is_safe() and report.never_accepted.is_empty()
  expect report.late_checks.by_operation["ship"].has("address")
  expect report.late_checks.by_operation["forget"].has("status")
}

test "a field isn't in the common list if another there can stand in for it" {
  report = analyze("""
    field seats: 0 to 9
    field tickets: 0 to 9
    field is_small: flag
    field is_quiet: flag
    constraint matched: seats == tickets
    constraint fits: is_small implies seats <= 4
    constraint calm: is_quiet implies tickets <= 4
    operation shrink when seats == 0: set is_small to true
    operation hush when seats == 0: set is_quiet to true
    operation fill when seats == 1: set seats to 9, set tickets to 9
    """)

  expect late_checks_of(report)
    == ["tickets is_small is_quiet", "shrink: tickets", "hush: tickets", "fill: is_small is_quiet"]
}
