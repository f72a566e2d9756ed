// Slips that come from knowing SQL.
import unsafe_together { analyze }
import ./support/reports { refusal }

fn seats(sold: Str) -> Text {
  """
    field seats: 0 to 9
    {sold}
    constraint fits: sold <= seats
    operation buy(n: 1 to 3): increment sold by n
    operation resize(n: 0 to 9): set seats to n
    """
}

const misplaced_enforced =
  "`enforced` belongs before the word `field` or `constraint` that it marks, on the same line"

const misplaced_costly = "`costly` belongs before the word `field` that it marks, on the same line"

test "`enforced` at the end of a field's line doesn't make the next line's constraint enforced" {
  expect refusal(seats("field sold: 0 to 9 enforced")) == "2:20: {misplaced_enforced}"
  expect "{analyze(seats("enforced field sold: 0 to 9"))}".contains(
    "Pairs: 2 dangerous, 0 unfinished, 1 safe."
  )
}

test "a schema is refused at the first mark that isn't on its declaration's line" {
  (schema, expected) = each(
    ("field photo: optional text costly\nfield size: 0 to 9", "1:28: {misplaced_costly}"),
    ("field a: 0 to 3 enforced # note\nconstraint c: a < 3", "1:17: {misplaced_enforced}"),
    ("field a: 0 to 3\nenforced costly\nfield b: flag", "2:1: {misplaced_enforced}"),
    ("field a: 0 to 3 enforced\ncostly field b: flag", "1:17: {misplaced_enforced}"),
    ("field a: 0 to 3 costly enforced\nfield b: flag", "1:17: {misplaced_costly}"),
    ("field a: 0 to 3 enforced\noperation x: increment a", "1:17: {misplaced_enforced}"),
    ("field a: 0 to 3 enforced\n", "1:17: {misplaced_enforced}"),
    ("field a: 0 to 3 costly", "1:17: {misplaced_costly}"),
  )

  expect refusal(schema) == expected
}

test "between two declarations on one line, a mark belongs to the second" {
  expect analyze("field a: 0 to 3 enforced constraint c: a < 3 operation x: increment a").is_safe()
}

test "a name at the end of a line isn't a mark" {
  report = analyze("""
    field costly: flag
    field b: flag
    constraint c: b or costly
    field enforced: optional text
    operation x: remove enforced
    field d: flag
    """)

  expect report.is_safe() and not report.has_safeguards
}

test "a sign that the language doesn't have is refused where it is, and named" {
  (line, expected) = each(
    ("constraint c: a = 1", "2:17: an expression can't have `=`, so write `==` to compare"),
    ("constraint c: a / 2 > 0", "2:17: an expression can't have `/`"),
    (
      "operation x when a = 1: increment a",
      "2:20: an expression can't have `=`, so write `==` to compare",
    ),
    ("constraint c: a <> 1", "2:17: an expression can't have `<>`, so write `!=` to compare"),
    ("constraint c: a > 1 || a < 1", "2:21: an expression can't have `||`"),
    ("constraint c: a ≤ 1", "2:17: an expression can't have `≤`"),
    ("constraint c: a", "2:15: expected a condition, such as `stock > 0` or `has email`"),
  )

  expect refusal("field a: 0 to 3\n{line}") == expected
}

// test/sql.py runs README.md's SQL for these operations.
test "an increment gives points to a member who had left" {
  report = analyze("""
    enforced field points: optional 0 to 1000
    field is_member: flag
    constraint account: is_member implies has points
    operation join: set is_member to true, increment points by 10
    operation leave: set is_member to false, remove points
    """)

  expect report.is_safe()
}
