// Schemas that are far too large to check by trying everything, with answers that are known anyway.
import unsafe_together { Report, analyze }
import ./support/reports { dangerous_pairs, is_settled }

fn repeated(count: Size, separator: Str, piece: fn(Int) -> Text) -> Text {
  List.filled_by(count, piece).join(separator)
}

fn expect_pairs(report: Report, dangerous: Int) {
  expect is_settled(report) and report.never_accepted.is_empty()
  expect dangerous_pairs(report).size == dangerous
}

test "a record with 200 fields and 200 operations" {
  set_time_limit(120s)
  report = analyze(repeated(100, "\n", n => """
    field stock{n}: 0 to 1_000_000_000
    field reserved{n}: 0 to 1_000_000_000
    constraint covered{n}: reserved{n} <= stock{n}
    operation reserve{n}(amount: 1 to 1_000): increment reserved{n} by amount
    operation recount{n}(found: 0 to 1_000_000_000): set stock{n} to found
    """))

  expect_pairs(report, dangerous: 200)
}

test "transfers keep a total over 20 accounts, but two can overdraw the same one" {
  accounts = repeated(20, "\n", n => "field account{n}: 0 to 1_000_000_000_000")
  total = "constraint total: {repeated(20, " + ", n => "account{n}")} == 1_000_000_000_000"
  transfers = repeated(20, "\n", n => """
    operation transfer{n}(amount: 1 to 1_000_000_000_000):
      decrement account{n} by amount, increment account{(n + 1) % 20} by amount
    """)

  expect_pairs(analyze("{accounts} {total} {transfers}"), dangerous: 20)
}

test "a form that saves 20 flags at once races only with a swap of two of them" {
  set_time_limit(120s)
  report = analyze("""
    {repeated(20, "\n", n => "field on{n}: flag")}
    constraint half: count({repeated(20, ", ", n => "on{n}")}) == 10
    operation save({repeated(20, ", ", n => "new{n}: flag")}):
      {repeated(20, ", ", n => "set on{n} to new{n}")}
    operation swap: set on0 to on1, set on1 to on0
    """)

  expect_pairs(report, dangerous: 1)
  expect report.version_checks.fields == ["on0", "on1"]
}

// The steps are limited so that this notices a slower search, on any machine.
test "60 fields that share one constraint make every two of their setters race" {
  set_time_limit(240s)
  schema = """
    {repeated(60, "\n", n => "field part{n}: 0 to 1_000_000")}
    constraint total: {repeated(60, " + ", n => "part{n}")} <= 1_000_000
    {repeated(60, "\n", n => "operation set{n}(new: 0 to 1_000_000): set part{n} to new")}
    """

  report = analyze(schema, max_steps: 50_000)
  expect_pairs(report, dangerous: 60 * 59 / 2)
  expect report.version_checks.fields.size == 60
}

test "a count of eggs is kept in step with its boxes of 12, however many there are" {
  report = analyze("""
    field boxes: 0 to 1_000_000_000
    field loose: 0 to 11
    field eggs: 0 to 12_000_000_011
    constraint adds_up: eggs == 12 * boxes + loose
    operation deliver(count: 1 to 1_000, new_boxes: 0 to 1_000_000_000, new_loose: 0 to 11):
      increment eggs by count, set boxes to new_boxes, set loose to new_loose
    operation recount(new_boxes: 0 to 1_000_000_000, new_loose: 0 to 11):
      set boxes to new_boxes, set loose to new_loose
    """)

  expect report.verdict("deliver", "recount") is some(:dangerous(_))
  expect_pairs(report, dangerous: 2)
}

// Each row has a field's kind, its only change, its term in a count, and a limit on that count.
const one_way: List<(Text, Text, Text, Text)> = [
  ("flag", "set ? to true", "?", ">= 15"),
  ("flag", "set ? to false", "?", "<= 15"),
  ("optional text", "set ?", "has ?", ">= 15"),
  ("optional text", "remove ?", "has ?", "<= 15"),
]

test "30 fields that can only move away from a limit need no late checks" {
  set_time_limit(120s)
  (kind, change, term, limit) = each(one_way)
  terms = repeated(30, ", ", n => term.replace("?", "part{n}"))
  schema = """
    field is_live: flag
    {repeated(30, "\n", n => "field part{n}: {kind}")}
    constraint ready: is_live implies count({terms}) {limit}
    operation publish: set is_live to true
    {repeated(30, "\n", n => "operation edit{n}: {change.replace("?", "part{n}")}")}
    """

  expect analyze(schema, max_steps: 1_000_000).is_safe()
}

test "each kind of safeguard can make 30 fields that share one constraint safe" {
  set_time_limit(120s)
  sum = repeated(30, " + ", n => "part{n}")
  (prefix, clause) = each(
    ("enforced", ""),
    ("", "rechecks {sum} + amount <= 1_000_000"),
    ("", "compares {repeated(30, ", ", n => "part{n}")}"),
  )

  schema = """
    {repeated(30, "\n", n => "field part{n}: 0 to 1_000_000")}
    {prefix} constraint total: {sum} <= 1_000_000
    {repeated(30, "\n", n => "operation add{n}(amount: 1 to 1_000) {clause}: increment part{n} by amount")}
    """

  expect analyze(schema, max_steps: 50_000).is_safe()
}

test "each of 50 costly fields is replaced by the one that's tied to it" {
  set_time_limit(120s)
  report = analyze(repeated(50, "\n", n => """
    field status{n}: 'paid' | 'shipped' | 'canceled'
    costly field address{n}: optional text
    field zone{n}: optional 1 to 3
    constraint zoned{n}: has address{n} iff has zone{n}
    constraint deliverable{n}: status{n} == 'shipped' implies has address{n}
    operation ship{n} when status{n} == 'paid': set status{n} to 'shipped'
    operation forget{n} when status{n} == 'canceled': remove address{n}, remove zone{n}
    """))

  expect_pairs(report, dangerous: 0)
  for n in 0..50 {
    expect report.late_checks.by_operation["ship{n}"] == ["zone{n}"]
  }
}

test "a costly total is replaced by all 20 of its parts" {
  set_time_limit(120s)
  report = analyze("""
    {repeated(20, "\n", n => "field part{n}: 0 to 1_000")}
    costly field total: 0 to 20_000
    field paid: 0 to 20_000
    constraint adds_up: total == {repeated(20, " + ", n => "part{n}")}
    constraint covered: paid <= total
    operation pay(amount: 0 to 20_000): set paid to amount
    {repeated(20, "\n", n => "operation cut{n}: decrement part{n}, decrement total")}
    """)

  for checks in [report.version_checks, report.late_checks] {
    expect checks.is_minimal and not checks.fields.has("total")
    expect checks.by_operation["pay"] == List.filled_by(20, n => "part{n}")
  }
}
