// Ordinary schemas that have to be settled in seconds. `max_steps` only limits each search, so it
// takes a clock to see how many there are, and what's done between them.
import random
import tasks
import unsafe_together { Report, analyze }
import ../tests/support/reports { dangerous_when_late, is_settled }

const time_limit = 10s

fn main() {
  counted_seats()
  vote_of_20()
  two_forms()
  one_form_and_removals()
  for seed in 0..4 { any_forms(u64(seed)) }
  workflow_of_30_steps()
  for seed in 0..3 { any_workflow(u64(seed)) }
}

fn counted_seats() {
  for sane in ["", "constraint sane: paid <= held"] {
    report = timed(
      "20 seats {sane}",
      """
        {lines(20, n => "field holder{n}: optional text  field is_paid{n}: flag")}
        {lines(20, n => "constraint seat{n}: is_paid{n} implies has holder{n}")}
        field held: 0 to 20  field paid: 0 to 20
        constraint held_count: held == count({listed(20, n => "has holder{n}")})
        constraint paid_count: paid == count({listed(20, n => "is_paid{n}")})
        {sane}
        {lines(20, n => "operation hold{n} rechecks not has holder{n}: set holder{n}, increment held")}
        {lines(20, n => "operation pay{n} rechecks not is_paid{n}: set is_paid{n} to true, increment paid")}
        """,
    )

    ensure(report.is_safe() and "{report}" == "Pairs: 0 dangerous, 0 unfinished, 820 safe.")
  }
}

fn vote_of_20() {
  report = timed(
    "a vote of 20 members",
    """
      {lines(20, n => "field yes{n}: flag  field no{n}: flag  constraint one{n}: not (yes{n} and no{n})")}
      field passed: flag  field failed: flag
      constraint carried: passed implies count({listed(20, n => "yes{n}")}) > 10
      constraint lost: failed implies count({listed(20, n => "no{n}")}) > 10
      constraint decided: not (passed and failed)
      operation pass: set passed to true
      operation fail: set failed to true
      """,
  )

  ensure(report.is_safe() and "{report}" == "Pairs: 0 dangerous, 0 unfinished, 3 safe.")
}

fn two_forms() {
  report = timed(
    "two forms of 100 flags",
    """
      {lines(100, n => "field a{n}: flag  field b{n}: flag  constraint c{n}: a{n} or b{n}")}
      operation save_a({listed(100, n => "n{n}: flag")}): {listed(100, n => "set a{n} to n{n}")}
      operation save_b({listed(100, n => "n{n}: flag")}): {listed(100, n => "set b{n} to n{n}")}
      """,
  )

  ensure(report.pairs.map(pair => pair.verdict is :safe) == [true, false, true])
  ensure(needs(report, "save_a") == List.filled_by(100, n => "b{n}"))
  ensure(needs(report, "save_b") == List.filled_by(100, n => "a{n}"))
  ensure(dangerous_when_late(report).is_empty())
}

fn one_form_and_removals() {
  report = timed(
    "a form of 150 texts, and a removal of each",
    """
      {lines(75, n => "field a{n}: optional text  field b{n}: optional text  constraint c{n}: has a{n} or has b{n}")}
      {lines(75, n => "operation remove_a{n}: remove a{n}  operation remove_b{n}: remove b{n}")}
      operation save({listed(75, n => "na{n}: optional text, nb{n}: optional text")}):
        {listed(75, n => "set a{n} to na{n}, set b{n} to nb{n}")}
      """,
  )

  ensure("{report}".contains("Pairs: 225 dangerous, 0 unfinished, 11251 safe."))
  for n in 0..75 {
    ensure(needs(report, "remove_a{n}") == ["b{n}"] and needs(report, "remove_b{n}") == ["a{n}"])
  }

  ensure(needs(report, "save").is_empty() and dangerous_when_late(report).is_empty())
}

// Two fields of one kind, and a constraint that calls them A and B.
const kinds_of_row: List<(Text, Text)> = [
  ("flag", "A or B"),
  ("flag", "A implies B"),
  ("optional text", "has A or has B"),
  ("0 to 1_000", "A + B >= 1"),
  ("optional 1 to 9", "A <= B"),
  ("'off' | 'daily' | 'weekly'", "A != 'off' or B != 'off'"),
]

const form_count = 3

// `forms` says which form saves each of the two fields.
data Row { number: Int, kind: Text, rule: Text, forms: (Int, Int) }

// Rows share no field, so a form needs just the checks that it would for each row by itself.
fn any_forms(seed: u64) {
  var rng = random.new(seed)
  rows = List.filled_by(80, number => {
    (kind, rule) = kinds_of_row[rng.below(kinds_of_row.size)]
    Row { number, kind, rule, forms: (rng.below(form_count), rng.below(form_count)) }
  })

  report = timed("made-up forms, seed {seed}", forms_schema(rows))
  alone = rows.map(row => analyze(forms_schema([row])))
  for form in 0..form_count {
    ensure(needs(report, "save{form}") == alone.flat_map(one => needs(one, "save{form}")))
  }

  ensure(dangerous_when_late(report).is_empty())
}

fn forms_schema(rows: [Row]) -> Text {
  var text = "field is_saved: flag\n"
  var parameters = List.filled(form_count, List<Text>())
  var changes: List<Text> = List.filled(form_count, "set is_saved to true")
  for row in rows {
    (a, b) = ("a{row.number}", "b{row.number}")
    for (name, form) in [(a, row.forms.0), (b, row.forms.1)] {
      text.add("field {name}: {row.kind}\n")
      parameters[form].push("new_{name}: {row.kind}")
      changes[form].add(", set {name} to new_{name}")
    }

    text.add("constraint c{row.number}: {row.rule.replace("A", a).replace("B", b)}\n")
  }

  text + lines(
    form_count,
    form => "operation save{form}({parameters[form].join(", ")}): {changes[form]}",
  )
}

fn workflow_of_30_steps() {
  stages = List.filled_by(31, n => "'s{n}'")
  is_past = List.filled_by(30, n => stages[n + 1..].map(stage => "stage == {stage}").join(" or "))
  check_workflow("a workflow of 30 steps", stages, is_past)
}

// It shouldn't matter what order the stages are listed in, or how a constraint names them.
fn any_workflow(seed: u64) {
  var rng = random.new(seed), stages = List.filled_by(25, n => "'s{n}'"), is_past = List<Text>()
  for step in 0..stages.size - 1 {
    var before = copy stages[..=step], after = copy stages[step + 1..]
    rng.shuffle(edit before)
    rng.shuffle(edit after)
    is_past.push(match rng.below(3) {
      0 => after.map(stage => "stage == {stage}").join(" or ")
      1 => before.map(stage => "stage != {stage}").join(" and ")
      else => "not ({before.map(stage => "{stage} == stage").join(" or ")})"
    })
  }

  rng.shuffle(edit stages)
  check_workflow("a made-up workflow, seed {seed}", stages, is_past)
}

// `is_past` has a condition for each step, which holds at just the stages that come after it.
fn check_workflow(title: Str, options: [Text], is_past: [Text]) {
  steps = is_past.size
  schema = """
    field stage: {options.join(" | ")}
    {lines(steps, n => "field signed{n}: optional text  constraint c{n}: has signed{n} iff {is_past[n]}")}
    {lines(steps, n => "operation sign{n} when stage == 's{n}': set stage to 's{n + 1}', set signed{n}")}
    """

  report = timed(title, schema)
  ensure(report.pairs.all(pair => pair.verdict is :safe))
  ensure(dangerous_when_late(report) == List.filled_by(steps - 1, n => "sign{n}"))

  guarded = schema.replace(": set stage", " compares stage: set stage")
  ensure(timed("{title}, with `compares stage`", guarded).is_safe())
}

// Panics unless every search finishes, and all of them within the time limit.
fn timed(title: Str, schema: Str) -> Report {
  start = Clock.monotonic()
  report = tasks.isolated(
    limits: tasks.Limits { cpu: :total(time_limit) },
    () => analyze(schema),
  ) catch tasks.StopReport(_) {
    panic("the analysis panicked, or took too long")
  }

  Console.print("{title}: {Clock.monotonic() - start}")
  ensure(is_settled(report))
  report
}

fn ensure(is_right: Bool) {
  if not is_right { panic("the report is wrong") }
}

fn needs(report: Report, operation: Str) -> List<Text> {
  report.version_checks.by_operation.get(operation) else panic("there's no {operation}")
}

fn lines(count: Size, line: fn(Int) -> Text) -> Text { List.filled_by(count, line).join("\n") }

fn listed(count: Size, item: fn(Int) -> Text) -> Text { List.filled_by(count, item).join(", ") }
