// Holds the package's reports against the plain version, on made-up schemas.
import unsafe_together { Example, NoValidRecord, Report, Writer, analyze }
import ./made_up/generator { Scale, generate }
import ./made_up/guarding { guarded }
import ./made_up/marking { count_spared, each_marked, marked, replacing }
import ./made_up/source { source_of }
import ./made_up/ties { generate_ties }
import ./support/plain { Operation, Race, Schema }
import ./support/reports { is_settled }

fn operation_of(schema: Schema, writer: Writer) -> Operation {
  schema.operations.first_where(operation => operation.name == writer.operation)
    else panic("the example names an operation that doesn't exist")
}

fn expect_real(schema: Schema, example: Example, report: Report) {
  Example { start, first, second, after_both, broken } = example
  expect start.keys() == schema.fields.map(field => field.name) and schema.allows(start)
  for writer in [first, second] {
    operation = operation_of(schema, writer)
    expect writer.arguments.keys() == operation.parameters.map(parameter => parameter.name)
    expect schema.accepts(operation, writer.arguments, start)
    expect writer.alone == operation.save(writer.arguments, start, start)
  }

  expect not schema.refuses(operation_of(schema, second), second.arguments, start, first.alone)
  expect after_both == operation_of(schema, second).save(second.arguments, start, first.alone)
  expect broken == schema.broken_by(after_both) and not broken.is_empty()
  expect checks_of(report, second.operation).any(name => first.alone.get(name) != start.get(name))
}

fn checks_of(report: Report, operation: Str) -> List<Text> {
  report.version_checks.by_operation.get(operation) else panic("every operation has a list")
}

fn is_caught(race: Race, compared: [Text]) -> Bool { race.changed.any(name => compared.has(name)) }

fn expect_right_verdicts(schema: Schema, races: [Race], report: Report) {
  expect report.pairs.size == schema.operations.size * (schema.operations.size + 1) / 2
  for pair in report.pairs {
    names = [pair.one, pair.other].sorted()
    own_races = races.filter(race => [race.first, race.second].sorted() == names)
    expect own_races.all(race => is_caught(race, pair.fields_to_compare))
    expect pair.fields_to_compare.all(name => report.version_checks.fields.has(name))
    if pair.verdict is :safe {
      expect own_races.is_empty() and pair.fields_to_compare.is_empty()
    }

    if pair.verdict is :dangerous(example) {
      expect [example.first.operation, example.second.operation].sorted() == names
      expect_real(schema, example, report)
    }
  }
}

fn expect_right_checks(schema: Schema, races: [Race], report: Report) {
  all_fields = report.version_checks.fields
  expect races.all(race => is_caught(race, all_fields))
  expect races.all(race => is_caught(race, checks_of(report, race.second)))
  for operation in schema.operations {
    expect not checks_of(report, operation.name).any(name => operation.compares.has(name))
  }

  // A sample of a wide range may miss the race that a check is there for.
  if not (report.version_checks.is_minimal and schema.is_small()) { return }

  expect has_no_spare(races, all_fields)
  expect has_no_stand_ins(schema, races, all_fields, schema.fields.map(field => field.name))
  for operation, compared in report.version_checks.by_operation {
    own_races = races.filter(race => race.second == operation)
    expect has_no_spare(own_races, compared)
    expect has_no_stand_ins(schema, own_races, compared, all_fields)
  }
}

fn has_no_spare(races: [Race], compared: [Text]) -> Bool {
  compared.all(
    name => races.any(race => not is_caught(race, compared.filter(other => other != name)))
  )
}

fn has_no_stand_ins(schema: Schema, races: [Race], compared: [Text], pool: [Text]) -> Bool {
  compared
    .filter(name => schema.costly.has(name))
    .all(name => races.any(race => not is_caught(race, replacing(schema, compared, name, pool))))
}

fn expect_spared_pairs(schema: Schema, races: [Race], report: Report) {
  for pair in report.pairs {
    names = [pair.one, pair.other].sorted()
    own_races = races.filter(race => [race.first, race.second].sorted() == names)
    pool = checks_of(report, pair.one) + checks_of(report, pair.other)
    expect has_no_stand_ins(schema, own_races, pair.fields_to_compare, pool)
  }
}

fn expect_right_acceptance(schema: Schema, accepted: [Text], report: Report) {
  expect not report.never_accepted.any(name => accepted.has(name))

  // A sample of a wide range may miss the only records that accept an operation.
  if not schema.is_small() { return }

  dead = schema.operations.map(operation => operation.name).filter(name => not accepted.has(name))
  expect report.never_accepted == dead.filter(name => not report.acceptance_obstacles.has(name))
  expect dead.is_empty() or not report.is_safe()
}

// Returns the report, or none if the schema has no valid record.
fn checked_report(schema: Schema) -> Report? {
  report = analyze(source_of(schema)) catch NoValidRecord(_) {
    expect schema.valid_records().is_empty()
    return none
  }

  races = schema.races().keys()
  expect_right_verdicts(schema, races, report)
  expect_right_checks(schema, races, report)
  accepted = schema.ever_accepted()
  expect_right_acceptance(schema, accepted, report)
  if schema.is_small() {
    expect is_settled(report)
    expect_spared_pairs(schema, races, report)
  }

  // A search that's cut short at any point may say less, but nothing that's wrong.
  for max_steps in [0, 10, 30, 90] {
    hurried = analyze(source_of(schema), max_steps)
    expect_right_verdicts(schema, races, hurried)
    expect_right_checks(schema, races, hurried)
    expect_right_acceptance(schema, accepted, hurried)
  }

  report
}

test "a report agrees with trying everything" (seed: u64) {
  set_time_limit(120s)
  _ = checked_report(generate(seed, :tiny))
}

test "the made-up schemas have plenty of safe pairs and dangerous ones" {
  set_time_limit(120s)
  var safe = 0, dangerous = 0
  for seed in 0..1_500 {
    report = checked_report(generate(u64(seed), :tiny)) else continue
    safe += report.pairs.count(pair => pair.verdict is :safe)
    dangerous += report.pairs.count(pair => pair.verdict is :dangerous(_))
  }

  expect safe > 5_000 and dangerous > 500
}

test "a report agrees with trying values, when the numbers are large" (seed: u64) {
  set_time_limit(120s)
  _ = checked_report(generate(seed, each(Scale.far, Scale.wide)))
}

test "schemas with large numbers have plenty of both verdicts, and no unfinished pair" {
  set_time_limit(120s)
  scale = each(Scale.far, Scale.wide)
  var safe = 0, dangerous = 0, unfinished = 0
  for seed in 0..500 {
    report = checked_report(generate(u64(seed), scale)) else continue
    safe += report.pairs.count(pair => pair.verdict is :safe)
    dangerous += report.pairs.count(pair => pair.verdict is :dangerous(_))
    unfinished += report.pairs.count(pair => pair.verdict is :unfinished(_))
  }

  expect safe > 1_500 and dangerous > 50 and unfinished == 0
}

test "a report on safeguards agrees with trying values" (seed: u64, scale: Scale) {
  set_time_limit(120s)
  _ = checked_report(guarded(seed, generate(seed, scale)))
}

test "the made-up safeguards make plenty of dangerous pairs safe, and plenty get past them" {
  set_time_limit(240s)
  var stopped = 0, dangerous = 0
  for number in 0..1_000 {
    seed = u64(number)
    schema = generate(seed, :tiny)
    report = checked_report(guarded(seed, schema)) else continue
    for at, pair in analyze(source_of(schema)).pairs {
      if report.pairs[at].verdict is :dangerous(_) {
        dangerous += 1
      } else if pair.verdict is :dangerous(_) {
        stopped += 1
      }
    }
  }

  expect stopped > 100 and dangerous > 100
}

test "a report on costly fields agrees with trying values" (seed: u64, scale: Scale) {
  set_time_limit(120s)
  _ = checked_report(each_marked(seed, scale))
}

test "plenty of the made-up costly fields leave the version checks, and plenty have to stay" {
  set_time_limit(240s)
  var spared = 0, named = 0
  for number in 0..500 {
    seed = u64(number)
    bare = generate_ties(seed)
    schema = marked(seed, bare)
    after = (checked_report(schema) else continue).version_checks.fields
    spared += count_spared(schema, analyze(source_of(bare)).version_checks.fields, after)
    named += after.count(name => schema.costly.has(name))
  }

  expect spared > 30 and named > 30
}

test "marks change no pair's verdict or example, nor `is_safe`" (seed: u64, scale: Scale) {
  set_time_limit(120s)
  schema = each_marked(seed, scale)
  max_steps = each(0, 60, 1_000_000)
  before = analyze(source_of(Schema { ..schema, costly: [] }), max_steps) catch NoValidRecord(_) {
    return
  }

  after = analyze(source_of(schema), max_steps)
  expect after.pairs.map(pair => pair.verdict) == before.pairs.map(pair => pair.verdict)
  expect after.is_safe() == before.is_safe() and after.has_safeguards == before.has_safeguards
}
