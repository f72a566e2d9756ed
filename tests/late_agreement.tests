// Holds what reports say of late saves against the plain version, on made-up schemas.
import unsafe_together { LateExample, NoValidRecord, Report, analyze }
import ./made_up/generator { Scale, generate }
import ./made_up/guarding { guarded }
import ./made_up/marking { count_spared, each_marked, marked, replacing }
import ./made_up/source { source_of }
import ./made_up/ties { generate_ties }
import ./made_up/workflow { generate_workflow }
import ./support/plain { LateSave, Operation, Schema, changed_fields }
import ./support/reports { is_settled }

fn gets_past(changed: [Text], compared: [Text]) -> Bool {
  not changed.any(name => compared.has(name))
}

fn expect_real(schema: Schema, operation: Operation, example: LateExample, compared: [Text]) {
  LateExample { start, arguments, stored, after_save, broken } = example
  for record in [start, stored] {
    expect record.keys() == schema.fields.map(field => field.name) and schema.allows(record)
  }

  changed = changed_fields(start, stored)
  expect not schema.beyond_changes(stored).any(name => changed.has(name))
  expect arguments.keys() == operation.parameters.map(parameter => parameter.name)
  expect schema.accepts(operation, arguments, start) and gets_past(changed, compared)
  expect not schema.refuses(operation, arguments, start, stored)
  expect after_save == operation.save(arguments, start, stored)
  expect broken == schema.broken_by(after_save) and not broken.is_empty()
}

fn expect_right_verdicts(schema: Schema, harmful: [LateSave], report: Report) {
  expect report.late_saves.keys() == schema.operations.map(operation => operation.name)
  for operation in schema.operations {
    compared = report.version_checks.by_operation[operation.name]
    match report.late_saves[operation.name] {
      :safe => expect not harmful.any(
        save => save.operation == operation.name and gets_past(save.changed, compared)
      )
      :dangerous(example) => expect_real(schema, operation, example, compared)
      :unfinished(_) => {}
    }
  }

  expect not report.is_safe() or harmful.is_empty()
}

// `pool` has the fields that the list could be taken from.
fn expect_right_list(
  schema: Schema,
  harmful: [LateSave],
  compared: [Text],
  pool: [Text],
  is_minimal: Bool,
) {
  expect not harmful.any(save => gets_past(save.changed, compared))

  // A sample of a wide range may miss the late save that a check is there for.
  if not (is_minimal and schema.is_small()) { return }
  for name in compared {
    expect harmful.any(save => gets_past(save.changed, compared.filter(other => other != name)))
    if schema.costly.has(name) {
      expect harmful.any(save => gets_past(save.changed, replacing(schema, compared, name, pool)))
    }
  }
}

fn expect_right_checks(schema: Schema, harmful: [LateSave], report: Report) {
  checks = report.late_checks
  expect checks.by_operation.keys() == report.late_saves.keys()
  all_fields = schema.fields.map(field => field.name)
  expect_right_list(schema, harmful, checks.fields, all_fields, checks.is_minimal)
  for operation, compared in checks.by_operation {
    own = harmful.filter(save => save.operation == operation)
    expect_right_list(schema, own, compared, checks.fields, checks.is_minimal)
    expect compared.all(name => checks.fields.has(name))
  }

  for operation in schema.operations {
    expect not checks.by_operation[operation.name].any(name => operation.compares.has(name))
  }

  if report.late_saves.all((_, verdict) => verdict is :safe) {
    expect checks == report.version_checks
  }
}

// Returns the report, or none if the schema has no valid record.
fn checked_report(schema: Schema) -> Report? {
  report = analyze(source_of(schema)) catch NoValidRecord(_) { return none }
  harmful = schema.harmful_late_saves().keys()
  expect_right_verdicts(schema, harmful, report)
  expect_right_checks(schema, harmful, report)
  if schema.is_small() { expect is_settled(report) }

  // A search that's cut short at any point may say less, but nothing that's wrong.
  for max_steps in [0, 10, 30, 90, 270] {
    hurried = analyze(source_of(schema), max_steps)
    expect_right_verdicts(schema, harmful, hurried)
    expect_right_checks(schema, harmful, hurried)
  }

  report
}

test "late saves agree with trying values" (seed: u64, scale: Scale) {
  set_time_limit(120s)
  _ = checked_report(each(generate(seed, scale), generate_workflow(seed)))
}

test "the made-up schemas have plenty of both late verdicts, and no unfinished one" {
  set_time_limit(240s)
  scale = each(Scale.all)
  var safe = 0, dangerous = 0
  for seed in 0..500 {
    report = checked_report(generate(u64(seed), scale)) else continue
    expect not report.late_saves.any((_, verdict) => verdict is :unfinished(_))
    safe += report.late_saves.count((_, verdict) => verdict is :safe)
    dangerous += report.late_saves.count((_, verdict) => verdict is :dangerous(_))
  }

  expect safe > 500 and dangerous > 10
}

test "many of the made-up workflows need other checks for late saves than for races" {
  set_time_limit(120s)
  var different = 0
  for seed in 0..300 {
    report = checked_report(generate_workflow(u64(seed))) else continue
    if report.late_checks != report.version_checks { different += 1 }
  }

  expect different > 150
}

test "late saves with safeguards agree with trying values" (seed: u64, scale: Scale) {
  set_time_limit(120s)
  _ = checked_report(guarded(seed, each(generate(seed, scale), generate_workflow(seed))))
}

test "the made-up safeguards stop plenty of harmful late saves, and plenty get past them" {
  set_time_limit(240s)
  var stopped = 0, dangerous = 0
  for number in 0..300 {
    seed = u64(number)
    schema = generate_workflow(seed)
    report = checked_report(guarded(seed, schema)) else continue
    for name, verdict in analyze(source_of(schema)).late_saves {
      if report.late_saves[name] is :dangerous(_) {
        dangerous += 1
      } else if verdict is :dangerous(_) {
        stopped += 1
      }
    }
  }

  expect stopped > 100 and dangerous > 100
}

test "late saves with costly fields agree with trying values" (seed: u64, scale: Scale) {
  set_time_limit(120s)
  _ = checked_report(each_marked(seed, scale))
}

test "plenty of the made-up costly fields leave the late checks, and plenty have to stay" {
  set_time_limit(240s)
  var spared = 0, named = 0
  for number in 0..500 {
    seed = u64(number)
    bare = generate_ties(seed)
    schema = marked(seed, bare)
    after = (checked_report(schema) else continue).late_checks.fields
    spared += count_spared(schema, analyze(source_of(bare)).late_checks.fields, after)
    named += after.count(name => schema.costly.has(name))
  }

  expect spared > 30 and named > 30
}
