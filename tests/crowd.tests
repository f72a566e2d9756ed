// Lets a crowd of writers read and save in any order. This doesn't use the rule for what a late
// save may find stored, so it would catch a mistake in that rule.
import random { Rng }
import unsafe_together { NoValidRecord, Record, VersionChecks, analyze }
import ./made_up/generator { Scale, generate }
import ./made_up/guarding { guarded, guarded_if }
import ./made_up/marking { each_marked }
import ./made_up/source { source_of }
import ./made_up/workflow { generate_workflow }
import ./support/plain { Operation, Schema, changed_fields }

// A writer that was accepted, and hasn't saved yet.
data Waiting { operation: Operation, arguments: Record, start: Record }

fn arrive(edit rng: Rng, schema: Schema, start: Record) -> Waiting? {
  operation = schema.operations[rng.below(schema.operations.size)]
  var arguments = Record()
  for parameter in operation.parameters {
    values = parameter.values()
    arguments[parameter.name] = values[rng.below(values.size)]
  }

  if not schema.accepts(operation, arguments, start) { return none }
  Waiting { operation, arguments, start }
}

// A field that has come back to its old value gets past a check here, which is the worst case.
fn stays_valid(edit rng: Rng, schema: Schema, first: Record, checks: VersionChecks) -> Bool {
  var stored = copy first, waiting = List<Waiting>()
  for _ in 0..40 {
    if waiting.is_empty() or rng.below(3) > 0 {
      if arrive(edit rng, schema, stored) is some(writer) { waiting.push(writer) }
      continue
    }

    Waiting { operation, arguments, start } = waiting.swap_remove(rng.below(waiting.size))
    compared = if rng.below(4) == 0 { checks.fields } else { checks.by_operation[operation.name] }
    if changed_fields(start, stored).any(name => compared.has(name)) { continue }
    if schema.refuses(operation, arguments, start, stored) { continue }
    stored = operation.save(arguments, start, stored)
    if not schema.allows(stored) { return false }
  }

  true
}

fn survives_crowds(seed: u64, schema: Schema, checks: VersionChecks) -> Bool {
  var rng = random.new(seed)
  records = schema.valid_records()
  if records.is_empty() { return true }
  for _ in 0..20 {
    first = records[rng.below(records.size)]
    if not stays_valid(edit rng, schema, first, checks) { return false }
  }

  true
}

test "no crowd that makes its late checks breaks a record" (seed: u64, scale: Scale) {
  set_time_limit(120s)
  schema = guarded_if(each(false, true), seed, each(generate(seed, scale), generate_workflow(seed)))
  max_steps = each(0, 60, 1_000_000)
  report = analyze(source_of(schema), max_steps) catch NoValidRecord(_) { return }
  expect survives_crowds(seed, schema, report.late_checks)
}

test "nor does a crowd whose late checks leave out costly fields" (seed: u64, scale: Scale) {
  set_time_limit(120s)
  schema = each_marked(seed, scale)
  report = analyze(source_of(schema), each(60, 1_000_000)) catch NoValidRecord(_) { return }
  expect survives_crowds(seed, schema, report.late_checks)
}

test "crowds do get past version checks, and the late checks stop those same crowds" {
  set_time_limit(120s)
  var broken = 0
  for number in 0..600 {
    seed = u64(number)
    schema = generate_workflow(seed)
    report = analyze(source_of(schema)) catch NoValidRecord(_) { continue }
    if survives_crowds(seed, schema, report.version_checks) { continue }
    expect not report.is_safe() and survives_crowds(seed, schema, report.late_checks)
    broken += 1
  }

  expect broken > 10
}

test "if only its safeguards make a schema safe, they stop every crowd with no other checks" {
  set_time_limit(120s)
  var saved = 0
  for number in 0..1_500 {
    seed = u64(number)
    bare = generate(seed, :tiny)
    schema = guarded(seed, bare)
    report = analyze(source_of(schema)) catch NoValidRecord(_) { continue }
    if not report.is_safe() { continue }

    no_checks = report.late_checks
    expect no_checks.by_operation.all((_, fields) => fields.is_empty())
      and no_checks.fields.is_empty()
    expect survives_crowds(seed, schema, no_checks)
    if not survives_crowds(seed, bare, no_checks) { saved += 1 }
  }

  expect saved > 10
}
