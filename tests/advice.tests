// Follows a report's advice, and asks again.
import unsafe_together { NoValidRecord, Report, analyze }
import ./made_up/generator { Scale, generate }
import ./made_up/guarding { guarded_if }
import ./made_up/source { source_of }
import ./made_up/workflow { generate_workflow }
import ./support/plain { Schema }

// A field that's already compared would be repeated here, and then the schema would be refused.
fn advised(schema: Schema, report: Report) -> Schema {
  var operations = copy schema.operations
  for edit operation in operations {
    operation.compares.extend(report.late_checks.by_operation[operation.name])
  }

  Schema { ..schema, operations }
}

test "adding the late checks to `compares` leaves nothing to report" (seed: u64, scale: Scale) {
  set_time_limit(120s)
  schema = guarded_if(each(false, true), seed, each(generate(seed, scale), generate_workflow(seed)))
  max_steps = each(0, 60, 1_000_000)
  before = analyze(source_of(schema), max_steps) catch NoValidRecord(_) { return }

  // A search that was cut short may have missed that no record is valid.
  after = analyze(source_of(advised(schema, before))) catch NoValidRecord(_) {
    expect before.record_obstacle is not none
    return
  }

  expect not after.pairs.any(pair => pair.verdict is :dangerous(_))
  expect not after.late_saves.any((_, verdict) => verdict is :dangerous(_))
  if schema.is_small() {
    expect after.is_safe() == after.never_accepted.is_empty()
    expect after.late_checks.fields.is_empty()
  }
}
