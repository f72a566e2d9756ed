// A harmful late save in the schema's own terms.
import ../races/acceptance { Turn }
import ../races/late { LateTimeline, sources_of }
import ../schema/model { Model, Operation, RuleName }
import ./example { Record, broken_rules, decode }

// The writer reads `start`, and is accepted there with its `arguments`. By the time that it saves,
// the record is `stored`, and that leaves `after_save`.
pub data LateExample {
  start: Record,
  arguments: Record,
  stored: Record,
  after_save: Record,
  broken: List<RuleName>,
}

// Describes a point that `late.outcome` returned.
pub fn describe(model: Model, operation: Operation, point: [Int]) -> LateExample {
  turn = Turn(model, operation)
  timeline = LateTimeline(operation, turn, sources_of(turn, List.filled(model.fields.size, true)))
  LateExample {
    start: decode(model.fields, turn.start, point),
    arguments: decode(operation.parameters, turn.inputs, point),
    stored: decode(model.fields, timeline.stored, point),
    after_save: decode(model.fields, timeline.after_save, point),
    broken: broken_rules(model, timeline.after_save, point),
  }
}
