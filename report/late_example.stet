// A harmful late save in the schema's own terms.
import ../definitions/late_saves { after_save_of, is_harmful, stored_of }
import ../definitions/saves { first_inputs_of, start_of }
import ../finders/acceptance { Turn }
import ../finders/late_finder { LateTimeline, picked, sources_of }
import ../schema/field { are_unambiguous }
import ../schema/model { Model, Operation, RuleName }
import ./example { Record, broken_by, broken_rules, decode, spells }

// The writer reads `start`, and is accepted there with its `arguments`. By the time that it saves,
// the record is `stored`, and that leaves `after_save`.
pub data LateExample {
  start: Record,
  arguments: Record,
  stored: Record,
  after_save: Record,
  broken: List<RuleName>,
}

// Describes a point that `late_finder.outcome` returned.
pub fn describe(model: Model, operation: Operation, point: [Int]) -> LateExample {
  claim if succeeds and are_unambiguous(model.fields) and are_unambiguous(operation.parameters) {
    shows(result, model, operation, point)
  }

  turn = Turn(model, operation)
  sources = sources_of(turn, List.filled(model.fields.size, true))
  prove picked(sources, point) == stored_of(model, operation, point)
  timeline = LateTimeline(operation, turn, sources)
  LateExample {
    start: decode(model.fields, turn.start, point),
    arguments: decode(operation.parameters, turn.inputs, point),
    stored: decode(model.fields, timeline.stored, point),
    after_save: decode(model.fields, timeline.after_save, point),
    broken: broken_rules(model, timeline.after_save, point),
  }
}

// Whether an example is a harmful late save of this operation.
pub spec fn is_late_example_of(example: LateExample, model: Model, operation: Operation) -> Bool {
  any point: [Int] {
    is_harmful(model, operation, point) and shows(example, model, operation, point)
  }
}

// Whether every part of an example is what happens at this point.
pub spec fn shows(example: LateExample, model: Model, operation: Operation, point: [Int]) -> Bool {
  after_save = after_save_of(model, operation, point)

  spells(example.start, model.fields, start_of(model, point))
    and spells(example.arguments, operation.parameters, first_inputs_of(model, operation, point))
    and spells(example.stored, model.fields, stored_of(model, operation, point))
    and spells(example.after_save, model.fields, after_save)
    and example.broken == broken_by(model.rules, after_save)
}
