// Looks for a late save that breaks the record: a writer is accepted at one valid record, and then
// saves on top of another.
//
// The unknowns are those of the writer's Turn, and then the slots of the record that's stored.
import ../schema/field { position_of }
import ../schema/model { Model, Operation }
import ../solver/box as boxes { Range }
import ../solver/condition { Condition }
import ../solver/linear { Linear, Obstacle, variable }
import ../solver/region { tighten_all }
import ./acceptance { Turn }
import ./effects { Effect, could_be_stored }
import ./finder { Effort, find_breach, substituted }
import ./overlap { relied_on }
import ./timeline { save }

// Each list has a sum of the unknowns for every slot.
pub data LateTimeline { turn: Turn, stored: List<Linear>, after_save: List<Linear> }

// `sources` has the unknown that holds each slot of the stored record.
pub fn LateTimeline.new(operation: Operation, take turn: Turn, sources: [Size]) -> LateTimeline {
  stored = sources.map(number => variable(number))
  after_save = save(operation, turn.inputs, stored)
  LateTimeline { turn, stored, after_save }
}

// A field that can't have changed shares its unknowns with the record that was read. That spares
// the solver an equation for each of its slots.
pub fn sources_of(turn: Turn, may_differ: [Bool]) -> List<Size> {
  List.filled_by(turn.start.size, slot => {
    if may_differ[position_of(slot)] { turn.unknown_count + slot } else { slot }
  })
}

pub type LateOutcome = harmless | harmful(List<Int>) | unknown(Obstacle)

// A late save doesn't count if one of the compared fields isn't as the writer read it.
pub fn outcome(
  model: Model,
  operation: Operation,
  compared: [Size],
  effort: Effort,
) -> LateOutcome {
  found = find_harm(model, operation, compared, effort) catch obstacle { return :unknown(obstacle) }
  if found is some(point) { :harmful(point) } else { :harmless }
}

fn find_harm(model: Model, operation: Operation, compared: [Size], effort: Effort) -> List<Int>? {
  by_field = effects.by_field(model)
  may_differ = unchecked_fields(by_field, compared)
  turn = Turn(model, operation)
  accepted = acceptance.conditions(model, operation, turn)

  var box = boxes.widest(turn.unknown_count)
  _ = tighten_all(edit box, accepted)
  at_risk =
    model.rules.filter(rule => is_at_risk(operation, rule.condition, by_field, may_differ, box))
  if at_risk.is_empty() { return none }

  sources = sources_of(turn, may_differ)
  timeline = LateTimeline(operation, turn, sources)
  premises = accepted + storable(model, by_field, timeline)

  // The search starts with both records at the baseline.
  baseline =
    effort.baseline + List.filled(turn.unknown_count - turn.start.size, 0) + effort.baseline
  unknown_count = turn.unknown_count + sources.size
  found = try find_breach(at_risk, timeline.after_save, premises, unknown_count, Effort {
    ..effort,
    baseline,
  })

  copy found[..turn.unknown_count] + sources.map(number => found[number])
}

// A condition that held for the writer can only break if one of its terms is lower by the time that
// it saves. The solver would have to try every subset of some flags to see that they can't be.
fn is_at_risk(
  operation: Operation,
  condition: Condition,
  by_field: [List<Effect>],
  may_differ: [Bool],
  box: [Range],
) -> Bool {
  relied_on(operation, condition).any(term => {
    position = position_of(term.variable)
    may_differ[position]
      and by_field[position].any(effect => effect.could_lower(term, box[term.variable]))
  })
}

// The conditions for the stored record to be valid, and to be one that other writers could leave.
fn storable(model: Model, by_field: [List<Effect>], timeline: LateTimeline) -> List<Condition> {
  substituted(model.rules, timeline.stored) + List.filled_by(by_field.size, position => {
    could_be_stored(by_field[position], position, timeline.turn.start, timeline.stored)
  })
}

// Says of each field whether it could change without the writer's noticing.
fn unchecked_fields(by_field: [List<Effect>], compared: [Size]) -> List<Bool> {
  var may_differ = by_field.map(own => not own.is_empty())
  for position in compared { may_differ[position] = false }
  may_differ
}

// Returns an outcome for each operation, given the fields that each compares.
pub fn survey(model: Model, compared: [List<Size>], effort: Effort) -> List<LateOutcome> {
  List.filled_by(compared.size, at => outcome(model, model.operations[at], compared[at], effort))
}
