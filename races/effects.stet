// What other writers' changes could leave in a field, however many of them save.
import ../schema/field { position_of, presence_slot, value_slot }
import ../schema/model { Model, Operation }
import ../solver/box { Range }
import ../solver/condition { Condition, equal, truth }
import ../solver/linear { Linear, Term, constant }

// What one change could give a field: just one value and presence, or any.
pub type Effect = just(i128, i128) | anything

// Returns a list for each field, which is empty if no operation changes it.
pub fn by_field(model: Model) -> List<List<Effect>> {
  var effects = List.filled(model.fields.size, List<Effect>())
  for operation in model.operations {
    for slot, _ in operation.writes {
      position = position_of(slot)
      effects[position].push_unique(effect_on(operation, position))
    }
  }

  effects
}

fn effect_on(operation: Operation, position: Size) -> Effect {
  value = constant_write(operation, value_slot(position)) else return :anything
  presence = constant_write(operation, presence_slot(position)) else return :anything
  :just(value, presence)
}

fn constant_write(operation: Operation, slot: Size) -> i128? {
  some(:set(sum)) = operation.writes.get(slot) else return none
  if sum.terms.is_empty() { sum.constant } else { none }
}

// Whether an effect on a term's field could make the term lower, if its slot was in this range.
pub fn Effect.could_lower(self, term: Term, range: Range) -> Bool {
  :just(value, presence) = self else return true
  target = if term.variable == value_slot(position_of(term.variable)) { value } else { presence }
  if term.factor > 0 { target < range.high } else { target > range.low }
}

// The condition that a stored field is as it was read, or has a value that one of the effects
// gives.
pub fn could_be_stored(
  effects: [Effect],
  position: Size,
  start: [Linear],
  stored: [Linear],
) -> Condition {
  unchanged =
    has_slots(stored, position, start[value_slot(position)], start[presence_slot(position)])
  changed = effects.map(effect => match effect {
    :just(value, presence) => has_slots(stored, position, constant(value), constant(presence))
    :anything => truth(true)
  })

  :any_of([unchanged] + changed)
}

fn has_slots(record: [Linear], position: Size, value: Linear, presence: Linear) -> Condition {
  :all_of([
    equal(record[value_slot(position)], value),
    equal(record[presence_slot(position)], presence),
  ])
}
