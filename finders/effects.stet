// What other writers' changes could leave in a field, however many of them save.
import ../definitions/late_saves { could_become }
import ../definitions/saves { is_unchanged }
import ../schema/field { position_of, presence_slot, value_slot }
import ../schema/model { Model, Operation }
import ../solver/box { Range }
import ../solver/condition { Condition, truth }
import ../solver/linear { Linear, Term, constant, coordinate, values_at }
import ./records { has_slots }

// What one change could give a field: just one value and presence, or any.
pub type Effect = just(i128, i128) | anything

pub spec fn Effect.gives(self, position: Int, record: [Int]) -> Bool {
  match self {
    :just(value, presence) =>
      coordinate(record, 2 * position) == value and coordinate(record, 2 * position + 1) == presence
    :anything => true
  }
}

pub spec fn Effect.is_of(self, operation: Operation, position: Int) -> Bool {
  match (operation.writes.get(2 * position), operation.writes.get(2 * position + 1)) {
    (none, none) => false
    (some(:set(value)), some(:set(presence))) if value.terms.size + presence.terms.size == 0 =>
      self == :just(value.constant, presence.constant)
    else => self is :anything
  }
}

// Whether each field's list has the effects of the operations on it, and no others.
pub spec fn are_effects_of(effects: [List<Effect>], model: Model) -> Bool {
  effects.size == model.fields.size and every position, own in effects {
    (every effect in own {
      any operation in model.operations { effect.is_of(operation, position) }
    }) and every operation in model.operations { covers(own, operation, position) }
  }
}

pub spec fn covers(effects: [Effect], operation: Operation, position: Int) -> Bool {
  not operation.may_change(position) or any effect in effects { effect.is_of(operation, position) }
}

// Returns a list for each field, which is empty if no operation changes it.
pub fn by_field(model: Model) -> List<List<Effect>> {
  claim are_effects_of(result, model)

  var effects = List.filled(model.fields.size, List<Effect>())
  for operation in model.operations { add_effects(edit effects, operation) }

  effects
}

fn add_effects(edit effects: List<List<Effect>>, operation: Operation) {
  claim effects.size == (old effects).size
  claim every position, own in effects {
    every effect in own {
      (old effects)[position].has(effect) or effect.is_of(operation, position)
    }
  }

  claim every position, own in effects {
    every effect in (old effects)[position] { own.has(effect) }
  }

  claim every position, own in effects { covers(own, operation, position) }

  for slot, _ in operation.writes {
    invariant every position, own in effects {
      every written, _ in operation.writes {
        if written / 2 == position and not _rest.has(written) {
          any effect in own { effect.is_of(operation, position) }
        }
      }
    }

    position = position_of(slot)
    effects[position].push_unique(effect_on(operation, position))
  }
}

fn effect_on(operation: Operation, position: Size) -> Effect {
  claim if operation.may_change(position) { result.is_of(operation, position) }

  value = constant_write(operation, value_slot(position)) else return :anything
  presence = constant_write(operation, presence_slot(position)) else return :anything
  :just(value, presence)
}

fn constant_write(operation: Operation, slot: Size) -> i128? {
  some(:set(sum)) = operation.writes.get(slot) else return none
  if sum.terms.is_empty() { sum.constant } else { none }
}

// Whether an effect on a term's field could make the term lower, if its slot was in this range.
pub fn Effect.could_lower(self, term: Term, range: Range) -> Bool {
  :just(value, presence) = self else return true
  target = if term.variable == value_slot(position_of(term.variable)) { value } else { presence }
  if term.factor > 0 { target < range.high } else { target > range.low }
}

// The condition that a stored field is as it was read, or has a value that one of the effects
// gives.
pub fn could_be_stored(
  effects: [Effect],
  position: Size,
  start: [Linear],
  stored: [Linear],
) -> Condition {
  claim if succeeds {
    every point: [Int] {
      result.holds(point)
        == could_leave(effects, position, values_at(start, point), values_at(stored, point))
    }
  }

  unchanged =
    has_slots(stored, position, start[value_slot(position)], start[presence_slot(position)])
  changed = effects.map(effect => is_given(effect, position, stored))

  :any_of([unchanged, :any_of(changed)])
}

fn is_given(effect: Effect, position: Size, record: [Linear]) -> Condition {
  claim if succeeds {
    every point: [Int] {
      result.holds(point) == effect.gives(position, values_at(record, point))
    }
  }

  match effect {
    :just(value, presence) => has_slots(record, position, constant(value), constant(presence))
    :anything => truth(true)
  }
}

pub spec fn could_leave(effects: [Effect], position: Int, start: [Int], stored: [Int]) -> Bool {
  is_unchanged(position, start, stored) or any effect in effects { effect.gives(position, stored) }
}

pub proof fn effects_decide(model: Model, effects: [List<Effect>], start: [Int], stored: [Int]) {
  require are_effects_of(effects, model)
  claim could_become(model, start, stored)
    == every position, own in effects { could_leave(own, position, start, stored) }
}
