// What a race is.
//
// A point lists the slots of the record that both writers read, then those of the first writer's
// arguments, and then those of the second's.
import ../schema/model { Model, Operation }
import ./saves { first_inputs_of, is_valid, may_save, saved, section, start_of }

pub spec fn is_race(model: Model, first: Operation, second: Operation, point: [Int]) -> Bool {
  are_accepted(model, first, second, point)
    and may_save_second(model, first, second, point)
    and not is_valid(model, after_both_of(model, first, second, point))
}

// The first writer is never refused, since it finds the record that it was accepted at.
pub spec fn may_save_second(
  model: Model,
  first: Operation,
  second: Operation,
  point: [Int],
) -> Bool {
  start = start_of(model, point)
  after_first = saved(first, first_inputs_of(model, first, point), start)
  may_save(model, second, second_inputs_of(model, first, second, point), start, after_first)
}

// Whether the start is valid, and each operation passes its guard and leaves it valid alone.
pub spec fn are_accepted(model: Model, first: Operation, second: Operation, point: [Int]) -> Bool {
  start = start_of(model, point)
  first_inputs = first_inputs_of(model, first, point)
  second_inputs = second_inputs_of(model, first, second, point)

  is_valid(model, start)
    and first.guard.holds(first_inputs)
    and is_valid(model, saved(first, first_inputs, start))
    and second.guard.holds(second_inputs)
    and is_valid(model, saved(second, second_inputs, start))
}

pub spec fn after_both_of(
  model: Model,
  first: Operation,
  second: Operation,
  point: [Int],
) -> [Int] {
  after_first = saved(first, first_inputs_of(model, first, point), start_of(model, point))
  saved(second, second_inputs_of(model, first, second, point), after_first)
}

// Whether the first writer changes one of the compared fields.
pub spec fn is_noticed(model: Model, first: Operation, compared: [Size], point: [Int]) -> Bool {
  start = start_of(model, point)
  after_first = saved(first, first_inputs_of(model, first, point), start)
  any slot in 0..start.size { compared.has(slot / 2) and after_first[slot] != start[slot] }
}

pub spec fn never_races(model: Model, first: Operation, second: Operation) -> Bool {
  every point: [Int] { not is_race(model, first, second, point) }
}

// Whether the second writer stops every race by comparing these fields.
pub spec fn is_protected_in_order(
  model: Model,
  first: Operation,
  second: Operation,
  compared: [Size],
) -> Bool {
  every point: [Int] {
    if is_race(model, first, second, point) { is_noticed(model, first, compared, point) }
  }
}

// Whether an operation is safe from every other that may save before it, if it compares these
// fields.
pub spec fn is_protected_from_races(model: Model, second: Operation, compared: [Size]) -> Bool {
  every first in model.operations { is_protected_in_order(model, first, second, compared) }
}

// Whether there's a race that none of the compared fields notices, apart from this one.
pub spec fn needs_in_order(
  model: Model,
  first: Operation,
  second: Operation,
  compared: [Size],
  position: Int,
) -> Bool {
  any point: [Int] {
    is_race(model, first, second, point)
      and not is_noticed_without(model, first, compared, position, point)
  }
}

pub spec fn needs_for_races(
  model: Model,
  second: Operation,
  compared: [Size],
  position: Int,
) -> Bool {
  any first in model.operations { needs_in_order(model, first, second, compared, position) }
}

pub spec fn is_noticed_without(
  model: Model,
  first: Operation,
  compared: [Size],
  dropped: Int,
  point: [Int],
) -> Bool {
  start = start_of(model, point)
  after_first = saved(first, first_inputs_of(model, first, point), start)
  any slot in 0..start.size {
    slot / 2 != dropped and compared.has(slot / 2) and after_first[slot] != start[slot]
  }
}

pub spec fn second_inputs_of(
  model: Model,
  first: Operation,
  second: Operation,
  point: [Int],
) -> [Int] {
  from = 2 * model.fields.size + 2 * first.parameters.size
  section(point, from, from + 2 * second.parameters.size) + start_of(model, point)
}
