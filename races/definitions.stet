// What a race is. The claims are written in these terms, which are never compiled.
//
// A point lists the slots of the record that both writers read, then those of the first writer's
// arguments, and then those of the second's.
import ../schema/model { Model, Operation }
import ../solver/linear { coordinate }

pub spec fn is_race(model: Model, first: Operation, second: Operation, point: [Int]) -> Bool {
  are_accepted(model, first, second, point)
    and may_save_second(model, first, second, point)
    and not is_valid(model, after_both_of(model, first, second, point))
}

// The first writer is never refused, since it finds the record that it was accepted at.
pub spec fn may_save_second(
  model: Model,
  first: Operation,
  second: Operation,
  point: [Int],
) -> Bool {
  start = start_of(model, point)
  after_first = saved(first, first_inputs_of(model, first, point), start)
  may_save(model, second, second_inputs_of(model, first, second, point), start, after_first)
}

// Whether every safeguard lets a writer that read `start` save on top of `stored`.
pub spec fn may_save(
  model: Model,
  operation: Operation,
  inputs: [Int],
  start: [Int],
  stored: [Int],
) -> Bool {
  passes_compares(operation, start, stored)
    and passes_recheck(operation, inputs, stored)
    and keeps_enforced(model, saved(operation, inputs, stored))
}

pub spec fn passes_compares(operation: Operation, start: [Int], stored: [Int]) -> Bool {
  every position in operation.compares { is_unchanged(position, start, stored) }
}

// A recheck keeps the writer's arguments, and reads the stored record.
pub spec fn passes_recheck(operation: Operation, inputs: [Int], stored: [Int]) -> Bool {
  arguments = section(inputs, 0, 2 * operation.parameters.size)
  if operation.recheck is some(condition) { condition.holds(arguments + stored) } else { true }
}

pub spec fn keeps_enforced(model: Model, record: [Int]) -> Bool {
  every rule in model.rules {
    if rule.is_enforced { rule.condition.holds(record) }
  }
}

pub spec fn is_unchanged(position: Int, start: [Int], stored: [Int]) -> Bool {
  coordinate(stored, 2 * position) == coordinate(start, 2 * position)
    and coordinate(stored, 2 * position + 1) == coordinate(start, 2 * position + 1)
}

// Whether the start is valid, and each operation passes its guard and leaves it valid alone.
pub spec fn are_accepted(model: Model, first: Operation, second: Operation, point: [Int]) -> Bool {
  start = start_of(model, point)
  first_inputs = first_inputs_of(model, first, point)
  second_inputs = second_inputs_of(model, first, second, point)

  is_valid(model, start)
    and first.guard.holds(first_inputs)
    and is_valid(model, saved(first, first_inputs, start))
    and second.guard.holds(second_inputs)
    and is_valid(model, saved(second, second_inputs, start))
}

// The same for one operation, whose arguments are where the first writer's are.
pub spec fn is_accepted(model: Model, operation: Operation, point: [Int]) -> Bool {
  start = start_of(model, point)
  inputs = first_inputs_of(model, operation, point)

  is_valid(model, start)
    and operation.guard.holds(inputs)
    and is_valid(model, saved(operation, inputs, start))
}

pub spec fn is_ever_accepted(model: Model, operation: Operation) -> Bool {
  any point: [Int] { is_accepted(model, operation, point) }
}

pub spec fn after_both_of(
  model: Model,
  first: Operation,
  second: Operation,
  point: [Int],
) -> [Int] {
  after_first = saved(first, first_inputs_of(model, first, point), start_of(model, point))
  saved(second, second_inputs_of(model, first, second, point), after_first)
}

// Whether the first writer changes one of the compared fields.
pub spec fn is_noticed(model: Model, first: Operation, compared: [Size], point: [Int]) -> Bool {
  start = start_of(model, point)
  after_first = saved(first, first_inputs_of(model, first, point), start)
  any slot in 0..start.size { compared.has(slot / 2) and after_first[slot] != start[slot] }
}

pub spec fn never_races(model: Model, first: Operation, second: Operation) -> Bool {
  every point: [Int] { not is_race(model, first, second, point) }
}

// Whether the second writer stops every race by comparing these fields.
pub spec fn is_protected(
  model: Model,
  first: Operation,
  second: Operation,
  compared: [Size],
) -> Bool {
  every point: [Int] {
    if is_race(model, first, second, point) { is_noticed(model, first, compared, point) }
  }
}

// Whether there's a race that none of the compared fields notices, apart from this one.
pub spec fn depends_on(
  model: Model,
  first: Operation,
  second: Operation,
  compared: [Size],
  position: Int,
) -> Bool {
  any point: [Int] {
    is_race(model, first, second, point)
      and not is_noticed_without(model, first, compared, position, point)
  }
}

pub spec fn is_noticed_without(
  model: Model,
  first: Operation,
  compared: [Size],
  dropped: Int,
  point: [Int],
) -> Bool {
  start = start_of(model, point)
  after_first = saved(first, first_inputs_of(model, first, point), start)
  any slot in 0..start.size {
    slot / 2 != dropped and compared.has(slot / 2) and after_first[slot] != start[slot]
  }
}

pub spec fn is_valid(model: Model, record: [Int]) -> Bool {
  every rule in model.rules { rule.condition.holds(record) }
}

pub spec fn saved(operation: Operation, inputs: [Int], stored: [Int]) -> [Int] {
  claim result.size == stored.size

  range_list(0, stored.size)
    .map(slot => saved_slot(operation, inputs, slot, coordinate(stored, slot)))
}

pub spec fn saved_slot(operation: Operation, inputs: [Int], slot: Int, stored: Int) -> Int {
  match operation.writes.get(slot) {
    none => stored
    some(:set(value)) => value.at(inputs)
    some(:add(amount)) => stored + amount.at(inputs)
  }
}

pub spec fn start_of(model: Model, point: [Int]) -> [Int] {
  section(point, 0, 2 * model.fields.size)
}

pub spec fn first_inputs_of(model: Model, first: Operation, point: [Int]) -> [Int] {
  from = 2 * model.fields.size
  section(point, from, from + 2 * first.parameters.size) + start_of(model, point)
}

pub spec fn second_inputs_of(
  model: Model,
  first: Operation,
  second: Operation,
  point: [Int],
) -> [Int] {
  from = 2 * model.fields.size + 2 * first.parameters.size
  section(point, from, from + 2 * second.parameters.size) + start_of(model, point)
}

pub spec fn section(point: [Int], from: Int, to: Int) -> [Int] {
  range_list(from, to).map(number => coordinate(point, number))
}
