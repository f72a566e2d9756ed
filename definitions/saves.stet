// What it is for a record to be valid, and for a writer to be accepted and to save. The claims are
// written in this folder's terms, which are never compiled.
//
// A point begins with the slots of the record that a writer read, and then those of its arguments.
import ../schema/model { Model, Operation }
import ../solver/linear { Obstacle, coordinate }

// Whether every safeguard lets a writer that read `start` save on top of `stored`.
pub spec fn may_save(
  model: Model,
  operation: Operation,
  inputs: [Int],
  start: [Int],
  stored: [Int],
) -> Bool {
  passes_compares(operation, start, stored)
    and passes_recheck(operation, inputs, stored)
    and keeps_enforced(model, saved(operation, inputs, stored))
}

pub spec fn passes_compares(operation: Operation, start: [Int], stored: [Int]) -> Bool {
  every position in operation.compares { is_unchanged(position, start, stored) }
}

// A recheck keeps the writer's arguments, and reads the stored record.
pub spec fn passes_recheck(operation: Operation, inputs: [Int], stored: [Int]) -> Bool {
  arguments = section(inputs, 0, 2 * operation.parameters.size)
  if operation.recheck is some(condition) { condition.holds(arguments + stored) } else { true }
}

pub spec fn keeps_enforced(model: Model, record: [Int]) -> Bool {
  every rule in model.rules {
    if rule.is_enforced { rule.condition.holds(record) }
  }
}

pub spec fn is_unchanged(position: Int, start: [Int], stored: [Int]) -> Bool {
  coordinate(stored, 2 * position) == coordinate(start, 2 * position)
    and coordinate(stored, 2 * position + 1) == coordinate(start, 2 * position + 1)
}

// Whether the start is valid, and the operation passes its guard and leaves it valid.
pub spec fn is_accepted(model: Model, operation: Operation, point: [Int]) -> Bool {
  start = start_of(model, point)
  inputs = first_inputs_of(model, operation, point)

  is_valid(model, start)
    and operation.guard.holds(inputs)
    and is_valid(model, saved(operation, inputs, start))
}

pub spec fn is_ever_accepted(model: Model, operation: Operation) -> Bool {
  any point: [Int] { is_accepted(model, operation, point) }
}

// The names of the operations that are never accepted, apart from any whose search was unfinished.
pub spec fn dead_names(
  obstacles: Map<Text, Obstacle>,
  model: Model,
  operations: [Operation],
) -> [Text] {
  operations
    .filter(one => not obstacles.has(one.name) and not is_ever_accepted(model, one))
    .map(one => one.name)
}

pub spec fn is_valid(model: Model, record: [Int]) -> Bool {
  every rule in model.rules { rule.condition.holds(record) }
}

pub spec fn saved(operation: Operation, inputs: [Int], stored: [Int]) -> [Int] {
  claim result.size == stored.size

  range_list(0, stored.size)
    .map(slot => saved_slot(operation, inputs, slot, coordinate(stored, slot)))
}

pub spec fn saved_slot(operation: Operation, inputs: [Int], slot: Int, stored: Int) -> Int {
  match operation.writes.get(slot) {
    none => stored
    some(:set(value)) => value.at(inputs)
    some(:add(amount)) => stored + amount.at(inputs)
  }
}

pub spec fn start_of(model: Model, point: [Int]) -> [Int] {
  section(point, 0, 2 * model.fields.size)
}

pub spec fn first_inputs_of(model: Model, first: Operation, point: [Int]) -> [Int] {
  from = 2 * model.fields.size
  section(point, from, from + 2 * first.parameters.size) + start_of(model, point)
}

pub spec fn section(point: [Int], from: Int, to: Int) -> [Int] {
  range_list(from, to).map(number => coordinate(point, number))
}
