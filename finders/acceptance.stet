// Looks for a valid record, and for a record and arguments with which an operation is accepted.
import ../definitions/saves {
  dead_names, first_inputs_of, is_accepted, is_ever_accepted, is_valid, start_of,
}
import ../schema/field { slot_count }
import ../schema/model { Model, Operation }
import ../solver/condition { Condition, all_hold }
import ../solver/linear { Linear, Obstacle, values_at }
import ../solver/search { solve }
import ./effort { Effort }
import ./overlap
import ./records { meets_rules, meets_touched_rules, save, unknowns }

// Returns some valid record, or none if the rules contradict each other.
pub fn find_valid_record(model: Model, max_steps: Size) -> List<Int>? {
  claim if succeeds and result is some(record) { is_valid(model, record) }
  claim if succeeds and result is none {
    every record: [Int] { not is_valid(model, record) }
  }

  solve(model.rules.map(rule => rule.condition), slot_count(model.fields), [], max_steps)
}

// One writer's turn, in terms of unknowns: the slots of the record that it read, and then those of
// its arguments.
pub data Turn { unknown_count: Size, start: List<Linear>, inputs: List<Linear> }

pub spec fn Turn.describes(self, model: Model, operation: Operation) -> Bool {
  @start.size == 2 * model.fields.size
    and @unknown_count == @start.size + 2 * operation.parameters.size
    and every point: [Int] {
      values_at(@start, point) == start_of(model, point)
        and values_at(@inputs, point) == first_inputs_of(model, operation, point)
    }
}

pub fn Turn.new(model: Model, operation: Operation) -> Turn {
  claim result.describes(model, operation)

  start_end = slot_count(model.fields)
  unknown_count = start_end + slot_count(operation.parameters)
  start = unknowns(0, start_end)
  Turn { unknown_count, start, inputs: unknowns(start_end, unknown_count) + start }
}

// The conditions for the start to be valid, and for the operation to be accepted from it.
pub fn conditions(model: Model, operation: Operation, turn: Turn) -> List<Condition> {
  proved require turn.describes(model, operation)
  claim if succeeds {
    every point: [Int] {
      all_hold(result, point) == is_accepted(model, operation, point)
    }
  }

  var all = meets_rules(model.rules, turn.start)
  all.push(operation.guard.substitute(turn.inputs))
  all.append(meets_touched_rules(model, operation, save(operation, turn.inputs, turn.start)))
  prove every point: [Int] { all_hold(all, point) == is_accepted(model, operation, point) } by {
    start = values_at(turn.start, point)
    overlap.affected_rules_decide(model, operation, values_at(turn.inputs, point), start)
  }

  all
}

// Fails with an Obstacle if it can't tell.
fn can_be_accepted(model: Model, operation: Operation, effort: Effort) -> Bool {
  claim if succeeds { result == is_ever_accepted(model, operation) }

  turn = Turn(model, operation)
  found =
    solve(conditions(model, operation, turn), turn.unknown_count, effort.baseline, effort.max_steps)
  found is not none
}

// An operation that's in neither of these was shown to be accepted somewhere.
pub data Findings { never_accepted: List<Text> = [], obstacles: Map<Text, Obstacle> = Map() }

pub fn survey(model: Model, effort: Effort) -> Findings {
  proved require model.is_unambiguous()
  claim result.never_accepted == dead_names(result.obstacles, model, model.operations)

  var findings = Findings {}
  for done, operation in model.operations {
    invariant every later in model.operations[done..] { not findings.obstacles.has(later.name) }

    is_possible = can_be_accepted(model, operation, effort) catch obstacle {
      spec before = findings.obstacles
      findings.obstacles[operation.name] = obstacle
      proof same_dead(before, findings.obstacles, model, model.operations[..done])
      continue
    }

    if not is_possible { findings.never_accepted.push(operation.name) }
  }

  findings
}

proof fn same_dead(
  a: Map<Text, Obstacle>,
  b: Map<Text, Obstacle>,
  model: Model,
  operations: [Operation],
) {
  require every operation in operations { a.has(operation.name) == b.has(operation.name) }
  claim dead_names(a, model, operations) == dead_names(b, model, operations)

  if operations.size > 0 { same_dead(a, b, model, operations[..operations.size - 1]) }
}
