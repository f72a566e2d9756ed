// Looks for a valid record and arguments with which an operation is accepted.
import ../schema/field { slot_count }
import ../schema/model { Model, Operation }
import ../solver/condition { Condition }
import ../solver/linear { Linear, Obstacle }
import ../solver/search { solve }
import ./finder { Effort, stays_valid, substituted }
import ./timeline { save, unknowns }

// One writer's turn, in terms of unknowns: the slots of the record that it read, and then those of
// its arguments.
pub data Turn { unknown_count: Size, start: List<Linear>, inputs: List<Linear> }

pub fn Turn.new(model: Model, operation: Operation) -> Turn {
  start_end = slot_count(model.fields)
  unknown_count = start_end + slot_count(operation.parameters)
  start = unknowns(0, start_end)
  Turn { unknown_count, start, inputs: unknowns(start_end, unknown_count) + start }
}

// The conditions for the start to be valid, and for the operation to be accepted from it.
pub fn conditions(model: Model, operation: Operation, turn: Turn) -> List<Condition> {
  var all = substituted(model.rules, turn.start)
  all.push(operation.guard.substitute(turn.inputs))
  all.append(stays_valid(model, operation, save(operation, turn.inputs, turn.start)))
  all
}

// Fails with an Obstacle if it can't tell.
fn can_be_accepted(model: Model, operation: Operation, effort: Effort) -> Bool {
  turn = Turn(model, operation)
  found =
    solve(conditions(model, operation, turn), turn.unknown_count, effort.baseline, effort.max_steps)
  found is not none
}

// An operation that's in neither of these was shown to be accepted somewhere.
pub data Findings { never_accepted: List<Text> = [], obstacles: Map<Text, Obstacle> = Map() }

pub fn survey(model: Model, effort: Effort) -> Findings {
  var findings = Findings {}
  for operation in model.operations {
    is_possible = can_be_accepted(model, operation, effort) catch obstacle {
      findings.obstacles[operation.name] = obstacle
      continue
    }

    if not is_possible { findings.never_accepted.push(operation.name) }
  }

  findings
}
