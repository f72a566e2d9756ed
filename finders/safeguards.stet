// What has to be true for a schema's safeguards to let a save through.
import ../definitions/saves {
  is_valid, keeps_enforced, may_save, passes_compares, passes_recheck, saved,
}
import ../schema/field { presence_slot, slot_count, value_slot }
import ../schema/model { Model, Operation }
import ../solver/condition { Condition, all_hold }
import ../solver/linear { Linear, values_at }
import ./overlap { affects, touches, unaffected }
import ./records { has_slots, meets_rules, save }

// The conditions for a writer that read `start` to be allowed to save on top of `stored`, if that's
// a valid record.
pub fn conditions(
  model: Model,
  operation: Operation,
  inputs: [Linear],
  start: [Linear],
  stored: [Linear],
) -> List<Condition> {
  claim if succeeds {
    every point: [Int] {
      if is_valid(model, values_at(stored, point)) {
        all_hold(result, point) == may_save(
          model,
          operation,
          values_at(inputs, point),
          values_at(start, point),
          values_at(stored, point),
        )
      }
    }
  }

  comparisons(operation, start, stored)
    + recheck(operation, inputs, stored)
    + enforcement(model, operation, inputs, stored)
}

fn comparisons(operation: Operation, start: [Linear], stored: [Linear]) -> List<Condition> {
  claim if succeeds {
    every point: [Int] {
      all_hold(result, point)
        == passes_compares(operation, values_at(start, point), values_at(stored, point))
    }
  }

  operation.compares.map(position => {
    has_slots(stored, position, start[value_slot(position)], start[presence_slot(position)])
  })
}

fn recheck(operation: Operation, inputs: [Linear], stored: [Linear]) -> List<Condition> {
  claim if succeeds {
    every point: [Int] {
      all_hold(result, point)
        == passes_recheck(operation, values_at(inputs, point), values_at(stored, point))
    }
  }

  condition = operation.recheck else return []
  arguments = inputs[..slot_count(operation.parameters)]
  [condition.substitute(copy arguments + stored)]
}

// A rule that the operation doesn't touch holds afterward, as it did before.
fn enforcement(
  model: Model,
  operation: Operation,
  inputs: [Linear],
  stored: [Linear],
) -> List<Condition> {
  claim if succeeds {
    every point: [Int] {
      if is_valid(model, values_at(stored, point)) {
        all_hold(result, point) == keeps_enforced(
          model,
          saved(operation, values_at(inputs, point), values_at(stored, point)),
        )
      }
    }
  }

  touched = model.rules.filter(rule => rule.is_enforced and touches(operation, rule.condition))
  prove every point: [Int] {
    every rule in model.rules {
      affects(operation, rule.condition)
        or rule.condition.holds(values_at(stored, point)) == rule.condition.holds(
          saved(operation, values_at(inputs, point), values_at(stored, point))
        )
    }
  } by {
    before = values_at(stored, point)
    unaffected(
      operation,
      rule.condition,
      before,
      saved(operation, values_at(inputs, point), before),
    )
  }

  if touched.is_empty() { return [] }
  meets_rules(touched, save(operation, inputs, stored))
}
