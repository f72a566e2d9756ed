// A record whose values aren't known yet has a sum of the unknowns in each slot. The searches build
// such records, and conditions on them, from these pieces.
import ../definitions/saves { saved, saved_slot, section }
import ../schema/field { presence_slot, value_slot }
import ../schema/model { Model, Operation, Rule }
import ../solver/condition { Condition, all_hold, equal }
import ../solver/linear { Linear, coordinate, values_at, variables }
import ./overlap { keeps_affected, touches }

pub fn unknowns(from: Size, to: Size) -> List<Linear> {
  claim every point: [Int] { values_at(result, point) == section(point, from, to) }

  variables(from, to)
}

// Works out an operation's writes from its inputs, and applies them to the stored record.
pub fn save(operation: Operation, inputs: [Linear], stored: [Linear]) -> List<Linear> {
  claim if succeeds {
    every point: [Int] {
      values_at(result, point)
        == saved(operation, values_at(inputs, point), values_at(stored, point))
    }
  }

  var record = List<Linear>()
  for slot, current in stored {
    invariant record.size == slot
    invariant every point: [Int] {
      every done, sum in record {
        sum.at(point)
          == saved_slot(operation, values_at(inputs, point), done, stored[done].at(point))
      }
    }

    record.push(match operation.writes.get(slot) {
      none => current
      some(:set(value)) => value.substitute(inputs)
      some(:add(amount)) => amount.substitute(inputs).plus(current)
    })
  }

  record
}

// The conditions for a record to meet the rules.
pub fn meets_rules(rules: [Rule], record: [Linear]) -> List<Condition> {
  claim if succeeds {
    every point: [Int] {
      all_hold(result, point)
        == every rule in rules { rule.condition.holds(values_at(record, point)) }
    }
  }

  rules.map(rule => rule.condition.substitute(record))
}

// The conditions for a valid record to be valid after an operation too.
pub fn meets_touched_rules(model: Model, operation: Operation, after: [Linear]) -> List<Condition> {
  claim if succeeds {
    every point: [Int] {
      all_hold(result, point) == keeps_affected(model, operation, values_at(after, point))
    }
  }

  touched = model.rules.filter(rule => touches(operation, rule.condition))
  meets_rules(touched, after)
}

// The condition that a field has this value and presence.
pub fn has_slots(record: [Linear], position: Size, value: Linear, presence: Linear) -> Condition {
  claim if succeeds {
    every point: [Int] {
      result.holds(point)
        == (coordinate(values_at(record, point), 2 * position) == value.at(point)
          and coordinate(values_at(record, point), 2 * position + 1) == presence.at(point))
    }
  }

  :all_of([
    equal(record[value_slot(position)], value),
    equal(record[presence_slot(position)], presence),
  ])
}
