// Which rules an operation can affect. Any other is as true after its save as it was before.
import ../definitions/saves { is_valid, saved }
import ../schema/model { Model, Operation }
import ../solver/condition { Condition }
import ../solver/linear { coordinate }

// Whether the operation writes a slot that the condition reads.
pub fn touches(operation: Operation, condition: Condition) -> Bool {
  claim result == affects(operation, condition)

  match condition {
    :not_negative(sum) => sum.terms.any(term => operation.writes.has(term.variable))
    :all_of(parts) | :any_of(parts) => parts.any(part => touches(operation, part))
  }
}

pub spec fn affects(operation: Operation, condition: Condition) -> Bool {
  match condition {
    :not_negative(sum) => any term in sum.terms { operation.writes.has(term.variable) }
    :all_of(parts) | :any_of(parts) => any part in parts { affects(operation, part) }
  }
}

// A condition can't tell two records apart by slots that it doesn't read.
pub proof fn unaffected(operation: Operation, condition: Condition, a: [Int], b: [Int]) {
  require a.size == b.size
  require every slot in 0..a.size { operation.writes.has(slot) or a[slot] == b[slot] }
  claim affects(operation, condition) or condition.holds(a) == condition.holds(b)

  if affects(operation, condition) { return }
  match condition {
    :not_negative(sum) => sum_same(
      sum.terms,
      term => term.factor * coordinate(a, term.variable),
      term => term.factor * coordinate(b, term.variable),
    )
    :all_of(parts) | :any_of(parts) => {
      prove every part in parts { part.holds(a) == part.holds(b) } by {
        unaffected(operation, part, a, b)
      }
    }
  }
}

pub spec fn keeps_affected(model: Model, operation: Operation, record: [Int]) -> Bool {
  every rule in model.rules {
    if affects(operation, rule.condition) { rule.condition.holds(record) }
  }
}

// From a valid start, an operation can only break the rules that it affects.
pub proof fn affected_rules_decide(
  model: Model,
  operation: Operation,
  inputs: [Int],
  start: [Int],
) {
  claim if is_valid(model, start) {
    keeps_affected(model, operation, saved(operation, inputs, start))
      == is_valid(model, saved(operation, inputs, start))
  }

  after = saved(operation, inputs, start)
  prove every rule in model.rules {
    affects(operation, rule.condition) or rule.condition.holds(start) == rule.condition.holds(after)
  } by {
    unaffected(operation, rule.condition, start, after)
  }
}
