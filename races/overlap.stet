// Which rules an operation can affect. Only a rule that both writers affect can be broken by a
// race.
import ../schema/field { position_of }
import ../schema/model { Model, Operation }
import ../solver/condition { Condition }
import ../solver/linear { Term, coordinate, total_at }
import ./definitions {
  after_both_of, first_inputs_of, is_noticed, is_race, is_valid, saved, second_inputs_of, start_of,
}

// Whether the operation writes a slot that the condition reads.
pub fn touches(operation: Operation, condition: Condition) -> Bool {
  claim result == affects(operation, condition)

  match condition {
    :not_negative(sum) => sum.terms.any(term => operation.writes.has(term.variable))
    :all_of(parts) | :any_of(parts) => parts.any(part => touches(operation, part))
  }
}

pub spec fn affects(operation: Operation, condition: Condition) -> Bool {
  match condition {
    :not_negative(sum) => any term in sum.terms { operation.writes.has(term.variable) }
    :all_of(parts) | :any_of(parts) => any part in parts { affects(operation, part) }
  }
}

// Returns the terms whose stored values decide whether a late save breaks the condition. What the
// operation sets is left out, since that's overwritten.
pub fn relied_on(operation: Operation, condition: Condition) -> List<Term> {
  claim every term: Term { result.has(term) == relies_on(operation, condition, term) }

  if not touches(operation, condition) { return [] }
  terms_of(condition).filter(term => operation.writes.get(term.variable) is not some(:set(_)))
}

// Whether the first writer can change what the second relies on, in a field that isn't compared.
pub fn is_exposed(
  condition: Condition,
  first: Operation,
  second: Operation,
  compared: [Size],
) -> Bool {
  claim result or not has_exposed_term(condition, first, second, compared)

  relied_on(second, condition).any(term => {
    first.writes.has(term.variable) and not compared.has(position_of(term.variable))
  })
}

pub spec fn has_exposed_term(
  condition: Condition,
  first: Operation,
  second: Operation,
  compared: [Size],
) -> Bool {
  any term: Term {
    relies_on(second, condition, term)
      and first.writes.has(term.variable)
      and not compared.has(term.variable / 2)
  }
}

fn terms_of(condition: Condition) -> List<Term> {
  claim every term: Term { result.has(term) == has_term(condition, term) }

  match condition {
    :not_negative(sum) => sum.terms
    :all_of(parts) | :any_of(parts) => parts.flat_map(part => terms_of(part))
  }
}

pub spec fn relies_on(operation: Operation, condition: Condition, term: Term) -> Bool {
  affects(operation, condition)
    and has_term(condition, term)
    and operation.writes.get(term.variable) is not some(:set(_))
}

pub spec fn has_term(condition: Condition, term: Term) -> Bool {
  match condition {
    :not_negative(sum) => sum.terms.has(term)
    :all_of(parts) | :any_of(parts) => any part in parts { has_term(part, term) }
  }
}

pub spec fn is_lower(term: Term, before: [Int], after: [Int]) -> Bool {
  term.factor * coordinate(after, term.variable) < term.factor * coordinate(before, term.variable)
}

// A condition has no "not", so it goes on holding unless one of its terms gets lower.
proof fn monotone(condition: Condition, before: [Int], after: [Int]) {
  require every term: Term {
    not (has_term(condition, term) and is_lower(term, before, after))
  }

  claim if condition.holds(before) { condition.holds(after) }

  match condition {
    :not_negative(sum) => {
      prove every term in sum.terms {
        has_term(condition, term) and not is_lower(term, before, after)
      }

      prove total_at(sum.terms, before) <= total_at(sum.terms, after)
    }
    :all_of(parts) | :any_of(parts) => {
      prove every part in parts { not part.holds(before) or part.holds(after) } by {
        monotone(part, before, after)
      }
    }
  }
}

// A late save can only break a condition by a term that it relies on, and that has got lower.
pub proof fn harm_needs_lower_term(
  operation: Operation,
  condition: Condition,
  inputs: [Int],
  start: [Int],
  stored: [Int],
) {
  require start.size == stored.size
  claim if condition.holds(saved(operation, inputs, start))
      and condition.holds(stored)
      and not condition.holds(saved(operation, inputs, stored)) {
    any term: Term {
      relies_on(operation, condition, term) and is_lower(term, start, stored)
    }
  }

  alone = saved(operation, inputs, start)
  after = saved(operation, inputs, stored)
  unaffected(operation, condition, stored, after)
  if not affects(operation, condition) { return }
  if any term: Term {
    relies_on(operation, condition, term) and is_lower(term, start, stored)
  } {
    return
  }

  monotone(condition, alone, after)
}

// A condition can't tell two records apart by slots that it doesn't read.
pub proof fn unaffected(operation: Operation, condition: Condition, a: [Int], b: [Int]) {
  require a.size == b.size
  require every slot in 0..a.size { operation.writes.has(slot) or a[slot] == b[slot] }
  claim affects(operation, condition) or condition.holds(a) == condition.holds(b)

  if affects(operation, condition) { return }
  match condition {
    :not_negative(sum) => sum_same(
      sum.terms,
      term => term.factor * coordinate(a, term.variable),
      term => term.factor * coordinate(b, term.variable),
    )
    :all_of(parts) | :any_of(parts) => {
      prove every part in parts { part.holds(a) == part.holds(b) } by {
        unaffected(operation, part, a, b)
      }
    }
  }
}

// A rule that only one writer affects ends up as that writer left it, which was valid.
pub proof fn race_needs_shared_rule(
  model: Model,
  first: Operation,
  second: Operation,
  point: [Int],
) {
  claim if is_race(model, first, second, point) {
    any rule in model.rules {
      affects(first, rule.condition)
        and affects(second, rule.condition)
        and not rule.condition.holds(after_both_of(model, first, second, point))
    }
  }

  if not is_race(model, first, second, point) { return }
  start = start_of(model, point)
  after_first = saved(first, first_inputs_of(model, first, point), start)
  after_second = saved(second, second_inputs_of(model, first, second, point), start)
  after_both = after_both_of(model, first, second, point)
  prove every rule in model.rules {
    rule.condition.holds(after_both)
      or (affects(first, rule.condition) and affects(second, rule.condition))
  } by {
    unaffected(first, rule.condition, after_second, after_both)
    unaffected(second, rule.condition, after_first, after_both)
  }
}

// The second save of a race is a late one, so it too needs a term that has got lower.
pub proof fn race_needs_exposed_rule(
  model: Model,
  first: Operation,
  second: Operation,
  compared: [Size],
  point: [Int],
) {
  claim if is_race(model, first, second, point) and not is_noticed(model, first, compared, point) {
    every rule in model.rules {
      rule.condition.holds(after_both_of(model, first, second, point))
        or has_exposed_term(rule.condition, first, second, compared)
    }
  }

  if not is_race(model, first, second, point) or is_noticed(model, first, compared, point) {
    return
  }

  start = start_of(model, point)
  after_first = saved(first, first_inputs_of(model, first, point), start)
  prove every term: Term {
    if is_lower(term, start, after_first) {
      first.writes.has(term.variable) and not compared.has(term.variable / 2)
    }
  }

  prove every rule in model.rules {
    rule.condition.holds(after_both_of(model, first, second, point))
      or has_exposed_term(rule.condition, first, second, compared)
  } by {
    inputs = second_inputs_of(model, first, second, point)
    harm_needs_lower_term(second, rule.condition, inputs, start, after_first)
  }
}

pub spec fn keeps_affected(model: Model, operation: Operation, record: [Int]) -> Bool {
  every rule in model.rules {
    if affects(operation, rule.condition) { rule.condition.holds(record) }
  }
}

// From a valid start, an operation can only break the rules that it affects.
pub proof fn affected_rules_decide(
  model: Model,
  operation: Operation,
  inputs: [Int],
  start: [Int],
) {
  claim if is_valid(model, start) {
    keeps_affected(model, operation, saved(operation, inputs, start))
      == is_valid(model, saved(operation, inputs, start))
  }

  after = saved(operation, inputs, start)
  prove every rule in model.rules {
    affects(operation, rule.condition) or rule.condition.holds(start) == rule.condition.holds(after)
  } by {
    unaffected(operation, rule.condition, start, after)
  }
}
