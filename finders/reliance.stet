// What a save relies on in the stored record. A condition that held for a writer alone can only
// break if one of those terms is lower by the time that it saves. That goes for a late save, and
// for the second save of a race.
import ../definitions/saves { saved }
import ../schema/model { Operation }
import ../solver/condition { Condition }
import ../solver/linear { Term, coordinate, total_at }
import ./overlap { affects, touches, unaffected }

// Returns the terms whose stored values decide whether a save breaks the condition. What the
// operation sets is left out, since that's overwritten.
pub fn relied_on(operation: Operation, condition: Condition) -> List<Term> {
  claim every term: Term { result.has(term) == relies_on(operation, condition, term) }

  if not touches(operation, condition) { return [] }
  terms_of(condition).filter(term => operation.writes.get(term.variable) is not some(:set(_)))
}

fn terms_of(condition: Condition) -> List<Term> {
  claim every term: Term { result.has(term) == has_term(condition, term) }

  match condition {
    :not_negative(sum) => sum.terms
    :all_of(parts) | :any_of(parts) => parts.flat_map(part => terms_of(part))
  }
}

pub spec fn relies_on(operation: Operation, condition: Condition, term: Term) -> Bool {
  affects(operation, condition)
    and has_term(condition, term)
    and operation.writes.get(term.variable) is not some(:set(_))
}

pub spec fn has_term(condition: Condition, term: Term) -> Bool {
  match condition {
    :not_negative(sum) => sum.terms.has(term)
    :all_of(parts) | :any_of(parts) => any part in parts { has_term(part, term) }
  }
}

pub spec fn is_lower(term: Term, before: [Int], after: [Int]) -> Bool {
  term.factor * coordinate(after, term.variable) < term.factor * coordinate(before, term.variable)
}

// A condition has no "not", so it goes on holding unless one of its terms gets lower.
proof fn monotone(condition: Condition, before: [Int], after: [Int]) {
  require every term: Term {
    not (has_term(condition, term) and is_lower(term, before, after))
  }

  claim if condition.holds(before) { condition.holds(after) }

  match condition {
    :not_negative(sum) => {
      prove every term in sum.terms {
        has_term(condition, term) and not is_lower(term, before, after)
      }

      prove total_at(sum.terms, before) <= total_at(sum.terms, after)
    }
    :all_of(parts) | :any_of(parts) => {
      prove every part in parts { not part.holds(before) or part.holds(after) } by {
        monotone(part, before, after)
      }
    }
  }
}

// A save can only break a condition by a term that it relies on, and that has got lower.
pub proof fn harm_needs_lower_term(
  operation: Operation,
  condition: Condition,
  inputs: [Int],
  start: [Int],
  stored: [Int],
) {
  require start.size == stored.size
  claim if condition.holds(saved(operation, inputs, start))
      and condition.holds(stored)
      and not condition.holds(saved(operation, inputs, stored)) {
    any term: Term {
      relies_on(operation, condition, term) and is_lower(term, start, stored)
    }
  }

  alone = saved(operation, inputs, start)
  after = saved(operation, inputs, stored)
  unaffected(operation, condition, stored, after)
  if not affects(operation, condition) { return }
  if any term: Term {
    relies_on(operation, condition, term) and is_lower(term, start, stored)
  } {
    return
  }

  monotone(condition, alone, after)
}
