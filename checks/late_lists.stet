// Chooses one operation's late checks, without regard to which fields are costly.
//
// It starts from just the fields that the operation relies on, since starting from all of them
// would take a search for every field and every operation.
import ../definitions/late_saves {
  after_save_of, gets_past, is_harmful, is_protected_from_late_saves, needs_for_late_saves,
  stored_of,
}
import ../definitions/saves { first_inputs_of, is_unchanged, start_of }
import ../finders/effort { Effort }
import ../finders/late_finder
import ../finders/reliance { is_lower, relied_on, relies_on }
import ../schema/field { position_of }
import ../schema/model { Model, Operation }
import ../solver/linear { Term }
import ./plan { Pruned, are_new, needs_all, not_yet_compared }

// Comparing these stops every harmful late save, so they need no search.
pub fn footprint(model: Model, operation: Operation) -> List<Size> {
  claim is_protected_from_late_saves(model, operation, result)

  unenforced = model.rules.filter(rule => not rule.is_enforced)
  terms = unenforced.flat_map(rule => relied_on(operation, rule.condition))
  fields = terms.map(term => position_of(term.variable))
  prove every rule in unenforced {
    every term: Term {
      if relies_on(operation, rule.condition, term) { terms.has(term) }
    }
  }

  proof footprint_protects(model, operation, fields)
  fields
}

// Given fields that protect an operation, keeps just those that it relies on, if they're enough.
// They usually are, and then this one search saves a search for each of the rest.
pub fn shortlist(model: Model, operation: Operation, fields: [Size], effort: Effort) -> List<Size> {
  claim if is_protected_from_late_saves(model, operation, fields) {
    is_protected_from_late_saves(model, operation, result)
  }

  claim every position in result { fields.has(position) }

  relevant = footprint(model, operation)
  near = fields.filter(position => relevant.has(position))
  if late_finder.outcome(model, operation, near, effort) is :harmless { near } else { fields }
}

// Given fields that protect an operation, drops those that the rest can do without.
pub fn prune_for_late_saves(
  model: Model,
  operation: Operation,
  fields: [Size],
  effort: Effort,
) -> Pruned {
  claim if is_protected_from_late_saves(model, operation, fields) {
    is_protected_from_late_saves(model, operation, result.fields)
  }

  claim every position in result.fields { fields.has(position) }
  claim are_new(operation, result.fields)
  claim if result.is_minimal { needs_all(:late_saves, model, operation, result.fields) }

  candidates = not_yet_compared(operation, fields)
  var kept = copy candidates, is_minimal = true
  for done, position in candidates {
    invariant if is_minimal {
      every tried in candidates[..done] {
        not kept.has(tried) or needs_for_late_saves(model, operation, kept, tried)
      }
    }

    others = kept.filter(other => other != position)
    match late_finder.outcome(model, operation, others, effort) {
      :harmless => {
        proof late_need_stays(model, operation, kept, others)
        kept = others
      }
      :harmful(point) => {
        proof late_save_shows_need(model, operation, kept, position, others, point)
      }
      :unknown(_) => is_minimal = false
    }
  }

  Pruned { fields: kept, is_minimal }
}

proof fn footprint_protects(model: Model, operation: Operation, fields: [Size]) {
  require every rule in model.rules {
    every term: Term {
      if not rule.is_enforced and relies_on(operation, rule.condition, term) {
        fields.has(term.variable / 2)
      }
    }
  }

  claim is_protected_from_late_saves(model, operation, fields)

  prove every point: [Int] {
    every rule in model.rules {
      if is_harmful(model, operation, point) and gets_past(model, operation, fields, point) {
        rule.condition.holds(after_save_of(model, operation, point))
      }
    }
  } by {
    start = start_of(model, point)
    stored = stored_of(model, operation, point)
    prove every term: Term {
      if relies_on(operation, rule.condition, term) {
        is_unchanged(term.variable / 2, start, stored) and not is_lower(term, start, stored)
      }
    }

    reliance.harm_needs_lower_term(
      operation,
      rule.condition,
      first_inputs_of(model, operation, point),
      start,
      stored,
    )
  }
}

pub proof fn late_need_stays(model: Model, operation: Operation, fields: [Size], fewer: [Size]) {
  require every position in fewer { fields.has(position) }
  claim every position in fewer {
    if needs_for_late_saves(model, operation, fields, position) {
      needs_for_late_saves(model, operation, fewer, position)
    }
  }
}

pub proof fn late_save_shows_need(
  model: Model,
  operation: Operation,
  fields: [Size],
  position: Int,
  others: [Size],
  point: [Int],
) {
  require is_harmful(model, operation, point) and gets_past(model, operation, others, point)
  require every other in fields { other == position or others.has(other) }
  claim needs_for_late_saves(model, operation, fields, position)
}
