// Chooses the fields whose versions each writer should compare, so that no late save does harm.
//
// As in checks.stet, a field is dropped only when a search shows that it isn't needed. Here each
// operation starts from just the fields that it relies on, since starting from all of them would
// take a search for every field and every operation.
import ../schema/field { position_of }
import ../schema/model { Model, Operation }
import ../solver/linear { Term }
import ./checks { Plan, Pruned }
import ./definitions { first_inputs_of, start_of }
import ./finder { Effort }
import ./late { LateOutcome, are_right_outcomes }
import ./late_definitions {
  after_save_of, gets_past, is_harmful, is_shielded, is_unchanged, stored_of,
}
import ./overlap { is_lower, relied_on, relies_on }

// Whether each operation's list stops all of its harmful late saves.
pub spec fn shields_all(model: Model, compared: [List<Size>]) -> Bool {
  compared.size == model.operations.size
    and every at, operation in model.operations { is_shielded(model, operation, compared[at]) }
}

// `versions` is the plan that stops races, and `outcomes` says what gets past each of its lists.
pub fn plan(model: Model, versions: Plan, outcomes: [LateOutcome], effort: Effort) -> Plan {
  proved require are_right_outcomes(model, versions.compared, outcomes)
  claim shields_all(model, result.compared)
  claim if every outcome in outcomes { outcome is :harmless } { result == versions }

  if outcomes.all(outcome => outcome is :harmless) { return versions }

  var chosen = separate_lists(model, versions, outcomes, effort)
  for position in copy chosen.common { drop_if_spare(edit chosen, model, position, effort) }
  chosen
}

// Chooses each operation's list without regard to the others'.
fn separate_lists(model: Model, versions: Plan, outcomes: [LateOutcome], effort: Effort) -> Plan {
  proved require are_right_outcomes(model, versions.compared, outcomes)
  claim shields_all(model, result.compared)

  var compared = List<List<Size>>(), is_minimal = true
  for at, operation in model.operations {
    invariant compared.size == at
    invariant every done, fields in compared { is_shielded(model, model.operations[done], fields) }

    // A race is a late save too, so a field that's needed for one is still needed.
    own = if outcomes[at] is :harmless {
      Pruned { fields: versions.compared[at], is_minimal: versions.is_minimal }
    } else {
      prune(model, operation, in_trial_order(footprint(model, operation), versions), effort)
    }

    compared.push(own.fields)
    if not own.is_minimal { is_minimal = false }
  }

  common = in_trial_order(compared.flat_map(fields => fields), versions)
  Plan { common, compared, is_minimal }
}

// Comparing these stops every harmful late save, so they need no search.
fn footprint(model: Model, operation: Operation) -> List<Size> {
  claim is_shielded(model, operation, result)

  terms = model.rules.flat_map(rule => relied_on(operation, rule.condition))
  fields = terms.map(term => position_of(term.variable))
  prove every rule in model.rules {
    every term: Term {
      if relies_on(operation, rule.condition, term) { terms.has(term) }
    }
  }

  proof footprint_shields(model, operation, fields)
  fields
}

// Returns each field once. The last to be tried are the likeliest to stay, so those that already
// have versions go there.
fn in_trial_order(fields: [Size], versions: Plan) -> List<Size> {
  claim every position in result { fields.has(position) }
  claim every position in fields { result.has(position) }

  var distinct = fields.sorted()
  distinct.dedup()
  distinct.sorted_by(position => versions.common.has(position))
}

// Given fields that protect an operation, drops those that the rest can do without.
fn prune(model: Model, operation: Operation, fields: [Size], effort: Effort) -> Pruned {
  claim if is_shielded(model, operation, fields) { is_shielded(model, operation, result.fields) }

  var kept = copy fields, is_minimal = true
  for position in fields {
    others = kept.filter(other => other != position)
    match late.outcome(model, operation, others, effort) {
      :harmless => kept = others
      :harmful(_) => {}
      :unknown(_) => is_minimal = false
    }
  }

  Pruned { fields: kept, is_minimal }
}

// Drops a field from the common list, if each operation that compares it can use others instead.
fn drop_if_spare(edit chosen: Plan, model: Model, position: Size, effort: Effort) {
  proved require shields_all(model, chosen.compared)
  claim shields_all(model, chosen.compared)

  others = chosen.common.filter(other => other != position)
  match find_escape(model, chosen, position, others, effort) {
    :harmless => chosen = limited_to(model, chosen, position, others, effort)
    :harmful(_) => {}
    :unknown(_) => chosen.is_minimal = false
  }
}

// Looks for a harmful late save that gets past the other fields once one is dropped.
fn find_escape(
  model: Model,
  chosen: Plan,
  dropped: Size,
  others: [Size],
  effort: Effort,
) -> LateOutcome {
  proved require chosen.compared.size == model.operations.size
  claim if result is :harmless { can_do_without(model, chosen, dropped, others) }

  for at, operation in model.operations {
    if not chosen.compared[at].has(dropped) { continue }
    outcome = late.outcome(model, operation, others, effort)
    if outcome is not :harmless { return outcome }
  }

  :harmless
}

spec fn can_do_without(model: Model, chosen: Plan, dropped: Size, others: [Size]) -> Bool {
  chosen.compared.size == model.operations.size and every at, operation in model.operations {
    if chosen.compared[at].has(dropped) { is_shielded(model, operation, others) }
  }
}

// Gives a new list, taken from the other fields, to each operation that compared the dropped one.
fn limited_to(model: Model, chosen: Plan, dropped: Size, others: [Size], effort: Effort) -> Plan {
  proved require shields_all(model, chosen.compared)
    and can_do_without(model, chosen, dropped, others)
  claim shields_all(model, result.compared)

  var compared = copy chosen.compared, is_minimal = chosen.is_minimal
  for at, operation in model.operations {
    invariant shields_all(model, compared)

    if not chosen.compared[at].has(dropped) { continue }
    own = prune(model, operation, shortlist(model, operation, others, effort), effort)
    compared[at] = own.fields
    if not own.is_minimal { is_minimal = false }
  }

  Plan { common: others, compared, is_minimal }
}

// Given fields that protect an operation, keeps just those that it relies on, if they're enough.
// They usually are, and then this one search saves a search for each of the rest.
fn shortlist(model: Model, operation: Operation, fields: [Size], effort: Effort) -> List<Size> {
  claim if is_shielded(model, operation, fields) { is_shielded(model, operation, result) }

  relevant = footprint(model, operation)
  near = fields.filter(position => relevant.has(position))
  if late.outcome(model, operation, near, effort) is :harmless { near } else { fields }
}

proof fn footprint_shields(model: Model, operation: Operation, fields: [Size]) {
  require every rule in model.rules {
    every term: Term {
      if relies_on(operation, rule.condition, term) { fields.has(term.variable / 2) }
    }
  }

  claim is_shielded(model, operation, fields)

  prove every point: [Int] {
    every rule in model.rules {
      if is_harmful(model, operation, point) and gets_past(model, operation, fields, point) {
        rule.condition.holds(after_save_of(model, operation, point))
      }
    }
  } by {
    start = start_of(model, point)
    stored = stored_of(model, operation, point)
    prove every term: Term {
      if relies_on(operation, rule.condition, term) {
        is_unchanged(term.variable / 2, start, stored) and not is_lower(term, start, stored)
      }
    }

    overlap.harm_needs_lower_term(
      operation,
      rule.condition,
      first_inputs_of(model, operation, point),
      start,
      stored,
    )
  }
}
