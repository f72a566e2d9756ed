// Chooses the fields whose versions each writer should compare, so that no late save does harm.
//
// As in checks.stet, a field is dropped only when a search shows that it isn't needed. Here each
// operation starts from just the fields that it relies on, since starting from all of them would
// take a search for every field and every operation.
import ../schema/field { position_of }
import ../schema/model { Model, Operation }
import ./checks { Plan, Pruned }
import ./finder { Effort }
import ./late { LateOutcome }
import ./overlap { relied_on }

// `versions` is the plan that stops races, and `outcomes` says what gets past each of its lists.
pub fn plan(model: Model, versions: Plan, outcomes: [LateOutcome], effort: Effort) -> Plan {
  if outcomes.all(outcome => outcome is :harmless) { return versions }

  var chosen = separate_lists(model, versions, outcomes, effort)
  for position in copy chosen.common { drop_if_spare(edit chosen, model, position, effort) }
  chosen
}

// Chooses each operation's list without regard to the others'.
fn separate_lists(model: Model, versions: Plan, outcomes: [LateOutcome], effort: Effort) -> Plan {
  var compared = List<List<Size>>(), is_minimal = true
  for at, operation in model.operations {
    // A race is a late save too, so a field that's needed for one is still needed.
    own = if outcomes[at] is :harmless {
      Pruned { fields: versions.compared[at], is_minimal: versions.is_minimal }
    } else {
      prune(model, operation, in_trial_order(footprint(model, operation), versions), effort)
    }

    compared.push(own.fields)
    if not own.is_minimal { is_minimal = false }
  }

  common = in_trial_order(compared.flat_map(fields => fields), versions)
  Plan { common, compared, is_minimal }
}

// Comparing these stops every harmful late save, so they need no search.
fn footprint(model: Model, operation: Operation) -> List<Size> {
  model.rules
    .flat_map(rule => relied_on(operation, rule.condition))
    .map(term => position_of(term.variable))
}

// Returns each field once. The last to be tried are the likeliest to stay, so those that already
// have versions go there.
fn in_trial_order(fields: [Size], versions: Plan) -> List<Size> {
  var distinct = fields.sorted()
  distinct.dedup()
  distinct.sorted_by(position => versions.common.has(position))
}

// Given fields that protect an operation, drops those that the rest can do without.
fn prune(model: Model, operation: Operation, fields: [Size], effort: Effort) -> Pruned {
  var kept = copy fields, is_minimal = true
  for position in fields {
    others = kept.filter(other => other != position)
    match late.outcome(model, operation, others, effort) {
      :harmless => kept = others
      :harmful(_) => {}
      :unknown(_) => is_minimal = false
    }
  }

  Pruned { fields: kept, is_minimal }
}

// Drops a field from the common list, if each operation that compares it can use others instead.
fn drop_if_spare(edit chosen: Plan, model: Model, position: Size, effort: Effort) {
  others = chosen.common.filter(other => other != position)
  match find_escape(model, chosen, position, others, effort) {
    :harmless => chosen = limited_to(model, chosen, position, others, effort)
    :harmful(_) => {}
    :unknown(_) => chosen.is_minimal = false
  }
}

// Looks for a harmful late save that gets past the other fields once one is dropped.
fn find_escape(
  model: Model,
  chosen: Plan,
  dropped: Size,
  others: [Size],
  effort: Effort,
) -> LateOutcome {
  for at, operation in model.operations {
    if not chosen.compared[at].has(dropped) { continue }
    outcome = late.outcome(model, operation, others, effort)
    if outcome is not :harmless { return outcome }
  }

  :harmless
}

// Gives a new list, taken from the other fields, to each operation that compared the dropped one.
fn limited_to(model: Model, chosen: Plan, dropped: Size, others: [Size], effort: Effort) -> Plan {
  var compared = copy chosen.compared, is_minimal = chosen.is_minimal
  for at, operation in model.operations {
    if not chosen.compared[at].has(dropped) { continue }
    own = prune(model, operation, shortlist(model, operation, others, effort), effort)
    compared[at] = own.fields
    if not own.is_minimal { is_minimal = false }
  }

  Plan { common: others, compared, is_minimal }
}

// Given fields that protect an operation, keeps just those that it relies on, if they're enough.
// They usually are, and then this one search saves a search for each of the rest.
fn shortlist(model: Model, operation: Operation, fields: [Size], effort: Effort) -> List<Size> {
  relevant = footprint(model, operation)
  near = fields.filter(position => relevant.has(position))
  if late.outcome(model, operation, near, effort) is :harmless { near } else { fields }
}
