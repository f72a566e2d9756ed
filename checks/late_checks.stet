// Chooses the fields whose versions each writer should compare, so that no late save does harm.
//
// As in race_checks.stet, a field is dropped only when a search shows that it isn't needed. Here
// each operation starts from just the fields that it relies on, since starting from all of them
// would take a search for every field and every operation. It only looks further to replace a
// costly one.
part late_checks_lemmas

import ../definitions/hazard { race_need_is_late_need }
import ../definitions/late_saves {
  Witness, after_save_of, gets_past, is_harmful, is_protected_from_late_saves, needs_for_late_saves,
  shows_need, stored_of,
}
import ../definitions/saves { first_inputs_of, is_unchanged, start_of }
import ../finders/effort { Effort }
import ../finders/late_finder { LateOutcome, are_right_late_outcomes }
import ../finders/reliance { is_lower, relied_on, relies_on }
import ../schema/field { position_of }
import ../schema/model { Model, Operation }
import ../solver/linear { Term }
import ./costly {
  all_cheap, all_positions, costly_first, has_costly, has_every_cheap, is_costly_first, only_cheap,
  with_cheap,
}
import ./plan {
  Plan, Pruned, are_all_new, are_all_protected, are_new, earns_its_place, needs_all,
  needs_its_costly, not_yet_compared, some_operation_needs,
}

// `versions` is the plan that stops races, and `outcomes` says what gets past each of its lists.
pub fn plan(model: Model, versions: Plan, outcomes: [LateOutcome], effort: Effort) -> Plan {
  proved require are_right_late_outcomes(model, versions.compared, outcomes)
  proved require if versions.is_minimal { versions.is_tight(:races, model) }
  proved require are_all_new(model, versions.compared)
  claim are_all_protected(:late_saves, model, result.compared)
    and are_all_new(model, result.compared)
  claim if result.is_minimal { result.is_tight(:late_saves, model) }
  claim if every outcome in outcomes { outcome is :harmless } { result == versions }

  prove if versions.is_minimal { versions.is_tight(:late_saves, model) } by {
    race_plan_stays_tight(model, versions)
  }

  if outcomes.all(outcome => outcome is :harmless) { return versions }

  var chosen = separate_lists(model, versions, outcomes, effort)
  candidates = copy chosen.common
  for done, position in candidates {
    invariant every other in chosen.common { candidates.has(other) }
    invariant every other in candidates {
      chosen.common.has(other) or candidates[..done].has(other)
    }

    invariant if chosen.is_minimal {
      chosen.has_tight_lists(:late_saves, model) and every tried in candidates[..done] {
        not chosen.common.has(tried) or earns_its_place(:late_saves, model, chosen.common, tried)
      }
    }

    spec before = chosen.common
    drop_if_spare(edit chosen, model, position, effort)
    proof place_stays_earned(model, before, chosen.common)
    prove if chosen.is_minimal and chosen.common.has(position) {
      earns_its_place(:late_saves, model, chosen.common, position)
    } by {
      needed_field_earns_its_place(model, chosen.common, position)
    }
  }

  chosen
}

// Chooses each operation's list without regard to the others'.
fn separate_lists(model: Model, versions: Plan, outcomes: [LateOutcome], effort: Effort) -> Plan {
  proved require are_right_late_outcomes(model, versions.compared, outcomes)
  proved require if versions.is_minimal { versions.has_tight_lists(:late_saves, model) }
  proved require are_all_new(model, versions.compared)
  claim are_all_protected(:late_saves, model, result.compared)
    and are_all_new(model, result.compared)
  claim if result.is_minimal { result.has_tight_lists(:late_saves, model) }

  claim is_costly_first(model, result.common) and offers_stand_ins(model, result.common)

  cheap = in_trial_order(all_cheap(model), versions)
  var compared = List<List<Size>>(), is_minimal = true
  for at, operation in model.operations {
    invariant compared.size == at
    invariant if is_minimal {
      every done, fields in compared {
        needs_its_costly(:late_saves, model, model.operations[done], fields, cheap)
      }
    }

    lean = if outcomes[at] is :harmless {
      Pruned { fields: versions.compared[at], is_minimal: versions.is_minimal }
    } else {
      prune_for_late_saves(
        model,
        operation,
        in_trial_order(footprint(model, operation), versions),
        effort,
      )
    }

    own = replace_costly(model, operation, lean, cheap, effort)
    compared.push(own.fields)
    if not own.is_minimal { is_minimal = false }
  }

  common = with_stand_ins(model, in_trial_order(compared.flat_map(fields => fields), versions))
  prove every at, own in compared {
    if is_minimal {
      needs_its_costly(:late_saves, model, model.operations[at], own, common)
    }
  } by {
    smaller_pool(model, model.operations[at], own, cheap, common)
  }

  Plan { common, compared, is_minimal }
}

// Adds every cheap field to a common list that has a costly one. They may replace it with the help
// of another operation's costly field, and those that go unused are dropped without a search.
fn with_stand_ins(model: Model, used: [Size]) -> List<Size> {
  claim is_costly_first(model, result) and offers_stand_ins(model, result)
  claim every position in used { result.has(position) }

  if not has_costly(model, used) { return used }
  unused = all_cheap(model).filter(position => not used.has(position))
  costly_first(model, unused + used)
}

spec fn offers_stand_ins(model: Model, fields: [Size]) -> Bool {
  (every position in fields { not model.costly.has(position) }) or has_every_cheap(model, fields)
}

// Comparing these stops every harmful late save, so they need no search.
fn footprint(model: Model, operation: Operation) -> List<Size> {
  claim is_protected_from_late_saves(model, operation, result)

  unenforced = model.rules.filter(rule => not rule.is_enforced)
  terms = unenforced.flat_map(rule => relied_on(operation, rule.condition))
  fields = terms.map(term => position_of(term.variable))
  prove every rule in unenforced {
    every term: Term {
      if relies_on(operation, rule.condition, term) { terms.has(term) }
    }
  }

  proof footprint_protects(model, operation, fields)
  fields
}

// Returns each field once. The last to be tried are the likeliest to stay, so those that already
// have versions go there.
fn in_trial_order(fields: [Size], versions: Plan) -> List<Size> {
  claim every position in result { fields.has(position) }
  claim every position in fields { result.has(position) }

  var distinct = fields.sorted()
  distinct.dedup()
  distinct.sorted_by(position => versions.common.has(position))
}

// Given fields that protect an operation, drops those that the rest can do without.
fn prune_for_late_saves(
  model: Model,
  operation: Operation,
  fields: [Size],
  effort: Effort,
) -> Pruned {
  claim if is_protected_from_late_saves(model, operation, fields) {
    is_protected_from_late_saves(model, operation, result.fields)
  }

  claim every position in result.fields { fields.has(position) }
  claim are_new(operation, result.fields)
  claim if result.is_minimal { needs_all(:late_saves, model, operation, result.fields) }

  candidates = not_yet_compared(operation, fields)
  var kept = copy candidates, is_minimal = true
  for done, position in candidates {
    invariant if is_minimal {
      every tried in candidates[..done] {
        not kept.has(tried) or needs_for_late_saves(model, operation, kept, tried)
      }
    }

    others = kept.filter(other => other != position)
    match late_finder.outcome(model, operation, others, effort) {
      :harmless => {
        proof late_need_stays(model, operation, kept, others)
        kept = others
      }
      :harmful(point) => {
        proof late_save_shows_need(model, operation, kept, position, others, point)
      }
      :unknown(_) => is_minimal = false
    }
  }

  Pruned { fields: kept, is_minimal }
}

// Given a list that protects an operation, replaces each costly field that the cheap ones can stand
// in for. They needn't be fields that it relies on, since a constraint can tie any to one that is.
fn replace_costly(
  model: Model,
  operation: Operation,
  own: Pruned,
  cheap: [Size],
  effort: Effort,
) -> Pruned {
  proved require is_protected_from_late_saves(model, operation, own.fields)
  proved require if own.is_minimal { needs_all(:late_saves, model, operation, own.fields) }
  proved require every position in cheap { not model.costly.has(position) }
  claim if result.is_minimal {
    needs_its_costly(:late_saves, model, operation, result.fields, cheap)
  }

  claim is_protected_from_late_saves(model, operation, result.fields)
  claim every position in result.fields { own.fields.has(position) or cheap.has(position) }
  claim if are_new(operation, own.fields) { are_new(operation, result.fields) }
  claim if result.is_minimal { needs_all(:late_saves, model, operation, result.fields) }

  var kept = copy own.fields, is_minimal = true
  for done, position in own.fields {
    // Each costly field is tried against all the cheap ones, which are only narrowed afterward.
    invariant is_protected_from_late_saves(model, operation, kept + cheap)
    invariant every other in kept { own.fields.has(other) }
    invariant if is_minimal {
      every tried in own.fields[..done] {
        if kept.has(tried) and model.costly.has(tried) {
          needs_for_late_saves(model, operation, kept + cheap, tried)
        }
      }
    }

    if not model.costly.has(position) { continue }
    others = kept.filter(other => other != position)
    match late_finder.outcome(model, operation, others + cheap, effort) {
      :harmless => {
        proof late_need_stays(model, operation, kept + cheap, others + cheap)
        kept = others
      }
      :harmful(point) => {
        proof late_save_shows_need(model, operation, kept + cheap, position, others + cheap, point)
      }
      :unknown(_) => is_minimal = false
    }
  }

  lean = if kept == own.fields {
    own
  } else {
    prune_for_late_saves(model, operation, topped_up(model, operation, kept, cheap, effort), effort)
  }

  proof late_need_stays(model, operation, kept + cheap, with_cheap(model, lean.fields, cheap))
  Pruned { fields: lean.fields, is_minimal: is_minimal and lean.is_minimal }
}

// Given two lists that protect an operation together, adds to the first from the second until it's
// enough. Taking just what catches each harmful save spares pruning a search for each of the rest.
fn topped_up(
  model: Model,
  operation: Operation,
  kept: [Size],
  cheap: [Size],
  effort: Effort,
) -> List<Size> {
  proved require is_protected_from_late_saves(model, operation, kept + cheap)
  claim is_protected_from_late_saves(model, operation, result)
  claim every position in result { kept.has(position) or cheap.has(position) }

  spares = cheap.filter(position => not kept.has(position))
  var added = List<Size>()
  loop {
    // Each pass adds a field, since no harmful save gets past all of them.
    fields = copy added + kept
    match late_finder.outcome(model, operation, fields, effort) {
      :harmless => return fields
      :harmful(point) => added = spares.filter(position => {
        added.has(position) or late_finder.finds_changed(model, operation, point, position)
      })
      :unknown(_) => return spares + kept
    }
  }
}

// Drops a field from the common list, if each operation that compares it can use others instead.
fn drop_if_spare(edit chosen: Plan, model: Model, position: Size, effort: Effort) {
  proved require are_all_protected(:late_saves, model, chosen.compared)
  proved require if chosen.is_minimal { chosen.has_tight_lists(:late_saves, model) }

  claim every other in (old chosen).common { other == position or chosen.common.has(other) }
  claim are_all_protected(:late_saves, model, chosen.compared)
  claim if are_all_new(model, (old chosen).compared) { are_all_new(model, chosen.compared) }
  claim every other in chosen.common { (old chosen).common.has(other) }
  claim every other in chosen.common {
    if some_operation_needs(:late_saves, model, (old chosen).common, other) {
      some_operation_needs(:late_saves, model, chosen.common, other)
    }
  }

  claim if chosen.is_minimal {
    (old chosen).is_minimal
      and chosen.has_tight_lists(:late_saves, model)
      and (not chosen.common.has(position)
        or some_operation_needs(:late_saves, model, chosen.common, position))
  }

  others = chosen.common.filter(other => other != position)
  prove every operation in model.operations {
    every other in others {
      if needs_for_late_saves(model, operation, chosen.common, other) {
        needs_for_late_saves(model, operation, others, other)
      }
    }
  }

  match find_late_save_without(model, chosen, position, others, effort) {
    :harmless => chosen = limited_to(model, chosen, position, others, effort)
    :harmful(point) => {
      prove every operation in model.operations {
        if is_harmful(model, operation, point) and gets_past(model, operation, others, point) {
          needs_for_late_saves(model, operation, chosen.common, position)
        }
      } by {
        late_save_shows_need(model, operation, chosen.common, position, others, point)
      }
    }
    :unknown(_) => chosen.is_minimal = false
  }
}

// Looks for a harmful late save that gets past the other fields once one is dropped.
fn find_late_save_without(
  model: Model,
  chosen: Plan,
  dropped: Size,
  others: [Size],
  effort: Effort,
) -> LateOutcome {
  proved require chosen.compared.size == model.operations.size
  claim if result is :harmless { can_do_without(model, chosen, dropped, others) }
  claim if result is :harmful(point) {
    any operation in model.operations {
      is_harmful(model, operation, point) and gets_past(model, operation, others, point)
    }
  }

  for at, operation in model.operations {
    if not chosen.compared[at].has(dropped) { continue }
    outcome = late_finder.outcome(model, operation, others, effort)
    if outcome is not :harmless { return outcome }
  }

  :harmless
}

spec fn can_do_without(model: Model, chosen: Plan, dropped: Size, others: [Size]) -> Bool {
  chosen.compared.size == model.operations.size and every at, operation in model.operations {
    if chosen.compared[at].has(dropped) { is_protected_from_late_saves(model, operation, others) }
  }
}

// Gives a new list, taken from the other fields, to each operation that compared the dropped one.
fn limited_to(model: Model, chosen: Plan, dropped: Size, others: [Size], effort: Effort) -> Plan {
  proved require are_all_protected(:late_saves, model, chosen.compared)
    and can_do_without(model, chosen, dropped, others)
  proved require if chosen.is_minimal { chosen.has_tight_lists(:late_saves, model) }
  proved require every position in chosen.common { position == dropped or others.has(position) }
  proved require every position in others { chosen.common.has(position) }

  claim are_all_protected(:late_saves, model, result.compared) and result.common == others
  claim if are_all_new(model, chosen.compared) { are_all_new(model, result.compared) }
  claim if result.is_minimal {
    chosen.is_minimal and result.has_tight_lists(:late_saves, model)
  }

  cheap = only_cheap(model, others)
  var compared = copy chosen.compared, is_minimal = chosen.is_minimal
  for at, operation in model.operations {
    invariant if is_minimal {
      chosen.is_minimal and every done in 0..at {
        needs_all(:late_saves, model, model.operations[done], compared[done])
          and every position in compared[done] { others.has(position) }
      }
    }

    invariant if is_minimal {
      every other, own in compared {
        needs_its_costly(:late_saves, model, model.operations[other], own, others)
      }
    }

    if not chosen.compared[at].has(dropped) { continue }
    lean =
      prune_for_late_saves(model, operation, shortlist(model, operation, others, effort), effort)
    own = replace_costly(model, operation, lean, cheap, effort)
    proof smaller_pool(model, operation, own.fields, cheap, others)
    compared[at] = own.fields
    if not own.is_minimal { is_minimal = false }
  }

  Plan { common: others, compared, is_minimal }
}

// Given fields that protect an operation, keeps just those that it relies on, if they're enough.
// They usually are, and then this one search saves a search for each of the rest.
fn shortlist(model: Model, operation: Operation, fields: [Size], effort: Effort) -> List<Size> {
  claim if is_protected_from_late_saves(model, operation, fields) {
    is_protected_from_late_saves(model, operation, result)
  }

  claim every position in result { fields.has(position) }

  relevant = footprint(model, operation)
  near = fields.filter(position => relevant.has(position))
  if late_finder.outcome(model, operation, near, effort) is :harmless { near } else { fields }
}
