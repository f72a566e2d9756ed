// Chooses the fields whose versions each writer should compare, so that no late save does harm.
// If the version checks aren't enough for that, it takes two steps:
// 1. `separate_lists` gives each operation a list of its own, and pools them in the common list.
// 2. `shrink_common` drops each field that the others there can replace, so that the operations
//    settle on the same few.
//
// As in race_checks.stet, a field is dropped only when a search shows that it isn't needed.
// late_lists.stet chooses one list, and late_stand_ins.stet replaces its costly fields.
part late_checks_lemmas

import ../definitions/hazard { race_need_is_late_need }
import ../definitions/late_saves {
  gets_past, is_harmful, is_protected_from_late_saves, needs_for_late_saves,
}
import ../finders/effort { Effort }
import ../finders/late_finder { LateOutcome, are_right_late_outcomes }
import ../schema/model { Model }
import ./costly { all_cheap, all_positions, has_every_cheap, is_costly_first, with_cheap }
import ./late_lists { footprint, late_save_shows_need, prune_for_late_saves, shortlist }
import ./late_stand_ins { offers_stand_ins, replace_costly, smaller_pool, with_stand_ins }
import ./plan {
  Plan, Pruned, are_all_new, are_all_protected, earns_its_place, needs_all, needs_its_costly,
  some_operation_needs,
}

// `versions` is the plan that stops races, and `outcomes` says what gets past each of its lists.
pub fn plan(model: Model, versions: Plan, outcomes: [LateOutcome], effort: Effort) -> Plan {
  proved require are_right_late_outcomes(model, versions.compared, outcomes)
  proved require if versions.is_minimal { versions.is_tight(:races, model) }
  proved require are_all_new(model, versions.compared)
  claim are_all_protected(:late_saves, model, result.compared)
    and are_all_new(model, result.compared)
  claim if result.is_minimal { result.is_tight(:late_saves, model) }
  claim if every outcome in outcomes { outcome is :harmless } { result == versions }

  prove if versions.is_minimal { versions.is_tight(:late_saves, model) } by {
    race_plan_stays_tight(model, versions)
  }

  if outcomes.all(outcome => outcome is :harmless) { return versions }

  var chosen = separate_lists(model, versions, outcomes, effort)
  shrink_common(edit chosen, model, effort)
  chosen
}

// Chooses each operation's list without regard to the others'.
fn separate_lists(model: Model, versions: Plan, outcomes: [LateOutcome], effort: Effort) -> Plan {
  proved require are_right_late_outcomes(model, versions.compared, outcomes)
  proved require if versions.is_minimal { versions.has_tight_lists(:late_saves, model) }
  proved require are_all_new(model, versions.compared)
  claim are_all_protected(:late_saves, model, result.compared)
    and are_all_new(model, result.compared)
  claim if result.is_minimal { result.has_tight_lists(:late_saves, model) }
  claim is_costly_first(model, result.common) and offers_stand_ins(model, result.common)

  cheap = in_trial_order(all_cheap(model), versions)
  var compared = List<List<Size>>(), is_minimal = true
  for at, operation in model.operations {
    invariant compared.size == at
    invariant if is_minimal {
      every done, fields in compared {
        needs_its_costly(:late_saves, model, model.operations[done], fields, cheap)
      }
    }

    lean = if outcomes[at] is :harmless {
      Pruned { fields: versions.compared[at], is_minimal: versions.is_minimal }
    } else {
      candidates = in_trial_order(footprint(model, operation), versions)
      prune_for_late_saves(model, operation, candidates, effort)
    }

    own = replace_costly(model, operation, lean, cheap, effort)
    compared.push(own.fields)
    if not own.is_minimal { is_minimal = false }
  }

  common = with_stand_ins(model, in_trial_order(compared.flat_map(fields => fields), versions))
  prove every at, own in compared {
    if is_minimal {
      needs_its_costly(:late_saves, model, model.operations[at], own, common)
    }
  } by {
    smaller_pool(model, model.operations[at], own, cheap, common)
  }

  Plan { common, compared, is_minimal }
}

// Returns each field once. The last to be tried are the likeliest to stay, so those that already
// have versions go there.
fn in_trial_order(fields: [Size], versions: Plan) -> List<Size> {
  claim every position in result { fields.has(position) }
  claim every position in fields { result.has(position) }

  var distinct = fields.sorted()
  distinct.dedup()
  distinct.sorted_by(position => versions.common.has(position))
}

// Tries to drop each field of the common list, in order.
fn shrink_common(edit chosen: Plan, model: Model, effort: Effort) {
  proved require are_all_protected(:late_saves, model, chosen.compared)
    and are_all_new(model, chosen.compared)
  proved require if chosen.is_minimal { chosen.has_tight_lists(:late_saves, model) }
  proved require is_costly_first(model, chosen.common) and offers_stand_ins(model, chosen.common)
  claim are_all_protected(:late_saves, model, chosen.compared)
    and are_all_new(model, chosen.compared)
  claim if chosen.is_minimal { chosen.is_tight(:late_saves, model) }

  candidates = copy chosen.common
  for done, position in candidates {
    invariant every other in candidates {
      chosen.common.has(other) or candidates[..done].has(other)
    }

    invariant if chosen.is_minimal {
      chosen.has_tight_lists(:late_saves, model) and every tried in candidates[..done] {
        not chosen.common.has(tried) or earns_its_place(:late_saves, model, chosen.common, tried)
      }
    }

    spec before = chosen.common
    drop_if_spare(edit chosen, model, position, effort)
    proof place_stays_earned(model, before, chosen.common)
    prove if chosen.is_minimal and chosen.common.has(position) {
      earns_its_place(:late_saves, model, chosen.common, position)
    } by {
      needed_field_earns_its_place(model, chosen.common, position)
    }
  }
}

// Drops a field from the common list, if each operation that compares it can use others instead.
fn drop_if_spare(edit chosen: Plan, model: Model, position: Size, effort: Effort) {
  proved require are_all_protected(:late_saves, model, chosen.compared)
  proved require if chosen.is_minimal { chosen.has_tight_lists(:late_saves, model) }

  claim every other in (old chosen).common { other == position or chosen.common.has(other) }
  claim are_all_protected(:late_saves, model, chosen.compared)
  claim if are_all_new(model, (old chosen).compared) { are_all_new(model, chosen.compared) }
  claim every other in chosen.common { (old chosen).common.has(other) }
  claim every other in chosen.common {
    if some_operation_needs(:late_saves, model, (old chosen).common, other) {
      some_operation_needs(:late_saves, model, chosen.common, other)
    }
  }

  claim if chosen.is_minimal {
    (old chosen).is_minimal
      and chosen.has_tight_lists(:late_saves, model)
      and (not chosen.common.has(position)
        or some_operation_needs(:late_saves, model, chosen.common, position))
  }

  others = chosen.common.filter(other => other != position)
  prove every operation in model.operations {
    every other in others {
      if needs_for_late_saves(model, operation, chosen.common, other) {
        needs_for_late_saves(model, operation, others, other)
      }
    }
  }

  match find_late_save_without(model, chosen, position, others, effort) {
    :harmless => chosen = without_field(model, chosen, position, others, effort)
    :harmful(point) => {
      prove every operation in model.operations {
        if is_harmful(model, operation, point) and gets_past(model, operation, others, point) {
          needs_for_late_saves(model, operation, chosen.common, position)
        }
      } by {
        late_save_shows_need(model, operation, chosen.common, position, others, point)
      }
    }
    :unknown(_) => chosen.is_minimal = false
  }
}

// Looks for a harmful late save that gets past the other fields once one is dropped.
fn find_late_save_without(
  model: Model,
  chosen: Plan,
  dropped: Size,
  others: [Size],
  effort: Effort,
) -> LateOutcome {
  proved require chosen.compared.size == model.operations.size
  claim if result is :harmless { can_do_without(model, chosen, dropped, others) }
  claim if result is :harmful(point) {
    any operation in model.operations {
      is_harmful(model, operation, point) and gets_past(model, operation, others, point)
    }
  }

  for at, operation in model.operations {
    if not chosen.compared[at].has(dropped) { continue }
    outcome = late_finder.outcome(model, operation, others, effort)
    if outcome is not :harmless { return outcome }
  }

  :harmless
}

spec fn can_do_without(model: Model, chosen: Plan, dropped: Size, others: [Size]) -> Bool {
  chosen.compared.size == model.operations.size and every at, operation in model.operations {
    if chosen.compared[at].has(dropped) { is_protected_from_late_saves(model, operation, others) }
  }
}

// Gives a new list, taken from the other fields, to each operation that compared the dropped one.
fn without_field(
  model: Model,
  chosen: Plan,
  dropped: Size,
  others: [Size],
  effort: Effort,
) -> Plan {
  proved require are_all_protected(:late_saves, model, chosen.compared)
    and can_do_without(model, chosen, dropped, others)
  proved require if chosen.is_minimal { chosen.has_tight_lists(:late_saves, model) }
  proved require every position in chosen.common { position == dropped or others.has(position) }
  proved require every position in others { chosen.common.has(position) }

  claim are_all_protected(:late_saves, model, result.compared) and result.common == others
  claim if are_all_new(model, chosen.compared) { are_all_new(model, result.compared) }
  claim if result.is_minimal {
    chosen.is_minimal and result.has_tight_lists(:late_saves, model)
  }

  // The proof goes through without this step, but takes half a minute.
  prove every at, own in chosen.compared {
    if chosen.is_minimal {
      needs_its_costly(:late_saves, model, model.operations[at], own, others)
    }
  } by {
    smaller_pool(model, model.operations[at], own, chosen.common, others)
  }

  var compared = copy chosen.compared, is_minimal = chosen.is_minimal
  for at, operation in model.operations {
    invariant if is_minimal {
      chosen.is_minimal and every done in 0..at {
        needs_all(:late_saves, model, model.operations[done], compared[done])
          and every position in compared[done] { others.has(position) }
      }
    }

    invariant if is_minimal {
      every other, own in compared {
        needs_its_costly(:late_saves, model, model.operations[other], own, others)
      }
    }

    if not chosen.compared[at].has(dropped) { continue }
    candidates = shortlist(model, operation, others, effort)
    lean = prune_for_late_saves(model, operation, candidates, effort)
    own = replace_costly(model, operation, lean, others, effort)
    compared[at] = own.fields
    if not own.is_minimal { is_minimal = false }
  }

  Plan { common: others, compared, is_minimal }
}
