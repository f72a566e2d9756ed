// Chooses the fields whose versions each writer should compare, so that no race does harm.
//
// Comparing every field catches every race, since a first writer that changes nothing does no harm.
// So this starts from all of them, and drops one only when a search shows that it isn't needed. A
// search that can't finish then costs an extra check, and never a missed race.
part race_checks_lemmas

import ../definitions/races {
  is_noticed, is_noticed_without, is_protected_from_races, is_protected_in_order, is_race,
  needs_for_races, needs_in_order,
}
import ../definitions/saves { first_inputs_of, saved, start_of }
import ../finders/effort { Effort }
import ../finders/race_finder { RaceOutcome, are_right_race_outcomes }
import ../schema/model { Model, Operation }
import ./costly { all_positions, costly_first, has_costly, only_cheap, with_cheap }
import ./plan {
  Plan, Pruned, are_all_new, are_all_protected, are_new, needs_its_costly, not_yet_compared,
}

// Two operations that may race when they save in this order.
data Clash { first: Size, second: Size }

pub spec fn is_protected_both_ways(
  model: Model,
  one: Operation,
  other: Operation,
  compared: [Size],
) -> Bool {
  is_protected_in_order(model, one, other, compared)
    and is_protected_in_order(model, other, one, compared)
}

spec fn Clash.needs(self, model: Model, compared: [Size], position: Int) -> Bool {
  @first < model.operations.size
    and @second < model.operations.size
    and needs_in_order(
      model,
      model.operations[@first],
      model.operations[@second],
      compared,
      position,
    )
}

spec fn Clash.is_caught(self, model: Model, compared: [Size]) -> Bool {
  @first < model.operations.size
    and @second < model.operations.size
    and is_protected_in_order(model, model.operations[@first], model.operations[@second], compared)
}

pub spec fn has_no_clash(outcomes: [List<RaceOutcome>]) -> Bool {
  every row in outcomes {
    every outcome in row { outcome is :harmless }
  }
}

pub fn plan(model: Model, outcomes: [List<RaceOutcome>], effort: Effort) -> Plan {
  proved require are_right_race_outcomes(model, outcomes)
  claim are_all_protected(:races, model, result.compared) and are_all_new(model, result.compared)
  claim if result.is_minimal { result.is_tight(:races, model) }
  claim if has_no_clash(outcomes) {
    every own in result.compared { own.is_empty() }
  }

  clashes = find_clashes(outcomes)

  // The last fields to be tried are the likeliest to stay, so the most useful go there.
  ranks = List.filled_by(model.fields.size, position => usefulness(model, position, clashes))
  var fields: List<Size> = List.filled_by(model.fields.size, position => position)
  fields.sort_by(position => ranks[position])

  prove every position in 0..model.fields.size { fields.has(position) }
  prove every clash in clashes { clash.is_caught(model, fields) } by {
    all_fields_protect(model, model.operations[clash.first], model.operations[clash.second], fields)
  }

  // Pruning for all the writers at once has them settle on the same few fields.
  common = prune_for_races(model, fields, clashes, effort)
  proof race_need_stays(
    model,
    clashes,
    with_cheap(model, common.fields, fields),
    with_cheap(model, common.fields, all_positions(model)),
  )

  var compared = List<List<Size>>(), is_minimal = common.is_minimal
  for second in 0..model.operations.size {
    invariant compared.size == second
    invariant if clashes.is_empty() {
      every chosen in compared { chosen.is_empty() }
    }

    invariant every done, chosen in compared {
      is_protected_from_races(model, model.operations[done], chosen)
    }

    invariant every done, chosen in compared { are_new(model.operations[done], chosen) }
    invariant if is_minimal {
      common.is_minimal and every done, chosen in compared {
        every position in chosen {
          common.fields.has(position)
            and needs_for_races(model, model.operations[done], chosen, position)
        }
      }
    }

    invariant if is_minimal {
      every done, chosen in compared {
        needs_its_costly(:races, model, model.operations[done], chosen, common.fields)
      }
    }

    candidates = not_yet_compared(model.operations[second], common.fields)
    prove every clash in clashes {
      if clash.second == second { clash.is_caught(model, candidates) }
    } by {
      compared_is_useless(
        model,
        model.operations[clash.first],
        model.operations[second],
        common.fields,
        candidates,
      )
    }

    own = prune_for_races(
      model,
      candidates,
      clashes.filter(clash => clash.second == second),
      effort,
    )
    prove every first in 0..model.operations.size {
      is_protected_in_order(model, model.operations[first], model.operations[second], own.fields)
    } by {
      cases clashes.has(Clash { first, second })
    }

    prove if own.is_minimal {
      needs_its_costly(:races, model, model.operations[second], own.fields, common.fields)
    } by {
      prove needs_its_costly(:races, model, model.operations[second], own.fields, candidates)
      compared_is_no_stand_in(
        model,
        model.operations[second],
        own.fields,
        candidates,
        common.fields,
      )
    }

    compared.push(own.fields)
    if not own.is_minimal { is_minimal = false }
  }

  Plan { common: common.fields, compared, is_minimal }
}

// Given fields that protect a pair in both orders, drops any costly one that the pair can do
// without. It may be in an operation's list for the sake of some other pair.
pub fn spare_pair(
  chosen: Plan,
  model: Model,
  one: Size,
  other: Size,
  guards: [Size],
  effort: Effort,
) -> List<Size> {
  proved require one < model.operations.size and other < model.operations.size
  proved require chosen.compared.size == model.operations.size
  proved require is_protected_both_ways(
    model,
    model.operations[one],
    model.operations[other],
    guards,
  )
  claim is_protected_both_ways(model, model.operations[one], model.operations[other], result)
  claim every position in result {
    guards.has(position)
      or chosen.compared[one].has(position)
      or chosen.compared[other].has(position)
  }

  if not has_costly(model, guards) { return guards }

  stand_ins = only_cheap(model, chosen.compared[one] + chosen.compared[other])
  var candidates = stand_ins + guards
  candidates.sort_by(position => (guards.has(position), position))
  candidates.dedup()
  clashes = [Clash { first: one, second: other }, Clash { first: other, second: one }]
  prove every position in guards { candidates.has(position) }
  prove every clash in clashes { clash.is_caught(model, candidates) }
  prune_for_races(model, candidates, clashes, effort).fields
}

// Ranks a field by how many clashes it could catch, and then by how many both writers change it in.
fn usefulness(model: Model, position: Size, clashes: [Clash]) -> (Size, Size) {
  catchable = clashes.filter(clash => model.operations[clash.first].writes_field(position))
  (catchable.size, catchable.count(clash => model.operations[clash.second].writes_field(position)))
}

fn find_clashes(outcomes: [List<RaceOutcome>]) -> List<Clash> {
  claim every clash in result {
    clash.first < outcomes.size and clash.second < outcomes[clash.first].size
  }

  claim every first, row in outcomes {
    every second, outcome in row { outcome is :harmless or result.has(Clash { first, second }) }
  }

  claim if has_no_clash(outcomes) { result.is_empty() }

  var clashes = List<Clash>()
  for first, row in outcomes {
    for second, outcome in row {
      if outcome is not :harmless { clashes.push(Clash { first, second }) }
    }
  }

  clashes
}

// Given fields that catch every race of the clashes, drops those that the rest can do without.
fn prune_for_races(model: Model, fields: [Size], clashes: [Clash], effort: Effort) -> Pruned {
  claim every clash in clashes {
    if clash.is_caught(model, fields) { clash.is_caught(model, result.fields) }
  }

  claim every position in result.fields { fields.has(position) }
  claim if clashes.is_empty() { result.fields.is_empty() }
  claim if result.is_minimal {
    every position in result.fields {
      any clash in clashes { clash.needs(model, result.fields, position) }
    }
  }

  claim if result.is_minimal {
    every position in result.fields {
      if model.costly.has(position) {
        some_clash_needs(model, clashes, with_cheap(model, result.fields, fields), position)
      }
    }
  }

  candidates = costly_first(model, fields)
  var kept = copy candidates, is_minimal = true
  for done, position in candidates {
    invariant if clashes.is_empty() {
      every other in kept { candidates[done..].has(other) }
    }

    invariant if is_minimal {
      every tried in candidates[..done] {
        not kept.has(tried) or some_clash_needs(model, clashes, kept, tried)
      }
    }

    invariant every other in candidates { kept.has(other) or candidates[..done].has(other) }
    invariant if is_minimal {
      every tried in candidates[..done] {
        if kept.has(tried) and model.costly.has(tried) {
          some_clash_needs(model, clashes, with_cheap(model, kept, fields), tried)
        }
      }
    }

    others = kept.filter(other => other != position)
    prove every clash in clashes {
      if clash.is_caught(model, kept) and not model.operations[clash.first].may_change(position) {
        clash.is_caught(model, others)
      }
    } by {
      unwritten_is_useless(
        model,
        model.operations[clash.first],
        model.operations[clash.second],
        position,
        kept,
        others,
      )
    }

    match find_race_without(model, position, others, clashes, effort) {
      :harmless => {
        proof race_need_stays(model, clashes, kept, others)
        proof race_need_stays(
          model,
          clashes,
          with_cheap(model, kept, fields),
          with_cheap(model, others, fields),
        )
        kept = others
      }
      :harmful(_) => {
        proof race_shows_need(model, clashes, kept, position, others)
        prove if model.costly.has(position) {
          some_clash_needs(model, clashes, with_cheap(model, kept, fields), position)
        } by {
          race_shows_need(model, clashes, with_cheap(model, kept, fields), position, others)
        }
      }
      :unknown(_) => is_minimal = false
    }
  }

  Pruned { fields: kept, is_minimal }
}

// Looks for a race that gets past the other fields once one is dropped.
fn find_race_without(
  model: Model,
  dropped: Size,
  others: [Size],
  clashes: [Clash],
  effort: Effort,
) -> RaceOutcome {
  claim if result is :harmless {
    every clash in clashes {
      clash.first < model.operations.size
        and (not model.operations[clash.first].may_change(dropped)
          or clash.is_caught(model, others))
    }
  }

  claim if clashes.is_empty() { result is :harmless }
  claim if result is :harmful(_) {
    any clash in clashes {
      clash.first < model.operations.size
        and clash.second < model.operations.size
        and not clash.is_caught(model, others)
    }
  }

  for clash in clashes {
    first = model.operations[clash.first]
    if not first.writes_field(dropped) { continue }

    outcome = race_finder.outcome(model, first, model.operations[clash.second], others, effort)
    if outcome is not :harmless { return outcome }
  }

  :harmless
}

spec fn some_clash_needs(model: Model, clashes: [Clash], fields: [Size], position: Int) -> Bool {
  any clash in clashes { clash.needs(model, fields, position) }
}
