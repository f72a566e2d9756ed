// Puts cheap fields in the place of costly ones in the late checks. The version checks only have to
// try those first, since they start from every field. These start from fewer, so they have to look
// further. All of this leaves a list as it is if it has no costly field.
import ../definitions/late_saves {
  Witness, is_protected_from_late_saves, needs_for_late_saves, shows_need,
}
import ../finders/effort { Effort }
import ../finders/late_finder
import ../schema/model { Model, Operation }
import ./costly {
  all_cheap, costly_first, has_costly, has_every_cheap, is_costly_first, only_cheap, with_cheap,
}
import ./late_lists { late_need_stays, late_save_shows_need, prune_for_late_saves }
import ./plan { Pruned, are_new, needs_all, needs_its_costly }

// Given a list that protects an operation, replaces each costly field that the pool's cheap ones
// can stand in for. It needn't rely on those, since a constraint can tie any field to one that it
// does rely on.
pub fn replace_costly(
  model: Model,
  operation: Operation,
  own: Pruned,
  pool: [Size],
  effort: Effort,
) -> Pruned {
  proved require is_protected_from_late_saves(model, operation, own.fields)
  proved require if own.is_minimal { needs_all(:late_saves, model, operation, own.fields) }
  claim if result.is_minimal {
    needs_its_costly(:late_saves, model, operation, result.fields, pool)
  }

  claim is_protected_from_late_saves(model, operation, result.fields)
  claim every position in result.fields { own.fields.has(position) or pool.has(position) }
  claim if are_new(operation, own.fields) { are_new(operation, result.fields) }
  claim if result.is_minimal { needs_all(:late_saves, model, operation, result.fields) }

  if not has_costly(model, own.fields) { return own }

  cheap = only_cheap(model, pool)
  var kept = copy own.fields, is_minimal = true
  for done, position in own.fields {
    // Each costly field is tried against all the cheap ones, which are only narrowed afterward.
    invariant is_protected_from_late_saves(model, operation, kept + cheap)
    invariant every other in kept { own.fields.has(other) }
    invariant if is_minimal {
      every tried in own.fields[..done] {
        if kept.has(tried) and model.costly.has(tried) {
          needs_for_late_saves(model, operation, kept + cheap, tried)
        }
      }
    }

    if not model.costly.has(position) { continue }
    others = kept.filter(other => other != position)
    match late_finder.outcome(model, operation, others + cheap[..], effort) {
      :harmless => {
        proof late_need_stays(model, operation, kept + cheap, others + cheap)
        kept = others
      }
      :harmful(point) => {
        proof late_save_shows_need(model, operation, kept + cheap, position, others + cheap, point)
      }
      :unknown(_) => is_minimal = false
    }
  }

  lean = if kept == own.fields {
    own
  } else {
    prune_for_late_saves(model, operation, topped_up(model, operation, kept, cheap, effort), effort)
  }

  proof late_need_stays(model, operation, kept + cheap, with_cheap(model, lean.fields, cheap))
  proof smaller_pool(model, operation, lean.fields, cheap, pool)
  Pruned { fields: lean.fields, is_minimal: is_minimal and lean.is_minimal }
}

// Given two lists that protect an operation together, adds to the first from the second until it's
// enough. Taking just what catches each harmful save spares pruning a search for each of the rest.
fn topped_up(
  model: Model,
  operation: Operation,
  kept: [Size],
  cheap: [Size],
  effort: Effort,
) -> List<Size> {
  proved require is_protected_from_late_saves(model, operation, kept + cheap)
  claim is_protected_from_late_saves(model, operation, result)
  claim every position in result { kept.has(position) or cheap.has(position) }

  spares = cheap.filter(position => not kept.has(position))
  var added = List<Size>()
  loop {
    // Each pass adds a field, since no harmful save gets past all of them.
    fields = copy added + kept
    match late_finder.outcome(model, operation, fields, effort) {
      :harmless => return fields
      :harmful(point) => added = spares.filter(position => {
        added.has(position) or late_finder.finds_changed(model, operation, point, position)
      })
      :unknown(_) => return spares + kept
    }
  }
}

// Adds every cheap field to a common list that has a costly one. They may replace it with the help
// of another operation's costly field, and those that go unused are dropped without a search.
pub fn with_stand_ins(model: Model, used: [Size]) -> List<Size> {
  claim is_costly_first(model, result) and offers_stand_ins(model, result)
  claim every position in used { result.has(position) }

  if not has_costly(model, used) { return used }
  unused = all_cheap(model).filter(position => not used.has(position))
  costly_first(model, unused + used)
}

pub spec fn offers_stand_ins(model: Model, fields: [Size]) -> Bool {
  (every position in fields { not model.costly.has(position) }) or has_every_cheap(model, fields)
}

// A position past the last field is never changed, so it can't stand in for anything.
pub proof fn smaller_pool(
  model: Model,
  operation: Operation,
  own: [Size],
  pool: [Size],
  fewer: [Size],
) {
  require every position in fewer {
    pool.has(position) or model.costly.has(position) or position >= model.fields.size
  }

  claim if needs_its_costly(:late_saves, model, operation, own, pool) {
    needs_its_costly(:late_saves, model, operation, own, fewer)
  }

  prove every position in own {
    every witness: Witness {
      if shows_need(model, operation, with_cheap(model, own, pool), position, witness.point) {
        shows_need(model, operation, with_cheap(model, own, fewer), position, witness.point)
      }
    }
  }
}
