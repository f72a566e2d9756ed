// Why the lists in race_checks.stet start out sufficient, and why each field that's kept is needed.
part of race_checks

proof fn race_need_stays(model: Model, clashes: [Clash], fields: [Size], fewer: [Size]) {
  require every position in fewer { fields.has(position) }
  claim every position in fewer {
    if some_clash_needs(model, clashes, fields, position) {
      some_clash_needs(model, clashes, fewer, position)
    }
  }
}

proof fn race_shows_need(
  model: Model,
  clashes: [Clash],
  fields: [Size],
  position: Int,
  others: [Size],
) {
  require any clash in clashes {
    clash.first < model.operations.size
      and clash.second < model.operations.size
      and not clash.is_caught(model, others)
  }

  require every other in fields { other == position or others.has(other) }
  claim some_clash_needs(model, clashes, fields, position)
}

proof fn all_fields_protect(model: Model, first: Operation, second: Operation, fields: [Size]) {
  require every position in 0..model.fields.size { fields.has(position) }
  claim is_protected_in_order(model, first, second, fields)

  // If the first writer changes nothing, the second saves just as it would alone.
  prove every point: [Int] {
    is_noticed(model, first, fields, point)
      or saved(first, first_inputs_of(model, first, point), start_of(model, point))
        == start_of(model, point)
  }
}

proof fn unwritten_is_useless(
  model: Model,
  first: Operation,
  second: Operation,
  dropped: Size,
  fields: [Size],
  others: [Size],
) {
  require not first.may_change(dropped)
  require every position in fields { position == dropped or others.has(position) }
  claim if is_protected_in_order(model, first, second, fields) {
    is_protected_in_order(model, first, second, others)
  }
}

// No race changes a field that the second writer compares, since its save would be refused.
proof fn compared_is_useless(
  model: Model,
  first: Operation,
  second: Operation,
  fields: [Size],
  others: [Size],
) {
  require every position in fields { others.has(position) or second.compares.has(position) }
  claim if is_protected_in_order(model, first, second, fields) {
    is_protected_in_order(model, first, second, others)
  }
}

// For the same reason, no such field could stand in for a costly one.
proof fn compared_is_no_stand_in(
  model: Model,
  second: Operation,
  own: [Size],
  pool: [Size],
  wider: [Size],
) {
  require needs_its_costly(:races, model, second, own, pool)
  require every position in wider { pool.has(position) or second.compares.has(position) }
  claim needs_its_costly(:races, model, second, own, wider)

  prove every position in own {
    if model.costly.has(position) {
      needs_for_races(model, second, with_cheap(model, own, wider), position)
    }
  } by {
    compared_changes_no_need(
      model,
      second,
      with_cheap(model, own, pool),
      with_cheap(model, own, wider),
      position,
    )
  }
}

proof fn compared_changes_no_need(
  model: Model,
  second: Operation,
  fields: [Size],
  more: [Size],
  position: Int,
) {
  require every other in more { fields.has(other) or second.compares.has(other) }
  claim if needs_for_races(model, second, fields, position) {
    needs_for_races(model, second, more, position)
  }

  prove every first in model.operations {
    every point: [Int] {
      if is_race(model, first, second, point)
          and not is_noticed_without(model, first, fields, position, point) {
        not is_noticed_without(model, first, more, position, point)
      }
    }
  }
}

// Of the fields that stop a race, only those that the first writer writes are needed.
pub proof fn written_fields_protect(
  model: Model,
  first: Operation,
  second: Operation,
  fields: [Size],
  others: [Size],
) {
  claim if is_protected_in_order(model, first, second, fields)
      and every position in fields { others.has(position) or not first.may_change(position) } {
    is_protected_in_order(model, first, second, others)
  }
}
