// Why the lists in late_checks.stet start out sufficient, and why each field that's kept is needed.
part of late_checks

proof fn footprint_protects(model: Model, operation: Operation, fields: [Size]) {
  require every rule in model.rules {
    every term: Term {
      if not rule.is_enforced and relies_on(operation, rule.condition, term) {
        fields.has(term.variable / 2)
      }
    }
  }

  claim is_protected_from_late_saves(model, operation, fields)

  prove every point: [Int] {
    every rule in model.rules {
      if is_harmful(model, operation, point) and gets_past(model, operation, fields, point) {
        rule.condition.holds(after_save_of(model, operation, point))
      }
    }
  } by {
    start = start_of(model, point)
    stored = stored_of(model, operation, point)
    prove every term: Term {
      if relies_on(operation, rule.condition, term) {
        is_unchanged(term.variable / 2, start, stored) and not is_lower(term, start, stored)
      }
    }

    reliance.harm_needs_lower_term(
      operation,
      rule.condition,
      first_inputs_of(model, operation, point),
      start,
      stored,
    )
  }
}

proof fn late_need_stays(model: Model, operation: Operation, fields: [Size], fewer: [Size]) {
  require every position in fewer { fields.has(position) }
  claim every position in fewer {
    if needs_for_late_saves(model, operation, fields, position) {
      needs_for_late_saves(model, operation, fewer, position)
    }
  }
}

// A position past the last field is never changed, so it can't stand in for anything.
proof fn smaller_pool(
  model: Model,
  operation: Operation,
  own: [Size],
  pool: [Size],
  fewer: [Size],
) {
  require every position in fewer {
    pool.has(position) or model.costly.has(position) or position >= model.fields.size
  }

  claim if needs_its_costly(:late_saves, model, operation, own, pool) {
    needs_its_costly(:late_saves, model, operation, own, fewer)
  }

  prove every position in own {
    every witness: Witness {
      if shows_need(model, operation, with_cheap(model, own, pool), position, witness.point) {
        shows_need(model, operation, with_cheap(model, own, fewer), position, witness.point)
      }
    }
  }
}

proof fn late_save_shows_need(
  model: Model,
  operation: Operation,
  fields: [Size],
  position: Int,
  others: [Size],
  point: [Int],
) {
  require is_harmful(model, operation, point) and gets_past(model, operation, others, point)
  require every other in fields { other == position or others.has(other) }
  claim needs_for_late_saves(model, operation, fields, position)
}

// A race is a late save too, so a field that's needed for one is still needed.
proof fn race_plan_stays_tight(model: Model, versions: Plan) {
  require versions.is_tight(:races, model)
  claim versions.is_tight(:late_saves, model)

  prove every at, own in versions.compared {
    every position in own {
      needs_for_late_saves(model, model.operations[at], own, position)
    }
  } by {
    race_need_is_late_need(model, model.operations[at], own, position)
  }

  prove every at, own in versions.compared {
    every position in own {
      if model.costly.has(position) {
        needs_for_late_saves(
          model,
          model.operations[at],
          with_cheap(model, own, versions.common),
          position,
        )
      }
    }
  } by {
    race_need_is_late_need(
      model,
      model.operations[at],
      with_cheap(model, own, versions.common),
      position,
    )
  }
}

proof fn common_need_stays(model: Model, fields: [Size], fewer: [Size]) {
  require every position in fewer { fields.has(position) }
  claim every position in fewer {
    if some_operation_needs(:late_saves, model, fields, position) {
      some_operation_needs(:late_saves, model, fewer, position)
    }
  }
}

proof fn place_stays_earned(model: Model, common: [Size], fewer: [Size]) {
  require every position in fewer { common.has(position) }
  claim every position in fewer {
    if earns_its_place(:late_saves, model, common, position) {
      earns_its_place(:late_saves, model, fewer, position)
    }
  }

  common_need_stays(model, common, fewer)
  common_need_stays(
    model,
    with_cheap(model, common, all_positions(model)),
    with_cheap(model, fewer, all_positions(model)),
  )
}

// A costly field is tried while the common list still has every cheap one.
proof fn needed_field_earns_its_place(model: Model, common: [Size], position: Size) {
  require common.has(position) and some_operation_needs(:late_saves, model, common, position)
  require if model.costly.has(position) { has_every_cheap(model, common) }
  claim earns_its_place(:late_saves, model, common, position)

  if model.costly.has(position) {
    prove every other in with_cheap(model, common, all_positions(model)) { common.has(other) }
    common_need_stays(model, common, with_cheap(model, common, all_positions(model)))
  }
}
