// Why each field that late_checks.stet keeps in the common list is needed.
part of late_checks

// A race is a late save too, so a field that's needed for one is still needed.
proof fn race_plan_stays_tight(model: Model, versions: Plan) {
  require versions.is_tight(:races, model)
  claim versions.is_tight(:late_saves, model)

  prove every at, own in versions.compared {
    every position in own {
      needs_for_late_saves(model, model.operations[at], own, position)
    }
  } by {
    race_need_is_late_need(model, model.operations[at], own, position)
  }

  // The same reasoning covers a costly field, with the cheap ones beside it.
  prove every at, own in versions.compared {
    every position in own {
      if model.costly.has(position) {
        needs_for_late_saves(
          model,
          model.operations[at],
          with_cheap(model, own, versions.common),
          position,
        )
      }
    }
  } by {
    race_need_is_late_need(
      model,
      model.operations[at],
      with_cheap(model, own, versions.common),
      position,
    )
  }
}

proof fn common_need_stays(model: Model, fields: [Size], fewer: [Size]) {
  require every position in fewer { fields.has(position) }
  claim every position in fewer {
    if some_operation_needs(:late_saves, model, fields, position) {
      some_operation_needs(:late_saves, model, fewer, position)
    }
  }
}

proof fn place_stays_earned(model: Model, common: [Size], fewer: [Size]) {
  require every position in fewer { common.has(position) }
  claim every position in fewer {
    if earns_its_place(:late_saves, model, common, position) {
      earns_its_place(:late_saves, model, fewer, position)
    }
  }

  common_need_stays(model, common, fewer)
  common_need_stays(
    model,
    with_cheap(model, common, all_positions(model)),
    with_cheap(model, fewer, all_positions(model)),
  )
}

// A costly field is tried while the common list still has every cheap one.
proof fn needed_field_earns_its_place(model: Model, common: [Size], position: Size) {
  require common.has(position) and some_operation_needs(:late_saves, model, common, position)
  require if model.costly.has(position) { has_every_cheap(model, common) }
  claim earns_its_place(:late_saves, model, common, position)

  if model.costly.has(position) {
    prove every other in with_cheap(model, common, all_positions(model)) { common.has(other) }

    // So adding the cheap ones adds nothing, and the field is still needed.
    common_need_stays(model, common, with_cheap(model, common, all_positions(model)))
  }
}
