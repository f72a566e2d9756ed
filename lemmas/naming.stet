// A plan knows fields by their positions, and a report by their names. What's true of one is true
// of the other.
part of unsafe_together

spec fn VersionChecks.are_names_for(self, model: Model, plan: Plan) -> Bool {
  @is_minimal == plan.is_minimal
    and only_names(@fields, model, plan.compared.flat_map(positions => positions))
    and every at, operation in model.operations {
      at < plan.compared.size
        and @by_operation.get(operation.name) is some(names)
        and are_names_of(names, model, plan.compared[at])
        and includes_names(@fields, model, plan.compared[at])
    }
}

spec fn are_names_of(names: [Text], model: Model, positions: [Size]) -> Bool {
  includes_names(names, model, positions) and only_names(names, model, positions)
}

spec fn only_names(names: [Text], model: Model, positions: [Size]) -> Bool {
  every name in names {
    any position in positions {
      position < model.fields.size and model.fields[position].name == name
    }
  }
}

spec fn includes_names(names: [Text], model: Model, positions: [Size]) -> Bool {
  every position in positions {
    position < model.fields.size and names.has(model.fields[position].name)
  }
}

proof fn names_stop(
  model: Model,
  first: Operation,
  second: Operation,
  positions: [Size],
  names: [Text],
) {
  require includes_names(names, model, positions)
  claim if is_protected_in_order(model, first, second, positions) {
    stops_in_order(model, first, second, names)
  }
}

proof fn named_checks_stop_races(named: VersionChecks, model: Model, plan: Plan) {
  require are_all_protected(:races, model, plan.compared) and named.are_names_for(model, plan)
  claim named.stop_every_race(model)

  VersionChecks { fields, by_operation, .. } = named
  prove every at, second in model.operations {
    by_operation.get(second.name) is some(names)
      and stops_races(model, second, names)
      and stops_races(model, second, fields)
  } by {
    prove every first in model.operations {
      stops_in_order(model, first, second, by_operation[second.name])
        and stops_in_order(model, first, second, fields)
    } by {
      // The same reasoning covers the common list.
      names_stop(model, first, second, plan.compared[at], by_operation[second.name])
    }
  }
}

proof fn named_checks_stop_late_saves(named: VersionChecks, model: Model, plan: Plan) {
  require are_all_protected(:late_saves, model, plan.compared) and named.are_names_for(model, plan)
  claim named.stop_every_late_save(model)
}

proof fn named_checks_have_no_spare(
  hazard: Hazard,
  named: VersionChecks,
  model: Model,
  plan: Plan,
) {
  require model.is_unambiguous() and named.are_names_for(model, plan)
  require if plan.is_minimal { plan.is_tight(hazard, model) }
  claim if named.is_minimal { named.have_no_spare(hazard, model) }

  if not named.is_minimal { return }
  prove only_names(named.fields, model, plan.common)
  prove every position in plan.common {
    every operation in model.operations {
      if position < model.fields.size and needs(hazard, model, operation, plan.common, position) {
        falls_short(hazard, model, operation, all_but(named.fields, model.fields[position].name))
      }
    }
  } by {
    name_is_needed(hazard, model, operation, plan.common, named.fields, position)
  }

  prove every at, operation in model.operations {
    every position in plan.compared[at] {
      if position < model.fields.size {
        falls_short(
          hazard,
          model,
          operation,
          all_but(named.by_operation[operation.name], model.fields[position].name),
        )
      }
    }
  } by {
    name_is_needed(
      hazard,
      model,
      operation,
      plan.compared[at],
      named.by_operation[operation.name],
      position,
    )
  }
}

proof fn named_checks_avoid_costly(hazard: Hazard, named: VersionChecks, model: Model, plan: Plan) {
  require model.is_unambiguous() and named.are_names_for(model, plan)
  require if plan.is_minimal { plan.is_tight(hazard, model) }
  claim if named.is_minimal { named.avoid_costly(hazard, model) }

  if not named.is_minimal { return }
  prove only_names(named.fields, model, plan.common)
  prove only_names(all_names(model), model, all_positions(model))
  prove every position, field in model.fields {
    is_costly(model, field.name) == model.costly.has(position)
  }

  wider = with_cheap(model, plan.common, all_positions(model))
  wider_names = with_cheap_names(model, named.fields, all_names(model))
  prove only_names(wider_names, model, wider)
  prove every position in plan.common {
    every operation in model.operations {
      if position < model.fields.size and needs(hazard, model, operation, wider, position) {
        falls_short(hazard, model, operation, all_but(wider_names, model.fields[position].name))
      }
    }
  } by {
    name_is_needed(hazard, model, operation, wider, wider_names, position)
  }

  prove every at, operation in model.operations {
    every position in plan.compared[at] {
      if position < model.fields.size and model.costly.has(position) {
        falls_short(
          hazard,
          model,
          operation,
          traded(
            model,
            named.by_operation[operation.name],
            model.fields[position].name,
            named.fields,
          ),
        )
      }
    }
  } by {
    own = with_cheap(model, plan.compared[at], plan.common)
    own_names = with_cheap_names(model, named.by_operation[operation.name], named.fields)
    cheap_names_match(
      model,
      named.by_operation[operation.name],
      plan.compared[at],
      named.fields,
      plan.common,
    )
    name_is_needed(hazard, model, operation, own, own_names, position)
  }
}

proof fn cheap_names_match(
  model: Model,
  names: [Text],
  positions: [Size],
  pool_names: [Text],
  pool: [Size],
) {
  require only_names(names, model, positions) and only_names(pool_names, model, pool)
  claim only_names(
    with_cheap_names(model, names, pool_names),
    model,
    with_cheap(model, positions, pool),
  )
}

proof fn name_is_needed(
  hazard: Hazard,
  model: Model,
  operation: Operation,
  positions: [Size],
  names: [Text],
  position: Size,
) {
  require model.is_unambiguous() and only_names(names, model, positions)
  claim if position < model.fields.size and needs(hazard, model, operation, positions, position) {
    falls_short(hazard, model, operation, all_but(names, model.fields[position].name))
  }

  if position >= model.fields.size { return }
  others = all_but(names, model.fields[position].name)

  // No two fields have the same name, so dropping the name drops just that position.
  prove every other, field in model.fields {
    if others.has(field.name) { other != position and positions.has(other) }
  }

  match hazard {
    :races => {
      prove every first in model.operations {
        every point: [Int] {
          if changes_one_of(model, first, others, point) {
            is_noticed_without(model, first, positions, position, point)
          }
        }
      }
    }
    :late_saves => {
      prove every witness: Witness {
        if shows_need(model, operation, positions, position, witness.point) {
          passes(model, operation, others, witness.point)
        }
      }
    }
  }
}
