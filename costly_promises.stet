// What a report promises about costly fields. The rest are called cheap.
part of unsafe_together

// Whether a race would get through, if any costly field were traded for all the cheap ones. An
// operation's own list can only draw on the common one.
spec fn VersionChecks.avoid_costly(self, model: Model) -> Bool {
  (every name in @fields {
    if is_costly(model, name) {
      any second in model.operations {
        not stops_all(model, second, traded(model, @fields, name, all_names(model)))
      }
    }
  })
    and every second in model.operations {
      @by_operation.get(second.name) is some(names) and every name in names {
        if is_costly(model, name) {
          not stops_all(model, second, traded(model, names, name, @fields))
        }
      }
    }
}

// The same for a harmful late save.
spec fn VersionChecks.avoid_costly_late(self, model: Model) -> Bool {
  (every name in @fields {
    if is_costly(model, name) {
      any operation in model.operations {
        lets_harm_through(model, operation, traded(model, @fields, name, all_names(model)))
      }
    }
  })
    and every operation in model.operations {
      @by_operation.get(operation.name) is some(names) and every name in names {
        if is_costly(model, name) {
          lets_harm_through(model, operation, traded(model, names, name, @fields))
        }
      }
    }
}

spec fn is_costly(model: Model, name: Text) -> Bool {
  any position, field in model.fields { field.name == name and model.costly.has(position) }
}

spec fn all_names(model: Model) -> [Text] { model.fields.map(field => field.name) }

// A list without one of its names, and with each cheap field of the pool.
spec fn traded(model: Model, names: [Text], dropped: Text, pool: [Text]) -> [Text] {
  all_but(with_cheap_names(model, names, pool), dropped)
}

spec fn with_cheap_names(model: Model, names: [Text], pool: [Text]) -> [Text] {
  names + pool.filter(name => not is_costly(model, name))
}

// The rest is for the proofs, which know fields by their positions.

proof fn costly_name_is_needed(
  model: Model,
  second: Operation,
  names: [Text],
  positions: [Size],
  pool_names: [Text],
  pool: [Size],
  position: Size,
) {
  require model.is_unambiguous()
  require only_names(names, model, positions) and only_names(pool_names, model, pool)
  claim if position < model.fields.size
      and needs_for_races(model, second, with_cheap(model, positions, pool), position) {
    not stops_all(model, second, traded(model, names, model.fields[position].name, pool_names))
  }

  name_is_needed(
    model,
    second,
    with_cheap(model, positions, pool),
    with_cheap_names(model, names, pool_names),
    position,
  )
}

proof fn named_checks_avoid_costly(named: VersionChecks, model: Model, plan: Plan) {
  require model.is_unambiguous() and named.are_names_for(model, plan)
  require if plan.is_minimal { plan.is_tight(:races, model) }
  claim if named.is_minimal { named.avoid_costly(model) }

  if not named.is_minimal { return }
  prove only_names(named.fields, model, plan.common)
  prove only_names(all_names(model), model, all_positions(model))
  prove every position, field in model.fields {
    is_costly(model, field.name) == model.costly.has(position)
  }

  prove every position in plan.common {
    every second in model.operations {
      if position < model.fields.size
          and needs_for_races(
            model,
            second,
            with_cheap(model, plan.common, all_positions(model)),
            position,
          ) {
        not stops_all(
          model,
          second,
          traded(model, named.fields, model.fields[position].name, all_names(model)),
        )
      }
    }
  } by {
    costly_name_is_needed(
      model,
      second,
      named.fields,
      plan.common,
      all_names(model),
      all_positions(model),
      position,
    )
  }

  prove every at, second in model.operations {
    every position in plan.compared[at] {
      if position < model.fields.size and model.costly.has(position) {
        not stops_all(
          model,
          second,
          traded(model, named.by_operation[second.name], model.fields[position].name, named.fields),
        )
      }
    }
  } by {
    costly_name_is_needed(
      model,
      second,
      named.by_operation[second.name],
      plan.compared[at],
      named.fields,
      plan.common,
      position,
    )
  }
}

proof fn costly_late_name_is_needed(
  model: Model,
  operation: Operation,
  names: [Text],
  positions: [Size],
  pool_names: [Text],
  pool: [Size],
  position: Size,
) {
  require model.is_unambiguous() and positions.has(position) and position < model.fields.size
  require only_names(names, model, positions) and only_names(pool_names, model, pool)
  require needs_for_late_saves(model, operation, with_cheap(model, positions, pool), position)
  claim lets_harm_through(
    model,
    operation,
    traded(model, names, model.fields[position].name, pool_names),
  )

  late_name_is_needed(
    model,
    operation,
    with_cheap(model, positions, pool),
    with_cheap_names(model, names, pool_names),
    model.fields[position].name,
  )
}

proof fn named_late_checks_avoid_costly(named: VersionChecks, model: Model, plan: Plan) {
  require model.is_unambiguous() and named.are_names_for(model, plan)
  require if plan.is_minimal { plan.is_tight(:late_saves, model) }

  claim if named.is_minimal { named.avoid_costly_late(model) }

  if not named.is_minimal { return }
  prove only_names(named.fields, model, plan.common)
  prove only_names(all_names(model), model, all_positions(model))

  prove every position in plan.common {
    every operation in model.operations {
      if position < model.fields.size
          and needs_for_late_saves(
            model,
            operation,
            with_cheap(model, plan.common, all_positions(model)),
            position,
          ) {
        lets_harm_through(
          model,
          operation,
          traded(model, named.fields, model.fields[position].name, all_names(model)),
        )
      }
    }
  } by {
    costly_late_name_is_needed(
      model,
      operation,
      named.fields,
      plan.common,
      all_names(model),
      all_positions(model),
      position,
    )
  }

  prove every at, operation in model.operations {
    every position in plan.compared[at] {
      if position < model.fields.size and model.costly.has(position) {
        lets_harm_through(
          model,
          operation,
          traded(
            model,
            named.by_operation[operation.name],
            model.fields[position].name,
            named.fields,
          ),
        )
      }
    }
  } by {
    costly_late_name_is_needed(
      model,
      operation,
      named.by_operation[operation.name],
      plan.compared[at],
      named.fields,
      plan.common,
      position,
    )
  }
}
