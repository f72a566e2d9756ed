// What a report promises. The claims on `analyze` are written in these terms, and in those of
// races/definitions.stet and report/example.stet.
part of unsafe_together

spec fn Report.has_true_pairs(self, model: Model) -> Bool {
  (every pair in @pairs { pair.is_true(model) }) and every row in 0..model.operations.size {
    lists_row(@pairs, model, row, model.operations.size)
  }
}

// Whether a pair is about these two operations, its verdict is true of them, and its fields stop
// their races in both orders.
spec fn Pair.is_true_of(self, model: Model, one: Operation, other: Operation) -> Bool {
  @one == one.name
    and @other == other.name
    and is_true_verdict(@verdict, model, one, other)
    and stops(model, one, other, @fields_to_compare)
    and stops(model, other, one, @fields_to_compare)
    and (@verdict is not :safe or @fields_to_compare.is_empty())
}

spec fn Pair.is_true(self, model: Model) -> Bool {
  any one in model.operations {
    any other in model.operations { @is_true_of(model, one, other) }
  }
}

// Whether one operation is listed with itself, and with each later one up to `end`.
spec fn lists_row(pairs: [Pair], model: Model, row: Int, end: Int) -> Bool {
  0 <= row < model.operations.size and end <= model.operations.size and every column in row..end {
    any pair in pairs {
      pair.is_true_of(model, model.operations[row], model.operations[column])
    }
  }
}

spec fn is_true_verdict(verdict: Verdict, model: Model, one: Operation, other: Operation) -> Bool {
  match verdict {
    :safe => never_races(model, one, other) and never_races(model, other, one)
    :dangerous(found) =>
      is_example_of(found, model, one, other) or is_example_of(found, model, other, one)
    :unfinished(_) => true
  }
}

spec fn Pair.is_about(self, one: Str, other: Str) -> Bool {
  (@one == one and @other == other) or (@one == other and @other == one)
}

// Whether each operation is safe from every other, by its own list of fields or by the common one.
spec fn VersionChecks.stop_every_race(self, model: Model) -> Bool {
  every second in model.operations {
    @by_operation.get(second.name) is some(names)
      and stops_all(model, second, names)
      and stops_all(model, second, @fields)
  }
}

spec fn stops_all(model: Model, second: Operation, names: [Text]) -> Bool {
  every first in model.operations { stops(model, first, second, names) }
}

// Whether the first writer changes one of the named fields in every race, so the second won't save.
spec fn stops(model: Model, first: Operation, second: Operation, names: [Text]) -> Bool {
  every point: [Int] {
    if is_race(model, first, second, point) { changes_one_of(model, first, names, point) }
  }
}

spec fn changes_one_of(model: Model, first: Operation, names: [Text], point: [Int]) -> Bool {
  start = start_of(model, point)
  after_first = saved(first, first_inputs_of(model, first, point), start)
  any slot in 0..2 * model.fields.size {
    names.has(model.fields[slot / 2].name)
      and coordinate(after_first, slot) != coordinate(start, slot)
  }
}

// Whether leaving any one field out of any list would let a race through.
spec fn VersionChecks.have_no_spare(self, model: Model) -> Bool {
  are_all_needed_by_some(model, @fields) and every second in model.operations {
    @by_operation.get(second.name) is some(names) and are_all_needed(model, second, names)
  }
}

spec fn are_all_needed(model: Model, second: Operation, names: [Text]) -> Bool {
  every name in names { not stops_all(model, second, all_but(names, name)) }
}

spec fn are_all_needed_by_some(model: Model, names: [Text]) -> Bool {
  every name in names {
    any second in model.operations { not stops_all(model, second, all_but(names, name)) }
  }
}

spec fn all_but(names: [Text], dropped: Text) -> [Text] { names.filter(name => name != dropped) }

spec fn Report.has_nested_lists(self) -> Bool {
  every pair in @pairs { pair.draws_on(@version_checks) }
}

spec fn Pair.draws_on(self, suggested: VersionChecks) -> Bool {
  suggested.by_operation.get(@one) is some(ones)
    and suggested.by_operation.get(@other) is some(others)
    and (every name in @fields_to_compare { ones.has(name) or others.has(name) })
    and every name in ones + others { suggested.fields.has(name) }
}

spec fn Report.catches_its_examples(self) -> Bool {
  every pair in @pairs {
    if pair.verdict is :dangerous(found) { is_caught_by_all(found, pair, @version_checks) }
  }
}

spec fn is_caught_by_all(found: Example, pair: Pair, suggested: VersionChecks) -> Bool {
  is_caught(found, pair.fields_to_compare)
    and is_caught(found, suggested.fields)
    and suggested.by_operation.get(found.second.operation) is some(names)
    and is_caught(found, names)
}

// Whether the second writer would find that one of these fields isn't as it read it.
spec fn is_caught(found: Example, names: [Text]) -> Bool {
  any name in names { found.first.alone.get(name) != found.start.get(name) }
}

// The rest is for the proofs, which know fields by their positions.

spec fn is_calm(outcomes: [List<RaceOutcome>], row: Int, column: Int) -> Bool {
  outcomes.get(row)?.get(column) is some(:harmless)
    and outcomes.get(column)?.get(row) is some(:harmless)
}

spec fn is_calm_row(outcomes: [List<RaceOutcome>], row: Int, end: Int) -> Bool {
  every column in row..end { is_calm(outcomes, row, column) }
}

proof fn calm_rows_have_no_clash(model: Model, outcomes: [List<RaceOutcome>]) {
  require are_right_race_outcomes(model, outcomes)
  require every row in 0..model.operations.size {
    is_calm_row(outcomes, row, model.operations.size)
  }

  claim race_checks.has_no_clash(outcomes)
}

spec fn VersionChecks.are_names_for(self, model: Model, plan: Plan) -> Bool {
  @is_minimal == plan.is_minimal
    and only_names(@fields, model, plan.compared.flat_map(positions => positions))
    and every at, operation in model.operations {
      at < plan.compared.size
        and @by_operation.get(operation.name) is some(names)
        and are_names_of(names, model, plan.compared[at])
        and includes_names(@fields, model, plan.compared[at])
    }
}

spec fn are_names_of(names: [Text], model: Model, positions: [Size]) -> Bool {
  includes_names(names, model, positions) and only_names(names, model, positions)
}

spec fn only_names(names: [Text], model: Model, positions: [Size]) -> Bool {
  every name in names {
    any position in positions {
      position < model.fields.size and model.fields[position].name == name
    }
  }
}

spec fn includes_names(names: [Text], model: Model, positions: [Size]) -> Bool {
  every position in positions {
    position < model.fields.size and names.has(model.fields[position].name)
  }
}

proof fn names_stop(
  model: Model,
  first: Operation,
  second: Operation,
  positions: [Size],
  names: [Text],
) {
  require includes_names(names, model, positions)
  claim if is_protected_in_order(model, first, second, positions) {
    stops(model, first, second, names)
  }
}

proof fn named_checks_stop_races(named: VersionChecks, model: Model, plan: Plan) {
  require model.is_unambiguous()
    and are_all_protected(:races, model, plan.compared)
    and named.are_names_for(model, plan)
  require if plan.is_minimal { plan.is_tight(:races, model) }
  claim named.stop_every_race(model)
  claim if named.is_minimal { named.have_no_spare(model) }

  VersionChecks { fields, by_operation, is_minimal } = named
  prove every at, second in model.operations {
    by_operation.get(second.name) is some(names)
      and stops_all(model, second, names)
      and stops_all(model, second, fields)
  } by {
    prove every first in model.operations {
      stops(model, first, second, by_operation[second.name]) and stops(model, first, second, fields)
    } by {
      // The same reasoning covers the common list.
      names_stop(model, first, second, plan.compared[at], by_operation[second.name])
    }
  }

  if not is_minimal { return }
  prove every at, second in model.operations {
    are_all_needed(model, second, by_operation[second.name])
  } by {
    own_names_are_needed(model, second, plan.compared[at], by_operation[second.name])
  }

  common_names_are_needed(model, plan.common, fields)
}

proof fn examples_are_caught(report: Report, model: Model) {
  require report.has_true_pairs(model) and report.version_checks.stop_every_race(model)
  claim report.catches_its_examples()

  prove every pair in report.pairs {
    every first in model.operations {
      every second in model.operations {
        if pair.verdict is :dangerous(found)
            and is_example_of(found, model, first, second)
            and stops(model, first, second, pair.fields_to_compare) {
          is_caught_by_all(found, pair, report.version_checks)
        }
      }
    }
  } by {
    if pair.verdict is :dangerous(found) {
      // The same reasoning covers the other two lists.
      stopped_example_is_caught(found, model, first, second, pair.fields_to_compare)
    }
  }
}

proof fn stopped_example_is_caught(
  found: Example,
  model: Model,
  first: Operation,
  second: Operation,
  names: [Text],
) {
  claim if is_example_of(found, model, first, second) and stops(model, first, second, names) {
    is_caught(found, names)
  }
}

proof fn name_is_needed(
  model: Model,
  second: Operation,
  positions: [Size],
  names: [Text],
  position: Size,
) {
  require model.is_unambiguous() and only_names(names, model, positions)
  claim if position < model.fields.size and needs_for_races(model, second, positions, position) {
    not stops_all(model, second, all_but(names, model.fields[position].name))
  }
}

proof fn own_names_are_needed(model: Model, second: Operation, positions: [Size], names: [Text]) {
  require model.is_unambiguous() and only_names(names, model, positions)
  require every position in positions { needs_for_races(model, second, positions, position) }
  claim are_all_needed(model, second, names)

  prove every position in positions {
    position >= model.fields.size
      or not stops_all(model, second, all_but(names, model.fields[position].name))
  } by {
    name_is_needed(model, second, positions, names, position)
  }
}

proof fn common_names_are_needed(model: Model, positions: [Size], names: [Text]) {
  require model.is_unambiguous() and only_names(names, model, positions)
  require every position in positions {
    any second in model.operations { needs_for_races(model, second, positions, position) }
  }

  claim are_all_needed_by_some(model, names)

  prove every position in positions {
    every second in model.operations {
      if position < model.fields.size and needs_for_races(model, second, positions, position) {
        not stops_all(model, second, all_but(names, model.fields[position].name))
      }
    }
  } by {
    name_is_needed(model, second, positions, names, position)
  }
}
