// The terms in which the claims on `analyze` are written, grouped by subject. To trust those
// claims, read this file, the terms that it takes from definitions/, and the spec functions that
// end report/example.stet and report/late_example.stet. You can skip every lemma, since the prover
// checks those.
//
// A race, a harmful late save and a history all leave out the saves that a safeguard refuses.
part of unsafe_together

// ---- Pairs and their examples

spec fn Report.has_true_pairs(self, model: Model) -> Bool {
  (every pair in @pairs { pair.is_true(model) }) and every row in 0..model.operations.size {
    lists_row(@pairs, model, row, model.operations.size)
  }
}

spec fn Pair.is_true(self, model: Model) -> Bool {
  any one in model.operations {
    any other in model.operations { @is_true_of(model, one, other) }
  }
}

// Whether a pair is about these two operations, its verdict is true of them, and its fields stop
// their races in both orders.
spec fn Pair.is_true_of(self, model: Model, one: Operation, other: Operation) -> Bool {
  @one == one.name
    and @other == other.name
    and is_true_verdict(@verdict, model, one, other)
    and stops_in_order(model, one, other, @fields_to_compare)
    and stops_in_order(model, other, one, @fields_to_compare)
    and (@verdict is not :safe or @fields_to_compare.is_empty())
}

// Whether one operation is listed with itself, and with each later one up to `end`.
spec fn lists_row(pairs: [Pair], model: Model, row: Int, end: Int) -> Bool {
  0 <= row < model.operations.size and end <= model.operations.size and every column in row..end {
    any pair in pairs {
      pair.is_true_of(model, model.operations[row], model.operations[column])
    }
  }
}

spec fn is_true_verdict(verdict: Verdict, model: Model, one: Operation, other: Operation) -> Bool {
  match verdict {
    :safe => never_races(model, one, other) and never_races(model, other, one)
    :dangerous(found) =>
      is_example_of(found, model, one, other) or is_example_of(found, model, other, one)
    :unfinished(_) => true
  }
}

spec fn Pair.is_about(self, one: Str, other: Str) -> Bool {
  (@one == one and @other == other) or (@one == other and @other == one)
}

// ---- Late verdicts

// Whether there's a verdict for each operation, in order, that's true of its own version checks.
spec fn are_true_late_verdicts(
  verdicts: Map<Text, LateVerdict>,
  model: Model,
  suggested: VersionChecks,
) -> Bool {
  verdicts.keys() == model.operations.map(operation => operation.name)
    and every operation in model.operations {
      verdicts.get(operation.name) is some(verdict)
        and suggested.by_operation.get(operation.name) is some(names)
        and is_true_late_verdict(verdict, model, operation, names)
    }
}

spec fn is_true_late_verdict(
  verdict: LateVerdict,
  model: Model,
  operation: Operation,
  names: [Text],
) -> Bool {
  match verdict {
    :safe => stops_late_saves(model, operation, names)
    :dangerous(found) => is_late_example_of(found, model, operation)
      and every name in names { found.stored.get(name) == found.start.get(name) }
    :unfinished(_) => true
  }
}

// This is about every example, late or not.
spec fn Report.breaks_nothing_enforced(self, model: Model) -> Bool {
  (every pair in @pairs {
    if pair.verdict is :dangerous(found) { are_unenforced(found.broken, model) }
  })
    and every _, verdict in @late_saves {
      if verdict is :dangerous(found) { are_unenforced(found.broken, model) }
    }
}

spec fn are_unenforced(names: [RuleName], model: Model) -> Bool {
  every name in names {
    any rule in model.rules { rule.name == name and not rule.is_enforced }
  }
}

// ---- The version checks stop every race

// Whether each operation is safe from every other, by its own list of fields or by the common one.
spec fn VersionChecks.stop_every_race(self, model: Model) -> Bool {
  every second in model.operations {
    @by_operation.get(second.name) is some(names)
      and stops_races(model, second, names)
      and stops_races(model, second, @fields)
  }
}

spec fn stops_races(model: Model, second: Operation, names: [Text]) -> Bool {
  every first in model.operations { stops_in_order(model, first, second, names) }
}

// Whether the first writer changes one of the named fields in every race, so the second won't save.
spec fn stops_in_order(model: Model, first: Operation, second: Operation, names: [Text]) -> Bool {
  every point: [Int] {
    if is_race(model, first, second, point) { changes_one_of(model, first, names, point) }
  }
}

spec fn changes_one_of(model: Model, first: Operation, names: [Text], point: [Int]) -> Bool {
  start = start_of(model, point)
  after_first = saved(first, first_inputs_of(model, first, point), start)
  any slot in 0..2 * model.fields.size {
    names.has(model.fields[slot / 2].name)
      and coordinate(after_first, slot) != coordinate(start, slot)
  }
}

spec fn Report.has_nested_lists(self) -> Bool {
  every pair in @pairs { pair.draws_on(@version_checks) }
}

spec fn Pair.draws_on(self, suggested: VersionChecks) -> Bool {
  suggested.by_operation.get(@one) is some(ones)
    and suggested.by_operation.get(@other) is some(others)
    and (every name in @fields_to_compare { ones.has(name) or others.has(name) })
    and every name in ones + others { suggested.fields.has(name) }
}

spec fn Report.catches_its_examples(self) -> Bool {
  every pair in @pairs {
    if pair.verdict is :dangerous(found) { is_caught_by_all(found, pair, @version_checks) }
  }
}

spec fn is_caught_by_all(found: Example, pair: Pair, suggested: VersionChecks) -> Bool {
  is_caught(found, pair.fields_to_compare)
    and is_caught(found, suggested.fields)
    and suggested.by_operation.get(found.second.operation) is some(names)
    and is_caught(found, names)
}

// Whether the second writer would find that one of these fields isn't as it read it.
spec fn is_caught(found: Example, names: [Text]) -> Bool {
  any name in names { found.first.alone.get(name) != found.start.get(name) }
}

// ---- The late checks are enough for any number of writers

// Whether each operation is safe from every late save, by its own list of fields or by the common
// one.
spec fn VersionChecks.stop_every_late_save(self, model: Model) -> Bool {
  every operation in model.operations {
    @by_operation.get(operation.name) is some(names)
      and stops_late_saves(model, operation, names)
      and stops_late_saves(model, operation, @fields)
  }
}

// Whether the writer would find one of the named fields changed, in every harmful late save.
spec fn stops_late_saves(model: Model, operation: Operation, names: [Text]) -> Bool {
  every point: [Int] {
    not (is_harmful(model, operation, point) and passes(model, operation, names, point))
  }
}

// Whether each of the named fields is as the writer read it.
spec fn passes(model: Model, operation: Operation, names: [Text], point: [Int]) -> Bool {
  every position, field in model.fields {
    if names.has(field.name) {
      is_unchanged(position, start_of(model, point), stored_of(model, operation, point))
    }
  }
}

spec fn VersionChecks.keep_every_record_valid(self, model: Model) -> Bool {
  every saves: [Save] {
    if is_history(model, saves) and (every save in saves { @are_passed_by(model, save) }) {
      are_all_valid(model, saves)
    }
  }
}

// Each writer may choose between its own list and the common one.
spec fn VersionChecks.are_passed_by(self, model: Model, save: Save) -> Bool {
  passes(model, save.operation, @fields, save.point)
    or (@by_operation.get(save.operation.name) is some(names)
      and passes(model, save.operation, names, save.point))
}

// Whether `advised` is the same schema, but each operation compares its own list of fields too.
spec fn VersionChecks.are_added(self, model: Model, advised: Model) -> Bool {
  identical(advised, Model { ..model, operations: advised.operations })
    and advised.operations.size == model.operations.size
    and every at, operation in model.operations {
      @by_operation.get(operation.name) is some(names)
        and also_compares(model, operation, advised.operations[at], names)
    }
}

spec fn also_compares(model: Model, before: Operation, after: Operation, names: [Text]) -> Bool {
  identical(after, Operation { ..before, compares: after.compares })
    and (every position in before.compares { after.compares.has(position) })
    and every position, field in model.fields {
      if names.has(field.name) { after.compares.has(position) }
    }
}

// Whether the safeguards alone stop every harmful late save and every race.
spec fn is_harmless(model: Model) -> Bool {
  every second in model.operations {
    is_protected_from_late_saves(model, second, [])
      and every first in model.operations { never_races(model, first, second) }
  }
}

spec fn Report.has_nothing_dangerous(self) -> Bool {
  (every pair in @pairs { pair.verdict is not :dangerous(_) })
    and every _, verdict in @late_saves { verdict is not :dangerous(_) }
}

// ---- No check is needless

// Whether each operation's own list has none of the fields that it already compares.
spec fn VersionChecks.repeat_nothing(self, model: Model) -> Bool {
  every operation in model.operations {
    @by_operation.get(operation.name) is some(names) and every position, field in model.fields {
      not (operation.compares.has(position) and names.has(field.name))
    }
  }
}

// Whether each list would fall short without any one of its fields.
spec fn VersionChecks.have_no_spare(self, hazard: Hazard, model: Model) -> Bool {
  (every name in @fields {
    any operation in model.operations {
      falls_short(hazard, model, operation, all_but(@fields, name))
    }
  })
    and every operation in model.operations {
      @by_operation.get(operation.name) is some(names)
        and every name in names { falls_short(hazard, model, operation, all_but(names, name)) }
    }
}

// Whether each list would fall short if any costly field were traded for all the cheap ones, which
// are those with no mark. An operation's own list can only draw on the common one.
spec fn VersionChecks.avoid_costly(self, hazard: Hazard, model: Model) -> Bool {
  (every name in @fields {
    if is_costly(model, name) {
      any operation in model.operations {
        falls_short(hazard, model, operation, traded(model, @fields, name, all_names(model)))
      }
    }
  })
    and every operation in model.operations {
      @by_operation.get(operation.name) is some(names) and every name in names {
        if is_costly(model, name) {
          falls_short(hazard, model, operation, traded(model, names, name, @fields))
        }
      }
    }
}

// Whether a race, or a harmful late save, gets past a writer that compares the named fields.
spec fn falls_short(hazard: Hazard, model: Model, operation: Operation, names: [Text]) -> Bool {
  match hazard {
    :races => not stops_races(model, operation, names)
    :late_saves => lets_harm_through(model, operation, names)
  }
}

spec fn lets_harm_through(model: Model, operation: Operation, names: [Text]) -> Bool {
  any witness: Witness {
    is_harmful(model, operation, witness.point) and passes(model, operation, names, witness.point)
  }
}

spec fn all_but(names: [Text], dropped: Text) -> [Text] { names.filter(name => name != dropped) }

// A list without one of its names, and with each cheap field of the pool.
spec fn traded(model: Model, names: [Text], dropped: Text, pool: [Text]) -> [Text] {
  all_but(with_cheap_names(model, names, pool), dropped)
}

spec fn with_cheap_names(model: Model, names: [Text], pool: [Text]) -> [Text] {
  names + pool.filter(name => not is_costly(model, name))
}

spec fn is_costly(model: Model, name: Text) -> Bool {
  any position, field in model.fields { field.name == name and model.costly.has(position) }
}

spec fn all_names(model: Model) -> [Text] { model.fields.map(field => field.name) }
