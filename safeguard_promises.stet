// What a report promises about safeguards. The other promises cover them too, since a race, a
// harmful late save and a history all leave out the saves that they refuse.
part of unsafe_together

// Whether each operation's own list has none of the fields that it already compares.
spec fn VersionChecks.repeat_nothing(self, model: Model) -> Bool {
  every operation in model.operations {
    @by_operation.get(operation.name) is some(names) and every position, field in model.fields {
      not (operation.compares.has(position) and names.has(field.name))
    }
  }
}

spec fn Report.breaks_nothing_enforced(self, model: Model) -> Bool {
  (every pair in @pairs {
    if pair.verdict is :dangerous(found) { are_unenforced(found.broken, model) }
  })
    and every _, verdict in @late_saves {
      if verdict is :dangerous(found) { are_unenforced(found.broken, model) }
    }
}

spec fn are_unenforced(names: [RuleName], model: Model) -> Bool {
  every name in names {
    any rule in model.rules { rule.name == name and not rule.is_enforced }
  }
}

// Whether `advised` is the same schema, but each operation compares its own list of fields too.
spec fn VersionChecks.are_added(self, model: Model, advised: Model) -> Bool {
  identical(advised, Model { ..model, operations: advised.operations })
    and advised.operations.size == model.operations.size
    and every at, operation in model.operations {
      @by_operation.get(operation.name) is some(names)
        and also_compares(model, operation, advised.operations[at], names)
    }
}

spec fn also_compares(model: Model, before: Operation, after: Operation, names: [Text]) -> Bool {
  identical(after, Operation { ..before, compares: after.compares })
    and (every position in before.compares { after.compares.has(position) })
    and every position, field in model.fields {
      if names.has(field.name) { after.compares.has(position) }
    }
}

// Whether the safeguards alone stop every harmful late save and every race.
spec fn is_harmless(model: Model) -> Bool {
  every second in model.operations {
    is_protected_from_late_saves(model, second, [])
      and every first in model.operations { never_races(model, first, second) }
  }
}

spec fn Report.has_nothing_dangerous(self) -> Bool {
  (every pair in @pairs { pair.verdict is not :dangerous(_) })
    and every _, verdict in @late_saves { verdict is not :dangerous(_) }
}

// The rest is for the proofs.

proof fn advice_ends_it(suggested: VersionChecks, model: Model) {
  require model.has_bounds() and suggested.stop_every_late_save(model)
  claim every advised: Model {
    if is_of_real_size(model) and suggested.are_added(model, advised) { is_harmless(advised) }
  }

  prove every advised: Model {
    if is_of_real_size(model) and suggested.are_added(model, advised) { is_harmless(advised) }
  } by {
    advised_is_harmless(suggested, model, advised)
  }
}

proof fn advised_is_harmless(suggested: VersionChecks, model: Model, advised: Model) {
  require model.has_bounds() and is_of_real_size(model)
  require suggested.stop_every_late_save(model) and suggested.are_added(model, advised)
  claim is_harmless(advised)

  prove every at, operation in advised.operations {
    is_protected_from_late_saves(advised, operation, [])
  } by {
    before = model.operations[at]
    advised_is_protected(model, advised, before, operation, suggested.by_operation[before.name])
  }

  prove every second in advised.operations {
    every first in advised.operations { never_races(advised, first, second) }
  } by {
    protected_never_races(advised, first, second)
  }
}

proof fn advised_is_protected(
  model: Model,
  advised: Model,
  before: Operation,
  after: Operation,
  names: [Text],
) {
  require identical(advised, Model { ..model, operations: advised.operations })
  require advised.operations.size == model.operations.size
    and every at, operation in advised.operations {
      identical(operation.writes, model.operations[at].writes)
    }

  require also_compares(model, before, after, names) and stops_late_saves(model, before, names)
  claim is_protected_from_late_saves(advised, after, [])

  prove every point: [Int] {
    if is_harmful(advised, after, point) {
      is_harmful(model, before, point) and passes(model, before, names, point)
    }
  } by {
    start = start_of(model, point)
    stored = stored_of(model, before, point)
    inputs = first_inputs_of(model, before, point)
    prove start_of(advised, point) == start and stored_of(advised, after, point) == stored
    prove first_inputs_of(advised, after, point) == inputs
    prove saved(after, inputs, stored) == saved(before, inputs, stored)
    prove could_become(model, start, stored)
  }
}

proof fn harmless_is_not_dangerous(report: Report, model: Model) {
  require report.has_true_pairs(model)
  require are_true_late_verdicts(report.late_saves, model, report.version_checks)
  claim if is_harmless(model) { report.has_nothing_dangerous() }
}

proof fn examples_keep_enforced(report: Report, model: Model) {
  require report.has_true_pairs(model)
  require are_true_late_verdicts(report.late_saves, model, report.version_checks)
  claim report.breaks_nothing_enforced(model)

  prove every pair in report.pairs {
    every first in model.operations {
      every second in model.operations {
        if pair.verdict is :dangerous(found) and is_example_of(found, model, first, second) {
          are_unenforced(found.broken, model)
        }
      }
    }
  }

  prove every operation in model.operations {
    if report.late_saves.get(operation.name) is some(:dangerous(found)) {
      are_unenforced(found.broken, model)
    }
  }
}

proof fn named_checks_are_new(named: VersionChecks, model: Model, plan: Plan) {
  require model.is_unambiguous()
    and named.are_names_for(model, plan)
    and are_all_new(model, plan.compared)
  claim named.repeat_nothing(model)
}
