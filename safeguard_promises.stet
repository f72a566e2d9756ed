// What a report promises about safeguards. The other promises cover them too, since a race, a
// harmful late save and a history all leave out the saves that they refuse.
part of unsafe_together

// Whether each operation's own list has none of the fields that it already compares.
spec fn VersionChecks.repeat_nothing(self, model: Model) -> Bool {
  every operation in model.operations {
    @by_operation.get(operation.name) is some(names) and every position, field in model.fields {
      not (operation.compares.has(position) and names.has(field.name))
    }
  }
}

spec fn Report.breaks_nothing_enforced(self, model: Model) -> Bool {
  (every pair in @pairs {
    if pair.verdict is :dangerous(found) { are_unenforced(found.broken, model) }
  })
    and every _, verdict in @late_saves {
      if verdict is :dangerous(found) { are_unenforced(found.broken, model) }
    }
}

spec fn are_unenforced(names: [RuleName], model: Model) -> Bool {
  every name in names {
    any rule in model.rules { rule.name == name and not rule.is_enforced }
  }
}

// The rest is for the proofs.

proof fn examples_keep_enforced(report: Report, model: Model) {
  require report.has_true_pairs(model)
  require are_true_late_verdicts(report.late_saves, model, report.version_checks)
  claim report.breaks_nothing_enforced(model)

  prove every pair in report.pairs {
    every first in model.operations {
      every second in model.operations {
        if pair.verdict is :dangerous(found) and is_example_of(found, model, first, second) {
          are_unenforced(found.broken, model)
        }
      }
    }
  }

  prove every operation in model.operations {
    if report.late_saves.get(operation.name) is some(:dangerous(found)) {
      are_unenforced(found.broken, model)
    }
  }
}

proof fn named_checks_are_new(named: VersionChecks, model: Model, plan: Plan) {
  require model.is_unambiguous()
    and named.are_names_for(model, plan)
    and are_all_new(model, plan.compared)
  claim named.repeat_nothing(model)
}
