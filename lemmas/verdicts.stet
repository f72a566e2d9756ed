// Why the verdicts are true, and what follows for their examples.
part of unsafe_together

spec fn is_calm(outcomes: [List<RaceOutcome>], row: Int, column: Int) -> Bool {
  outcomes.get(row)?.get(column) is some(:harmless)
    and outcomes.get(column)?.get(row) is some(:harmless)
}

spec fn is_calm_row(outcomes: [List<RaceOutcome>], row: Int, end: Int) -> Bool {
  every column in row..end { is_calm(outcomes, row, column) }
}

spec fn are_verdicts_for(
  verdicts: Map<Text, LateVerdict>,
  model: Model,
  outcomes: [LateOutcome],
) -> Bool {
  outcomes.size == model.operations.size
    and verdicts.keys() == model.operations.map(operation => operation.name)
    and every at, operation in model.operations {
      verdicts.get(operation.name) is some(verdict)
        and is_verdict_for(verdict, model, operation, outcomes[at])
    }
}

spec fn is_verdict_for(
  verdict: LateVerdict,
  model: Model,
  operation: Operation,
  outcome: LateOutcome,
) -> Bool {
  match verdict {
    :safe => outcome is :harmless
    :dangerous(found) =>
      outcome is :harmful(point) and late_example.shows(found, model, operation, point)
    :unfinished(_) => outcome is not :harmless
  }
}

proof fn late_verdicts_are_true(
  verdicts: Map<Text, LateVerdict>,
  model: Model,
  named: VersionChecks,
  plan: Plan,
  outcomes: [LateOutcome],
) {
  require model.is_unambiguous() and named.are_names_for(model, plan)
  require are_right_late_outcomes(model, plan.compared, outcomes)
    and are_verdicts_for(verdicts, model, outcomes)
  claim are_true_late_verdicts(verdicts, model, named)

  prove every at, operation in model.operations {
    is_true_late_verdict(
      verdicts[operation.name],
      model,
      operation,
      named.by_operation[operation.name],
    )
  } by {
    late_verdict_is_true(
      verdicts[operation.name],
      model,
      operation,
      outcomes[at],
      plan.compared[at],
      named.by_operation[operation.name],
    )
  }
}

proof fn late_verdict_is_true(
  verdict: LateVerdict,
  model: Model,
  operation: Operation,
  outcome: LateOutcome,
  positions: [Size],
  names: [Text],
) {
  require model.is_unambiguous() and are_names_of(names, model, positions)
  require outcome.is_right(model, operation, positions)
    and is_verdict_for(verdict, model, operation, outcome)
  claim is_true_late_verdict(verdict, model, operation, names)
}

proof fn examples_are_caught(report: Report, model: Model) {
  require report.has_true_pairs(model) and report.version_checks.stop_every_race(model)
  claim report.catches_its_examples()

  prove every pair in report.pairs {
    every first in model.operations {
      every second in model.operations {
        if pair.verdict is :dangerous(found)
            and is_example_of(found, model, first, second)
            and stops_in_order(model, first, second, pair.fields_to_compare) {
          is_caught_by_all(found, pair, report.version_checks)
        }
      }
    }
  } by {
    if pair.verdict is :dangerous(found) {
      // The same reasoning covers the other two lists.
      stopped_example_is_caught(found, model, first, second, pair.fields_to_compare)
    }
  }
}

proof fn stopped_example_is_caught(
  found: Example,
  model: Model,
  first: Operation,
  second: Operation,
  names: [Text],
) {
  claim if is_example_of(found, model, first, second)
      and stops_in_order(model, first, second, names) {
    is_caught(found, names)
  }
}

proof fn examples_keep_enforced(report: Report, model: Model) {
  require report.has_true_pairs(model)
  require are_true_late_verdicts(report.late_saves, model, report.version_checks)
  claim report.breaks_nothing_enforced(model)

  prove every pair in report.pairs {
    every first in model.operations {
      every second in model.operations {
        if pair.verdict is :dangerous(found) and is_example_of(found, model, first, second) {
          are_unenforced(found.broken, model)
        }
      }
    }
  }

  prove every operation in model.operations {
    if report.late_saves.get(operation.name) is some(:dangerous(found)) {
      are_unenforced(found.broken, model)
    }
  }
}

proof fn harmless_is_not_dangerous(report: Report, model: Model) {
  require report.has_true_pairs(model)
  require are_true_late_verdicts(report.late_saves, model, report.version_checks)
  claim if is_harmless(model) { report.has_nothing_dangerous() }
}
