// What a report promises about late saves, in the terms of races/late_definitions.stet and
// report/late_example.stet.
part of unsafe_together

// Whether there's a verdict for each operation, in order, that's true of its own version checks.
spec fn are_true_late_verdicts(
  verdicts: Map<Text, LateVerdict>,
  model: Model,
  suggested: VersionChecks,
) -> Bool {
  verdicts.keys() == model.operations.map(operation => operation.name)
    and every operation in model.operations {
      verdicts.get(operation.name) is some(verdict)
        and suggested.by_operation.get(operation.name) is some(names)
        and is_true_late_verdict(verdict, model, operation, names)
    }
}

spec fn is_true_late_verdict(
  verdict: LateVerdict,
  model: Model,
  operation: Operation,
  names: [Text],
) -> Bool {
  match verdict {
    :safe => stops_late_saves(model, operation, names)
    :dangerous(found) => is_late_example_of(found, model, operation)
      and every name in names { found.stored.get(name) == found.start.get(name) }
    :unfinished(_) => true
  }
}

// Whether each operation is safe from every late save, by its own list of fields or by the common
// one.
spec fn VersionChecks.stop_every_late_save(self, model: Model) -> Bool {
  every operation in model.operations {
    @by_operation.get(operation.name) is some(names)
      and stops_late_saves(model, operation, names)
      and stops_late_saves(model, operation, @fields)
  }
}

spec fn VersionChecks.keep_every_record_valid(self, model: Model) -> Bool {
  every saves: [Save] {
    if is_history(model, saves) and (every save in saves { @are_passed_by(model, save) }) {
      are_all_valid(model, saves)
    }
  }
}

// Each writer may choose between its own list and the common one.
spec fn VersionChecks.are_passed_by(self, model: Model, save: Save) -> Bool {
  passes(model, save.operation, @fields, save.point)
    or (@by_operation.get(save.operation.name) is some(names)
      and passes(model, save.operation, names, save.point))
}

// Whether the writer would find one of the named fields changed, in every harmful late save.
spec fn stops_late_saves(model: Model, operation: Operation, names: [Text]) -> Bool {
  every point: [Int] {
    not (is_harmful(model, operation, point) and passes(model, operation, names, point))
  }
}

// Whether each of the named fields is as the writer read it.
spec fn passes(model: Model, operation: Operation, names: [Text], point: [Int]) -> Bool {
  every position, field in model.fields {
    if names.has(field.name) {
      is_unchanged(position, start_of(model, point), stored_of(model, operation, point))
    }
  }
}

// Whether leaving any one field out of any list would let a harmful late save through.
spec fn VersionChecks.have_no_late_spare(self, model: Model) -> Bool {
  (every name in @fields {
    any operation in model.operations {
      lets_harm_through(model, operation, all_but(@fields, name))
    }
  })
    and every operation in model.operations {
      @by_operation.get(operation.name) is some(names)
        and every name in names { lets_harm_through(model, operation, all_but(names, name)) }
    }
}

spec fn lets_harm_through(model: Model, operation: Operation, names: [Text]) -> Bool {
  any witness: Witness {
    is_harmful(model, operation, witness.point) and passes(model, operation, names, witness.point)
  }
}

// The rest is for the proofs, which know fields by their positions.

spec fn are_verdicts_for(
  verdicts: Map<Text, LateVerdict>,
  model: Model,
  outcomes: [LateOutcome],
) -> Bool {
  outcomes.size == model.operations.size
    and verdicts.keys() == model.operations.map(operation => operation.name)
    and every at, operation in model.operations {
      verdicts.get(operation.name) is some(verdict)
        and is_verdict_for(verdict, model, operation, outcomes[at])
    }
}

spec fn is_verdict_for(
  verdict: LateVerdict,
  model: Model,
  operation: Operation,
  outcome: LateOutcome,
) -> Bool {
  match verdict {
    :safe => outcome is :harmless
    :dangerous(found) =>
      outcome is :harmful(point) and late_example.shows(found, model, operation, point)
    :unfinished(_) => outcome is not :harmless
  }
}

proof fn late_verdicts_are_true(
  verdicts: Map<Text, LateVerdict>,
  model: Model,
  named: VersionChecks,
  plan: Plan,
  outcomes: [LateOutcome],
) {
  require model.is_unambiguous() and named.are_names_for(model, plan)
  require are_right_late_outcomes(model, plan.compared, outcomes)
    and are_verdicts_for(verdicts, model, outcomes)
  claim are_true_late_verdicts(verdicts, model, named)

  prove every at, operation in model.operations {
    is_true_late_verdict(
      verdicts[operation.name],
      model,
      operation,
      named.by_operation[operation.name],
    )
  } by {
    late_verdict_is_true(
      verdicts[operation.name],
      model,
      operation,
      outcomes[at],
      plan.compared[at],
      named.by_operation[operation.name],
    )
  }
}

proof fn late_verdict_is_true(
  verdict: LateVerdict,
  model: Model,
  operation: Operation,
  outcome: LateOutcome,
  positions: [Size],
  names: [Text],
) {
  require model.is_unambiguous() and are_names_of(names, model, positions)
  require outcome.is_right(model, operation, positions)
    and is_verdict_for(verdict, model, operation, outcome)
  claim is_true_late_verdict(verdict, model, operation, names)
}

proof fn named_checks_stop_late_saves(named: VersionChecks, model: Model, plan: Plan) {
  require are_all_protected(:late_saves, model, plan.compared) and named.are_names_for(model, plan)
  claim named.stop_every_late_save(model)
}

proof fn checked_saves_stay_valid(suggested: VersionChecks, model: Model) {
  require suggested.stop_every_late_save(model)
  claim suggested.keep_every_record_valid(model)

  prove every saves: [Save] {
    if is_history(model, saves) and (every save in saves { suggested.are_passed_by(model, save) }) {
      are_all_valid(model, saves)
    }
  } by {
    history.harmless_saves_stay_valid(model, saves)
  }
}

proof fn unchecked_saves_stay_valid(report: Report, model: Model) {
  require report.late_checks.keep_every_record_valid(model) and report.late_checks.fields.is_empty()
  claim every saves: [Save] {
    if is_history(model, saves) { are_all_valid(model, saves) }
  }
}

proof fn named_late_checks_are_needed(named: VersionChecks, model: Model, plan: Plan) {
  require model.is_unambiguous() and named.are_names_for(model, plan)
  require if plan.is_minimal { plan.is_tight(:late_saves, model) }
  claim if named.is_minimal { named.have_no_late_spare(model) }

  if not named.is_minimal { return }
  prove every at, operation in model.operations {
    every name in named.by_operation[operation.name] {
      lets_harm_through(model, operation, all_but(named.by_operation[operation.name], name))
    }
  } by {
    late_name_is_needed(
      model,
      operation,
      plan.compared[at],
      named.by_operation[operation.name],
      name,
    )
  }

  prove only_names(named.fields, model, plan.common)
  prove every name in named.fields {
    every operation in model.operations {
      if is_needed_by_name(model, operation, plan.common, name) {
        lets_harm_through(model, operation, all_but(named.fields, name))
      }
    }
  }
}

spec fn is_needed_by_name(
  model: Model,
  operation: Operation,
  positions: [Size],
  name: Text,
) -> Bool {
  any position in positions {
    position < model.fields.size
      and model.fields[position].name == name
      and needs_for_late_saves(model, operation, positions, position)
  }
}

proof fn late_name_is_needed(
  model: Model,
  operation: Operation,
  positions: [Size],
  names: [Text],
  name: Text,
) {
  require model.is_unambiguous() and only_names(names, model, positions)
  require is_needed_by_name(model, operation, positions, name)
  claim lets_harm_through(model, operation, all_but(names, name))

  prove every position in positions {
    every witness: Witness {
      if position < model.fields.size
          and model.fields[position].name == name
          and shows_need(model, operation, positions, position, witness.point) {
        passes(model, operation, all_but(names, name), witness.point)
      }
    }
  }
}
