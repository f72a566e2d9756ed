// Why writers that follow the advice keep the record valid.
part of unsafe_together

proof fn checked_saves_stay_valid(suggested: VersionChecks, model: Model) {
  require suggested.stop_every_late_save(model)
  claim suggested.keep_every_record_valid(model)

  prove every saves: [Save] {
    if is_history(model, saves) and (every save in saves { suggested.are_passed_by(model, save) }) {
      are_all_valid(model, saves)
    }
  } by {
    history.harmless_saves_stay_valid(model, saves)
  }
}

proof fn unchecked_saves_stay_valid(report: Report, model: Model) {
  require report.late_checks.keep_every_record_valid(model) and report.late_checks.fields.is_empty()
  claim every saves: [Save] {
    if is_history(model, saves) { are_all_valid(model, saves) }
  }
}

proof fn advice_ends_it(suggested: VersionChecks, model: Model) {
  require model.has_bounds() and suggested.stop_every_late_save(model)
  claim every advised: Model {
    if is_of_real_size(model) and suggested.are_added(model, advised) { is_harmless(advised) }
  }

  prove every advised: Model {
    if is_of_real_size(model) and suggested.are_added(model, advised) { is_harmless(advised) }
  } by {
    advised_is_harmless(suggested, model, advised)
  }
}

proof fn advised_is_harmless(suggested: VersionChecks, model: Model, advised: Model) {
  require model.has_bounds() and is_of_real_size(model)
  require suggested.stop_every_late_save(model) and suggested.are_added(model, advised)
  claim is_harmless(advised)

  prove every at, operation in advised.operations {
    is_protected_from_late_saves(advised, operation, [])
  } by {
    before = model.operations[at]
    advised_is_protected(model, advised, before, operation, suggested.by_operation[before.name])
  }

  prove every second in advised.operations {
    every first in advised.operations { never_races(advised, first, second) }
  } by {
    protected_never_races(advised, first, second)
  }
}

proof fn advised_is_protected(
  model: Model,
  advised: Model,
  before: Operation,
  after: Operation,
  names: [Text],
) {
  require identical(advised, Model { ..model, operations: advised.operations })
  require advised.operations.size == model.operations.size
    and every at, operation in advised.operations {
      identical(operation.writes, model.operations[at].writes)
    }

  require also_compares(model, before, after, names) and stops_late_saves(model, before, names)
  claim is_protected_from_late_saves(advised, after, [])

  prove every point: [Int] {
    if is_harmful(advised, after, point) {
      is_harmful(model, before, point) and passes(model, before, names, point)
    }
  } by {
    start = start_of(model, point)
    stored = stored_of(model, before, point)
    prove start_of(advised, point) == start and stored_of(advised, after, point) == stored
    prove could_become(model, start, stored)
  }
}
