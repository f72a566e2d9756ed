// What `examine` shows of a report, and why the other claims on `analyze` follow from that.
part of unsafe_together

spec fn Report.is_right(self, model: Model) -> Bool {
  @has_true_pairs(model)
    and @has_nested_lists()
    and @version_checks.are_right(:races, model)
    and are_true_late_verdicts(@late_saves, model, @version_checks)
    and @late_checks.are_right(:late_saves, model)
    and @never_accepted == dead_names(@acceptance_obstacles, model, model.operations)
    and (@record_obstacle is not none or any record: [Int] { is_valid(model, record) })
    and (not @is_safe() or @version_checks.fields.is_empty())
    and (not @are_late_saves_safe() or @late_checks == @version_checks)
}

spec fn VersionChecks.are_right(self, hazard: Hazard, model: Model) -> Bool {
  (if hazard is :races { @stop_every_race(model) } else { @stop_every_late_save(model) })
    and @repeat_nothing(model)
    and if @is_minimal {
      @have_no_spare(hazard, model) and @avoid_costly(hazard, model)
    }
}

proof fn named_checks_are_right(hazard: Hazard, named: VersionChecks, model: Model, plan: Plan) {
  require model.is_unambiguous() and named.are_names_for(model, plan)
  require are_all_protected(hazard, model, plan.compared) and are_all_new(model, plan.compared)
  require if plan.is_minimal { plan.is_tight(hazard, model) }
  claim named.are_right(hazard, model)

  match hazard {
    :races => named_checks_stop_races(named, model, plan)
    :late_saves => named_checks_stop_late_saves(named, model, plan)
  }

  named_checks_have_no_spare(hazard, named, model, plan)
  named_checks_avoid_costly(hazard, named, model, plan)
}

proof fn promises_follow(report: Report, model: Model) {
  require model.has_bounds() and report.is_right(model)
  claim report.catches_its_examples() and report.breaks_nothing_enforced(model)
  claim report.late_checks.keep_every_record_valid(model)
  claim if is_harmless(model) { report.has_nothing_dangerous() }
  claim every advised: Model {
    if is_of_real_size(model) and report.late_checks.are_added(model, advised) {
      is_harmless(advised)
    }
  }

  claim if report.is_safe() {
    every saves: [Save] {
      if is_history(model, saves) { are_all_valid(model, saves) }
    }
  }

  examples_are_caught(report, model)
  examples_keep_enforced(report, model)
  advice_ends_it(report.late_checks, model)
  harmless_is_not_dangerous(report, model)
  checked_saves_stay_valid(report.late_checks, model)

  // A safe report's late checks are empty, so every history passes them.
  if report.is_safe() { unchecked_saves_stay_valid(report, model) }
}
