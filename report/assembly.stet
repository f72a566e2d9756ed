// Runs the searches, and puts what they found together as a report.
part of unsafe_together

fn examine(model: Model, max_steps: Size) -> Report {
  proved require model.is_unambiguous()
  claim if succeeds { result.is_right(model) }
  claim if fails {
    every record: [Int] { not is_valid(model, record) }
  }

  (baseline, record_obstacle) = find_baseline(model, max_steps)
  effort = Effort { max_steps, baseline }
  race_outcomes = race_finder.survey(model, effort)
  race_plan = race_checks.plan(model, race_outcomes, effort)
  late_outcomes = late_finder.survey(model, race_plan.compared, effort)
  late_plan = late_checks.plan(model, race_plan, late_outcomes, effort)
  findings = acceptance.survey(model, effort)

  version_checks = name_checks(model, race_plan)
  report = Report {
    pairs: list_pairs(model, race_outcomes, race_plan, version_checks, effort),
    version_checks,
    late_saves: late_verdicts(model, late_outcomes),
    late_checks: name_checks(model, late_plan),
    record_obstacle,
    never_accepted: findings.never_accepted,
    acceptance_obstacles: findings.obstacles,
    has_safeguards: model.has_safeguards(),
  }

  proof named_checks_are_right(:races, report.version_checks, model, race_plan)
  proof named_checks_are_right(:late_saves, report.late_checks, model, late_plan)
  proof late_verdicts_are_true(
    report.late_saves, model, report.version_checks, race_plan, late_outcomes,
  )

  // Only a clash gives a reason to keep a field.
  prove if report.is_safe() { report.version_checks.fields.is_empty() } by {
    prove race_checks.has_no_clash(race_outcomes)
  }

  // Safe verdicts leave the plan as it was, and so its names too.
  prove if report.are_late_saves_safe() { report.late_checks == report.version_checks } by {
    prove every outcome in late_outcomes { outcome is :harmless }
    prove late_plan == race_plan
  }

  report
}

// Returns a valid record, or else why none was found. The other searches can go ahead without one.
fn find_baseline(model: Model, max_steps: Size) -> (List<Int>, Obstacle?) {
  found = acceptance.find_valid_record(model, max_steps) catch obstacle { return ([], obstacle) }
  baseline = found else fail NoValidRecord {}
  (baseline, none)
}

// Lists each two operations once. Only the claims use `_named`, which is the plan by its names.
fn list_pairs(
  model: Model,
  outcomes: [List<RaceOutcome>],
  plan: Plan,
  _named: VersionChecks,
  effort: Effort,
) -> List<Pair> {
  proved require model.is_unambiguous() and are_right_race_outcomes(model, outcomes)
  proved require are_all_protected(:races, model, plan.compared)
    and _named.are_names_for(model, plan)
  claim every pair in result { pair.is_true(model) and pair.draws_on(_named) }
  claim every row in 0..model.operations.size {
    lists_row(result, model, row, model.operations.size)
  }

  claim if (every pair in result { pair.verdict is :safe }) { race_checks.has_no_clash(outcomes) }

  var pairs = List<Pair>()
  for row in 0..model.operations.size {
    for column in row..model.operations.size {
      invariant every pair in pairs { pair.is_true(model) and pair.draws_on(_named) }
      invariant every done in 0..row { lists_row(pairs, model, done, model.operations.size) }
      invariant lists_row(pairs, model, row, column)
      invariant (any pair in pairs { pair.verdict is not :safe })
        or ((every done in 0..row { is_calm_row(outcomes, done, model.operations.size) })
          and is_calm_row(outcomes, row, column))

      pairs.push(pair_at(model, row, column, outcomes, plan, effort))
    }
  }

  pairs
}

fn pair_at(
  model: Model,
  row: Size,
  column: Size,
  outcomes: [List<RaceOutcome>],
  plan: Plan,
  effort: Effort,
) -> Pair {
  proved require model.is_unambiguous()
    and are_right_race_outcomes(model, outcomes)
    and are_all_protected(:races, model, plan.compared)
  proved require row < model.operations.size and column < model.operations.size
  claim result.is_true_of(model, model.operations[row], model.operations[column])
  claim if result.verdict is :safe { is_calm(outcomes, row, column) }
  claim only_names(result.fields_to_compare, model, plan.compared[row] + plan.compared[column])

  one = model.operations[row]
  other = model.operations[column]
  forward = outcomes[row][column]
  backward = outcomes[column][row]
  guards =
    guarding(one, plan.compared[column], forward) + guarding(other, plan.compared[row], backward)
  proof race_checks.written_fields_protect(model, one, other, plan.compared[column], guards)
  proof race_checks.written_fields_protect(model, other, one, plan.compared[row], guards)
  spared = race_checks.spare_pair(plan, model, row, column, guards, effort)
  fields_to_compare = field_names(model, spared)
  proof names_stop(model, one, other, spared, fields_to_compare)
  proof names_stop(model, other, one, spared, fields_to_compare)

  Pair {
    one: one.name,
    other: other.name,
    verdict: judge(model, one, other, forward, backward),
    fields_to_compare,
  }
}

// Returns those of the second writer's fields that can catch the first.
fn guarding(first: Operation, compared: [Size], outcome: RaceOutcome) -> List<Size> {
  if outcome is :harmless { [] } else { compared.filter(position => first.writes_field(position)) }
}

// `forward` is the outcome when `one` saves first, and `backward` when `other` does.
fn judge(
  model: Model,
  one: Operation,
  other: Operation,
  forward: RaceOutcome,
  backward: RaceOutcome,
) -> Verdict {
  proved require forward.is_right(model, one, other, [])
    and backward.is_right(model, other, one, [])
  proved require model.is_unambiguous()
    and model.operations.has(one)
    and model.operations.has(other)
  claim is_true_verdict(result, model, one, other)
  claim if result is :safe { forward is :harmless and backward is :harmless }

  match (forward, backward) {
    (:harmful(point), _) => danger(model, one, other, point)
    (_, :harmful(point)) => danger(model, other, one, point)
    (:unknown(obstacle), _) | (_, :unknown(obstacle)) => :unfinished(obstacle)
    (:harmless, :harmless) => :safe
  }
}

fn danger(model: Model, first: Operation, second: Operation, point: [Int]) -> Verdict {
  :dangerous(example.describe(model, first, second, point) catch e { return :unfinished(e) })
}

fn late_verdicts(model: Model, outcomes: [LateOutcome]) -> Map<Text, LateVerdict> {
  proved require model.is_unambiguous() and outcomes.size == model.operations.size
  claim are_verdicts_for(result, model, outcomes)

  var verdicts = Map<Text, LateVerdict>()
  for at, operation in model.operations {
    invariant verdicts.keys() == model.operations[..at].map(done => done.name)
    invariant every done, earlier in model.operations[..at] {
      verdicts.get(earlier.name) is some(verdict)
        and is_verdict_for(verdict, model, earlier, outcomes[done])
    }

    verdicts[operation.name] = judge_late(model, operation, outcomes[at])
  }

  verdicts
}

fn judge_late(model: Model, operation: Operation, outcome: LateOutcome) -> LateVerdict {
  proved require model.is_unambiguous() and model.operations.has(operation)
  claim is_verdict_for(result, model, operation, outcome)

  match outcome {
    :harmless => :safe
    :harmful(point) =>
      :dangerous(late_example.describe(model, operation, point) catch e { return :unfinished(e) })
    :unknown(obstacle) => :unfinished(obstacle)
  }
}

fn name_checks(model: Model, plan: Plan) -> VersionChecks {
  proved require model.is_unambiguous()
  claim result.are_names_for(model, plan)

  var by_operation = Map<Text, List<Text>>()
  for at, operation in model.operations {
    invariant every done in 0..at {
      done < plan.compared.size
        and by_operation.get(model.operations[done].name) is some(names)
        and are_names_of(names, model, plan.compared[done])
    }

    by_operation[operation.name] = field_names(model, plan.compared[at])
  }

  fields = field_names(model, plan.compared.flat_map(positions => positions))
  VersionChecks { fields, by_operation, is_minimal: plan.is_minimal }
}

// Returns each name once, in the order of their declarations.
fn field_names(model: Model, positions: [Size]) -> List<Text> {
  claim are_names_of(result, model, positions)

  var distinct = positions.sorted()
  distinct.dedup()
  distinct.map(position => model.fields[position].name)
}
