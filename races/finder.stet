// Looks for a race: a valid record from which two operations are each accepted, and which is
// invalid once the first has saved and then the second.
import ../schema/field { position_of, slot_count }
import ../schema/model { Model, Operation }
import ../solver/condition { Condition, equal }
import ../solver/linear { Linear, Obstacle }
import ../solver/search { solve }
import ./timeline { Timeline }

// A search starts from the baseline, which saves work if that's a valid record. Any list will do.
pub data Effort { max_steps: Size, baseline: List<Int> = [] }

// Returns some valid record, or none if the rules contradict each other.
pub fn find_valid_record(model: Model, max_steps: Size) -> List<Int>? {
  solve(model.rules.map(rule => rule.condition), slot_count(model.fields), [], max_steps)
}

// Returns values for a Timeline's unknowns that make a race, or none if there's no race. It fails
// with an Obstacle if it can't tell. A race doesn't count if the first writer changes one of the
// fields that the second compares.
pub fn find_race(
  model: Model,
  first: Operation,
  second: Operation,
  compared: [Size],
  effort: Effort,
) -> List<Int>? {
  // A rule that only one writer touches ends up as that writer left it, which was valid.
  var at_risk =
    model.rules.filter(rule => touches(first, rule.condition) and touches(second, rule.condition))
  if at_risk.is_empty() { return none }

  // Constraints go first, since breaking one makes a more telling example than passing a bound.
  at_risk.sort_by(rule => rule.name is :bounds(_))

  timeline = Timeline(model, first, second)
  premises =
    both_accepted(model, first, second, timeline) + goes_unnoticed(first, compared, timeline)

  // Each rule gets its own search, so that a hard one doesn't hide a race on an easy one.
  var obstacle: Obstacle? = none
  for rule in at_risk {
    found = find_breach(rule.condition, premises, timeline, effort) catch e {
      obstacle = e
      continue
    }

    if found is not none { return found }
  }

  if obstacle is some(reason) { fail reason }
  none
}

fn find_breach(
  rule: Condition,
  premises: [Condition],
  timeline: Timeline,
  effort: Effort,
) -> List<Int>? {
  var conditions = copy premises
  conditions.push(rule.substitute(timeline.after_both).negated())
  solve(conditions, timeline.unknown_count, effort.baseline, effort.max_steps)
}

// The conditions for the start to be valid, and for each operation to be accepted from it.
fn both_accepted(
  model: Model,
  first: Operation,
  second: Operation,
  timeline: Timeline,
) -> List<Condition> {
  var conditions = model.rules.map(rule => rule.condition.substitute(timeline.start))
  conditions.push(first.guard.substitute(timeline.first_inputs))
  conditions.push(second.guard.substitute(timeline.second_inputs))
  conditions.append(stays_valid(model, first, timeline.after_first))
  conditions.append(stays_valid(model, second, timeline.after_second))
  conditions
}

// The conditions for a valid record to be valid after an operation too.
fn stays_valid(model: Model, operation: Operation, after: [Linear]) -> List<Condition> {
  touched = model.rules.filter(rule => touches(operation, rule.condition))
  touched.map(rule => rule.condition.substitute(after))
}

// The conditions for the first writer to leave the compared fields as they were.
fn goes_unnoticed(first: Operation, compared: [Size], timeline: Timeline) -> List<Condition> {
  var conditions = List<Condition>()
  for slot, before in timeline.start {
    if first.writes.has(slot) and compared.has(position_of(slot)) {
      conditions.push(equal(timeline.after_first[slot], before))
    }
  }

  conditions
}

// Whether the operation writes a slot that the condition reads.
fn touches(operation: Operation, condition: Condition) -> Bool {
  match condition {
    :not_negative(sum) => sum.terms.any(term => operation.writes.has(term.variable))
    :all_of(parts) | :any_of(parts) => parts.any(part => touches(operation, part))
  }
}

// What's known of two operations that save in one order.
pub type Outcome = no_race | race(List<Int>) | unknown(Obstacle)

// Returns a row for each operation as the first writer, with a column for each as the second.
pub fn survey(model: Model, effort: Effort) -> List<List<Outcome>> {
  model.operations.map(first => outcomes_after(model, first, effort))
}

fn outcomes_after(model: Model, first: Operation, effort: Effort) -> List<Outcome> {
  // Most pairs share no rule, and this sees that without going through every rule for each of them.
  touched = model.rules.filter(rule => touches(first, rule.condition))

  var outcomes = List<Outcome>()
  for second in model.operations {
    shares_rule = touched.any(rule => touches(second, rule.condition))
    outcomes.push(if shares_rule { outcome(model, first, second, [], effort) } else { :no_race })
  }

  outcomes
}

pub fn outcome(
  model: Model,
  first: Operation,
  second: Operation,
  compared: [Size],
  effort: Effort,
) -> Outcome {
  found = find_race(model, first, second, compared, effort) catch obstacle {
    return :unknown(obstacle)
  }

  if found is some(point) { :race(point) } else { :no_race }
}
