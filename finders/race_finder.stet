// Looks for a race: a valid record from which two operations are each accepted, and which is
// invalid once the first has saved and then the second, with no safeguard refusing it.
part race_finder_lemmas

import ../definitions/races {
  after_both_of, are_accepted, is_noticed, is_protected_in_order, is_race, may_save_second,
  second_inputs_of,
}
import ../definitions/saves { first_inputs_of, saved, start_of }
import ../schema/field { position_of }
import ../schema/model { Model, Operation }
import ../solver/condition { Condition, all_hold, equal }
import ../solver/linear { Obstacle, Term, values_at }
import ./breach { find_breach }
import ./effort { Effort }
import ./overlap { affects, touches, unaffected }
import ./records { meets_rules, meets_touched_rules }
import ./reliance { harm_needs_lower_term, is_lower, relied_on, relies_on }
import ./safeguards
import ./timeline { Timeline }

// Returns values for a Timeline's unknowns that make a race, or none if there's no race. It fails
// with an Obstacle if it can't tell. A race doesn't count if the first writer changes one of the
// fields that the second compares.
pub fn find_race(
  model: Model,
  first: Operation,
  second: Operation,
  compared: [Size],
  effort: Effort,
) -> List<Int>? {
  claim if succeeds and result is none { is_protected_in_order(model, first, second, compared) }
  claim if succeeds and result is some(found) {
    is_race(model, first, second, found) and not is_noticed(model, first, compared, found)
  }

  // A search for a needless check compares nearly every field, which leaves few rules exposed.
  at_risk = model.rules.filter(rule => {
    not rule.is_enforced
      and touches(first, rule.condition)
      and touches(second, rule.condition)
      and (compared.is_empty() or is_exposed(rule.condition, first, second, compared))
  })

  prove every point: [Int] {
    if is_race(model, first, second, point) and not is_noticed(model, first, compared, point) {
      any rule in at_risk {
        not rule.condition.holds(after_both_of(model, first, second, point))
      }
    }
  } by {
    race_needs_shared_rule(model, first, second, point)
    race_needs_exposed_rule(model, first, second, compared, point)
  }

  if at_risk.is_empty() { return none }

  timeline = Timeline(model, first, second)
  premises = both_accepted(model, first, second, timeline)
    + safeguards.conditions(
      model, second, timeline.second_inputs, timeline.start, timeline.after_first,
    )
    + goes_unnoticed(first, compared, timeline)

  prove every point: [Int] {
    all_hold(premises, point)
      == (are_accepted(model, first, second, point)
        and may_save_second(model, first, second, point)
        and not is_noticed(model, first, compared, point))
  }

  find_breach(at_risk, timeline.after_both, premises, timeline.unknown_count, effort)
}

// Whether the first writer can change what the second relies on, in a field that isn't compared.
fn is_exposed(condition: Condition, first: Operation, second: Operation, compared: [Size]) -> Bool {
  claim result or not has_exposed_term(condition, first, second, compared)

  relied_on(second, condition).any(term => {
    first.writes.has(term.variable) and not compared.has(position_of(term.variable))
  })
}

// The conditions for the start to be valid, and for each operation to be accepted from it.
fn both_accepted(
  model: Model,
  first: Operation,
  second: Operation,
  timeline: Timeline,
) -> List<Condition> {
  claim if succeeds {
    every point: [Int] {
      if timeline.describes(model, first, second, point) {
        all_hold(result, point) == are_accepted(model, first, second, point)
      }
    }
  }

  var conditions = meets_rules(model.rules, timeline.start)
  conditions.push(first.guard.substitute(timeline.first_inputs))
  conditions.push(second.guard.substitute(timeline.second_inputs))
  conditions.append(meets_touched_rules(model, first, timeline.after_first))
  conditions.append(meets_touched_rules(model, second, timeline.after_second))
  prove every point: [Int] {
    if timeline.describes(model, first, second, point) {
      all_hold(conditions, point) == are_accepted(model, first, second, point)
    }
  } by {
    start = values_at(timeline.start, point)
    overlap.affected_rules_decide(model, first, values_at(timeline.first_inputs, point), start)

    // The same reasoning covers the second writer.
    overlap.affected_rules_decide(model, second, values_at(timeline.second_inputs, point), start)
  }

  conditions
}

// The conditions for the first writer to leave the compared fields as they were.
fn goes_unnoticed(first: Operation, compared: [Size], timeline: Timeline) -> List<Condition> {
  claim if succeeds {
    every point: [Int] {
      all_hold(result, point) == every slot in 0..timeline.start.size {
        if first.writes.has(slot) and compared.has(slot / 2) {
          slot < timeline.after_first.size
            and timeline.after_first[slot].at(point) == timeline.start[slot].at(point)
        }
      }
    }
  }

  var conditions = List<Condition>()
  for slot, before in timeline.start {
    invariant every point: [Int] {
      all_hold(conditions, point) == every done in 0..slot {
        if first.writes.has(done) and compared.has(done / 2) {
          done < timeline.after_first.size
            and timeline.after_first[done].at(point) == timeline.start[done].at(point)
        }
      }
    }

    if first.writes.has(slot) and compared.has(position_of(slot)) {
      conditions.push(equal(timeline.after_first[slot], before))
    }
  }

  conditions
}

// What's known of two operations that save in one order.
pub type RaceOutcome = harmless | harmful(List<Int>) | unknown(Obstacle)

pub spec fn RaceOutcome.is_right(
  self,
  model: Model,
  first: Operation,
  second: Operation,
  compared: [Size],
) -> Bool {
  match self {
    :harmless => is_protected_in_order(model, first, second, compared)
    :harmful(point) =>
      is_race(model, first, second, point) and not is_noticed(model, first, compared, point)
    :unknown(_) => true
  }
}

pub spec fn is_right_row(model: Model, first: Operation, outcomes: [RaceOutcome]) -> Bool {
  outcomes.size == model.operations.size and every column, second in model.operations {
    outcomes[column].is_right(model, first, second, [])
  }
}

pub spec fn are_right_race_outcomes(model: Model, outcomes: [List<RaceOutcome>]) -> Bool {
  outcomes.size == model.operations.size
    and every row, first in model.operations { is_right_row(model, first, outcomes[row]) }
}

// Returns a row for each operation as the first writer, with a column for each as the second.
pub fn survey(model: Model, effort: Effort) -> List<List<RaceOutcome>> {
  claim are_right_race_outcomes(model, result)

  model.operations.map(first => outcomes_after(model, first, effort))
}

fn outcomes_after(model: Model, first: Operation, effort: Effort) -> List<RaceOutcome> {
  claim is_right_row(model, first, result)

  // Most pairs share no rule, and this sees that without going through every rule for each of them.
  touched = model.rules.filter(rule => touches(first, rule.condition))

  var outcomes = List<RaceOutcome>()
  for column, second in model.operations {
    invariant outcomes.size == column
    invariant every done, known in outcomes {
      known.is_right(model, first, model.operations[done], [])
    }

    shares_rule = touched.any(rule => touches(second, rule.condition))
    prove if not shares_rule {
      every point: [Int] { not is_race(model, first, second, point) }
    } by {
      prove every point: [Int] { not is_race(model, first, second, point) } by {
        race_needs_shared_rule(model, first, second, point)
      }
    }

    outcomes.push(if shares_rule { outcome(model, first, second, [], effort) } else { :harmless })
  }

  outcomes
}

pub fn outcome(
  model: Model,
  first: Operation,
  second: Operation,
  compared: [Size],
  effort: Effort,
) -> RaceOutcome {
  claim result.is_right(model, first, second, compared)

  found = find_race(model, first, second, compared, effort) catch obstacle {
    return :unknown(obstacle)
  }

  if found is some(point) { :harmful(point) } else { :harmless }
}
