// Looks for a late save that breaks the record: a writer is accepted at one valid record, and then
// saves on top of another.
//
// The unknowns are those of the writer's Turn, and then the slots of the record that's stored.
part late_finder_lemmas

import ../definitions/late_saves {
  after_save_of, could_become, gets_past, is_harmful, is_protected_from_late_saves, stored_of,
}
import ../definitions/saves {
  first_inputs_of, is_accepted, is_unchanged, is_valid, may_save, saved, start_of,
}
import ../schema/field { position_of, presence_slot, slot_count, value_slot }
import ../schema/model { Model, Operation, Rule }
import ../solver/box as boxes { Range, is_inside }
import ../solver/condition { Condition, all_hold }
import ../solver/linear { Linear, Obstacle, Term, coordinate, values_at, variable }
import ../solver/tightening { tighten_all }
import ./acceptance { Turn }
import ./breach { find_breach }
import ./effects { Effect, are_effects_of, could_be_stored, could_leave, effects_decide }
import ./effort { Effort }
import ./records { meets_rules, save }
import ./reliance { is_lower, relied_on, relies_on }
import ./safeguards

// Each list has a sum of the unknowns for every slot.
pub data LateTimeline { turn: Turn, stored: List<Linear>, after_save: List<Linear> }

// `sources` has the unknown that holds each slot of the stored record.
pub fn LateTimeline.new(operation: Operation, turn: Turn, sources: [Size]) -> LateTimeline {
  claim if succeeds {
    result.turn == turn and every point: [Int] {
      values_at(result.stored, point) == picked(sources, point)
        and values_at(result.after_save, point)
          == saved(operation, values_at(turn.inputs, point), picked(sources, point))
    }
  }

  stored = sources.map(number => variable(number))
  after_save = save(operation, turn.inputs, stored)
  LateTimeline { turn, stored, after_save }
}

pub spec fn picked(sources: [Size], point: [Int]) -> [Int] {
  sources.map(number => coordinate(point, number))
}

// A field that can't have changed shares its unknowns with the record that was read. That spares
// the solver an equation for each of its slots.
pub fn sources_of(turn: Turn, may_differ: [Bool]) -> List<Size> {
  claim are_sources(result, turn, may_differ)

  List.filled_by(turn.start.size, slot => {
    if may_differ[position_of(slot)] { turn.unknown_count + slot } else { slot }
  })
}

pub spec fn are_sources(sources: [Size], turn: Turn, may_differ: [Bool]) -> Bool {
  sources.size == turn.start.size and every slot, number in sources {
    slot / 2 < may_differ.size
      and number == if may_differ[slot / 2] { turn.unknown_count + slot } else { slot }
  }
}

// What's known of one operation's late saves.
pub type LateOutcome = harmless | harmful(List<Int>) | unknown(Obstacle)

pub spec fn LateOutcome.is_right(
  self,
  model: Model,
  operation: Operation,
  compared: [Size],
) -> Bool {
  match self {
    :harmless => is_protected_from_late_saves(model, operation, compared)
    :harmful(point) =>
      is_harmful(model, operation, point) and gets_past(model, operation, compared, point)
    :unknown(_) => true
  }
}

// A late save doesn't count if one of the compared fields isn't as the writer read it.
pub fn outcome(
  model: Model,
  operation: Operation,
  compared: [Size],
  effort: Effort,
) -> LateOutcome {
  claim result.is_right(model, operation, compared)

  found = find_late_save(model, operation, compared, effort) catch obstacle {
    return :unknown(obstacle)
  }

  if found is some(point) { :harmful(point) } else { :harmless }
}

// Whether a late save finds that a field isn't as its writer read it.
pub fn finds_changed(model: Model, operation: Operation, point: [Int], position: Size) -> Bool {
  stored = point[slot_count(model.fields) + slot_count(operation.parameters)..]
  [value_slot(position), presence_slot(position)].any(slot => stored[slot] != point[slot])
}

fn find_late_save(
  model: Model,
  operation: Operation,
  compared: [Size],
  effort: Effort,
) -> List<Int>? {
  claim if succeeds and result is none { is_protected_from_late_saves(model, operation, compared) }
  claim if succeeds and result is some(point) {
    is_harmful(model, operation, point) and gets_past(model, operation, compared, point)
  }

  by_field = effects.by_field(model)
  may_differ = unchecked_fields(by_field, operation.compares + compared)
  prove every point: [Int] {
    is_escape(model, operation, may_differ, point)
      == (is_harmful(model, operation, point) and gets_past(model, operation, compared, point))
  }

  turn = Turn(model, operation)
  accepted = acceptance.conditions(model, operation, turn)
  var box = boxes.widest(turn.unknown_count)
  _ = tighten_all(edit box, accepted)
  at_risk = rules_at_risk(model, operation, by_field, may_differ, box)
  if at_risk.is_empty() { return none }

  sources = sources_of(turn, may_differ)
  timeline = LateTimeline(operation, turn, sources)
  premises = accepted
    + storable(model, by_field, timeline)
    + safeguards.conditions(model, operation, turn.inputs, turn.start, timeline.stored)
  prove every point: [Int] {
    all_hold(premises, point)
      == (is_accepted(model, operation, point)
        and is_valid(model, picked(sources, point))
        and could_become(model, start_of(model, point), picked(sources, point))
        and may_save(
          model,
          operation,
          first_inputs_of(model, operation, point),
          start_of(model, point),
          picked(sources, point),
        ))
  }

  prove every point: [Int] {
    if is_escape(model, operation, may_differ, point) {
      all_hold(premises, point) and any rule in at_risk {
        not rule.condition.holds(values_at(timeline.after_save, point))
      }
    }
  } by {
    sources_pick_stored(model, operation, turn, may_differ, sources, point)
  }

  // The search starts with both records at the baseline.
  baseline =
    effort.baseline + List.filled(turn.unknown_count - turn.start.size, 0) + effort.baseline
  unknown_count = turn.unknown_count + sources.size
  nearby = Effort { ..effort, baseline }
  found = try find_breach(at_risk, timeline.after_save, premises, unknown_count, nearby)

  point = copy found[..turn.unknown_count] + sources.map(number => found[number])
  proof filled_in(model, operation, turn, may_differ, sources, found, point)
  prove is_escape(model, operation, may_differ, point)
  point
}

// The box holds every start and arguments with which the operation is accepted.
fn rules_at_risk(
  model: Model,
  operation: Operation,
  by_field: [List<Effect>],
  may_differ: [Bool],
  box: [Range],
) -> List<Rule> {
  proved require are_effects_of(by_field, model) and may_differ.size == by_field.size
  claim every rule in result { model.rules.has(rule) }
  claim every point: [Int] {
    if is_escape(model, operation, may_differ, point) and is_inside(point, box) {
      any rule in result {
        not rule.condition.holds(after_save_of(model, operation, point))
      }
    }
  }

  at_risk = model.rules.filter(rule => {
    not rule.is_enforced and is_at_risk(operation, rule.condition, by_field, may_differ, box)
  })

  prove every point: [Int] {
    every rule in model.rules {
      if is_escape(model, operation, may_differ, point)
          and is_inside(point, box)
          and not at_risk.has(rule) {
        rule.condition.holds(after_save_of(model, operation, point))
      }
    }
  } by {
    start = start_of(model, point)
    stored = stored_of(model, operation, point)
    prove every term: Term {
      if is_lower(term, start, stored) { is_risky(term, by_field, may_differ, box) }
    } by {
      lower_is_risky(model, operation, by_field, may_differ, box, point, term)
    }

    reliance.harm_needs_lower_term(
      operation,
      rule.condition,
      first_inputs_of(model, operation, point),
      start,
      stored,
    )
  }

  at_risk
}

// A condition that held for the writer can only break if one of its terms is lower by the time that
// it saves. The solver would have to try every subset of some flags to see that they can't be.
fn is_at_risk(
  operation: Operation,
  condition: Condition,
  by_field: [List<Effect>],
  may_differ: [Bool],
  box: [Range],
) -> Bool {
  claim result or not has_risky_term(operation, condition, by_field, may_differ, box)

  relied_on(operation, condition).any(term => {
    position = position_of(term.variable)
    may_differ[position]
      and by_field[position].any(effect => effect.could_lower(term, box[term.variable]))
  })
}

// The conditions for the stored record to be valid, and to be one that other writers could leave.
fn storable(model: Model, by_field: [List<Effect>], timeline: LateTimeline) -> List<Condition> {
  proved require are_effects_of(by_field, model)
  claim if succeeds {
    every point: [Int] {
      all_hold(result, point)
        == (is_valid(model, values_at(timeline.stored, point))
          and could_become(
            model,
            values_at(timeline.turn.start, point),
            values_at(timeline.stored, point),
          ))
    }
  }

  reachable = List.filled_by(by_field.size, position => {
    could_be_stored(by_field[position], position, timeline.turn.start, timeline.stored)
  })

  prove every point: [Int] {
    all_hold(reachable, point) == could_become(
      model,
      values_at(timeline.turn.start, point),
      values_at(timeline.stored, point),
    )
  } by {
    start = values_at(timeline.turn.start, point)
    stored = values_at(timeline.stored, point)
    prove every position, own in by_field {
      reachable[position].holds(point) == could_leave(own, position, start, stored)
    }
  }

  meets_rules(model.rules, timeline.stored) + reachable
}

// Says of each field whether it could change without the writer's noticing.
fn unchecked_fields(by_field: [List<Effect>], compared: [Size]) -> List<Bool> {
  claim result.size == by_field.size and every position in compared { position < result.size }
  claim every position, own in by_field {
    result[position] == (own.size > 0 and not compared.has(position))
  }

  var may_differ = by_field.map(own => not own.is_empty())
  for position in compared { may_differ[position] = false }
  may_differ
}

pub spec fn are_right_late_outcomes(
  model: Model,
  compared: [List<Size>],
  outcomes: [LateOutcome],
) -> Bool {
  compared.size == model.operations.size == outcomes.size
    and every at, operation in model.operations {
      outcomes[at].is_right(model, operation, compared[at])
    }
}

// Returns an outcome for each operation, given the fields that each compares.
pub fn survey(model: Model, compared: [List<Size>], effort: Effort) -> List<LateOutcome> {
  proved require compared.size == model.operations.size
  claim are_right_late_outcomes(model, compared, result)

  List.filled_by(compared.size, at => outcome(model, model.operations[at], compared[at], effort))
}
