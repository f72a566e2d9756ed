// Why the rules that race_finder.stet leaves out can't be broken by a race.
part of race_finder

spec fn has_exposed_term(
  condition: Condition,
  first: Operation,
  second: Operation,
  compared: [Size],
) -> Bool {
  any term: Term {
    relies_on(second, condition, term)
      and first.writes.has(term.variable)
      and not compared.has(term.variable / 2)
  }
}

// A rule that only one writer affects ends up as that writer left it, which was valid.
proof fn race_needs_shared_rule(model: Model, first: Operation, second: Operation, point: [Int]) {
  claim if is_race(model, first, second, point) {
    any rule in model.rules {
      affects(first, rule.condition)
        and affects(second, rule.condition)
        and not rule.condition.holds(after_both_of(model, first, second, point))
    }
  }

  if not is_race(model, first, second, point) { return }
  start = start_of(model, point)
  after_first = saved(first, first_inputs_of(model, first, point), start)
  after_second = saved(second, second_inputs_of(model, first, second, point), start)
  after_both = after_both_of(model, first, second, point)
  prove every rule in model.rules {
    rule.condition.holds(after_both)
      or (affects(first, rule.condition) and affects(second, rule.condition))
  } by {
    unaffected(first, rule.condition, after_second, after_both)
    unaffected(second, rule.condition, after_first, after_both)
  }
}

// The second save of a race is a late one, so it too needs a term that has got lower.
proof fn race_needs_exposed_rule(
  model: Model,
  first: Operation,
  second: Operation,
  compared: [Size],
  point: [Int],
) {
  claim if is_race(model, first, second, point) and not is_noticed(model, first, compared, point) {
    every rule in model.rules {
      rule.condition.holds(after_both_of(model, first, second, point))
        or has_exposed_term(rule.condition, first, second, compared)
    }
  }

  if not is_race(model, first, second, point) or is_noticed(model, first, compared, point) {
    return
  }

  start = start_of(model, point)
  after_first = saved(first, first_inputs_of(model, first, point), start)
  prove every term: Term {
    if is_lower(term, start, after_first) {
      first.writes.has(term.variable) and not compared.has(term.variable / 2)
    }
  }

  prove every rule in model.rules {
    rule.condition.holds(after_both_of(model, first, second, point))
      or has_exposed_term(rule.condition, first, second, compared)
  } by {
    inputs = second_inputs_of(model, first, second, point)
    harm_needs_lower_term(second, rule.condition, inputs, start, after_first)
  }
}
