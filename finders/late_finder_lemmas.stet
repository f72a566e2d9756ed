// Why the shortcuts in late_finder.stet lose no harmful late save, and invent none.
part of late_finder

spec fn differs_only_in(may_differ: [Bool], start: [Int], stored: [Int]) -> Bool {
  every position, is_free in may_differ { is_free or is_unchanged(position, start, stored) }
}

// Whether a late save does harm, though it leaves alone the fields that can't differ.
spec fn is_escape(model: Model, operation: Operation, may_differ: [Bool], point: [Int]) -> Bool {
  is_harmful(model, operation, point)
    and differs_only_in(may_differ, start_of(model, point), stored_of(model, operation, point))
}

spec fn has_risky_term(
  operation: Operation,
  condition: Condition,
  by_field: [List<Effect>],
  may_differ: [Bool],
  box: [Range],
) -> Bool {
  any term: Term {
    relies_on(operation, condition, term) and is_risky(term, by_field, may_differ, box)
  }
}

spec fn is_risky(term: Term, by_field: [List<Effect>], may_differ: [Bool], box: [Range]) -> Bool {
  position = term.variable / 2
  may_differ.get(position) is some(true)
    and by_field.get(position) is some(own)
    and any effect in own {
      term.variable >= box.size or effect.could_lower(term, box[term.variable])
    }
}

proof fn lower_is_risky(
  model: Model,
  operation: Operation,
  by_field: [List<Effect>],
  may_differ: [Bool],
  box: [Range],
  point: [Int],
  term: Term,
) {
  require are_effects_of(by_field, model) and may_differ.size == by_field.size
  require is_escape(model, operation, may_differ, point) and is_inside(point, box)
  require is_lower(term, start_of(model, point), stored_of(model, operation, point))
  claim is_risky(term, by_field, may_differ, box)

  start = start_of(model, point)
  stored = stored_of(model, operation, point)
  effects_decide(model, by_field, start, stored)
}

proof fn sources_pick_stored(
  model: Model,
  operation: Operation,
  turn: Turn,
  may_differ: [Bool],
  sources: [Size],
  point: [Int],
) {
  require turn.describes(model, operation) and are_sources(sources, turn, may_differ)
  require differs_only_in(may_differ, start_of(model, point), stored_of(model, operation, point))
  claim picked(sources, point) == stored_of(model, operation, point)
}

proof fn filled_in(
  model: Model,
  operation: Operation,
  turn: Turn,
  may_differ: [Bool],
  sources: [Size],
  found: [Int],
  point: [Int],
) {
  require turn.describes(model, operation) and are_sources(sources, turn, may_differ)
  require may_differ.size == model.fields.size
  require turn.unknown_count <= found.size
    and point == found[..turn.unknown_count] + picked(sources, found)
  claim start_of(model, point) == start_of(model, found)
  claim first_inputs_of(model, operation, point) == first_inputs_of(model, operation, found)
  claim stored_of(model, operation, point) == picked(sources, found)
  claim differs_only_in(may_differ, start_of(model, found), picked(sources, found))
}
