// The second save of a race is a late save too.
part of hazard

pub proof fn race_need_is_late_need(
  model: Model,
  second: Operation,
  fields: [Size],
  position: Int,
) {
  require needs_for_races(model, second, fields, position)
  claim needs_for_late_saves(model, second, fields, position)

  prove every first in model.operations {
    every point: [Int] {
      if is_race(model, first, second, point)
          and not is_noticed_without(model, first, fields, position, point) {
        needs_for_late_saves(model, second, fields, position)
      }
    }
  } by {
    race_is_late_save(model, first, second, fields, position, point)
  }
}

proof fn race_is_late_save(
  model: Model,
  first: Operation,
  second: Operation,
  fields: [Size],
  position: Int,
  race: [Int],
) {
  require model.operations.has(first) and is_race(model, first, second, race)
  require not is_noticed_without(model, first, fields, position, race)
  claim needs_for_late_saves(model, second, fields, position)

  witness = Witness { point: as_late_save(model, first, second, race) }
  race_is_harmful(model, first, second, race, witness.point)

  // It gets past the same fields as the race did.
  prove every other in fields {
    other == position
      or is_unchanged(
        other,
        start_of(model, witness.point),
        stored_of(model, second, witness.point),
      )
  }
}

// The second writer of a race saves late, on top of what the first one left.
spec fn as_late_save(model: Model, first: Operation, second: Operation, race: [Int]) -> [Int] {
  start = start_of(model, race)
  from = start.size + 2 * first.parameters.size
  start
    + section(race, from, from + 2 * second.parameters.size)
    + saved(first, first_inputs_of(model, first, race), start)
}

proof fn race_is_harmful(
  model: Model,
  first: Operation,
  second: Operation,
  race: [Int],
  point: [Int],
) {
  require model.operations.has(first) and is_race(model, first, second, race)
  require point == as_late_save(model, first, second, race)
  claim is_harmful(model, second, point) and start_of(model, point) == start_of(model, race)
  claim stored_of(model, second, point)
    == saved(first, first_inputs_of(model, first, race), start_of(model, race))

  start = start_of(model, race)
  first_inputs = first_inputs_of(model, first, race)
  stored = saved(first, first_inputs, start)
  from = start.size + 2 * first.parameters.size
  arguments = section(race, from, from + 2 * second.parameters.size)
  parts_of(model, second, start, arguments, stored, point)
  history.one_more_save(model, first, first_inputs, start, start)
}

proof fn parts_of(
  model: Model,
  operation: Operation,
  start: [Int],
  arguments: [Int],
  stored: [Int],
  point: [Int],
) {
  require start.size == stored.size == 2 * model.fields.size
    and arguments.size == 2 * operation.parameters.size
  require point == start + arguments + stored
  claim start_of(model, point) == start and stored_of(model, operation, point) == stored
  claim first_inputs_of(model, operation, point) == arguments + start
}

// Whatever stops every harmful late save stops every race. Being protected only covers points that
// code could hold, so the work is in showing that this one fits.
pub proof fn protected_never_races(model: Model, first: Operation, second: Operation) {
  require model.has_bounds() and is_of_real_size(model)
  require model.operations.has(first)
    and model.operations.has(second)
    and is_protected_from_late_saves(model, second, [])
  claim never_races(model, first, second)

  prove every race: [Int] { not is_race(model, first, second, race) } by {
    if is_race(model, first, second, race) {
      point = as_late_save(model, first, second, race)
      race_is_harmful(model, first, second, race, point)
      valid_slots_fit(
        model,
        saved(first, first_inputs_of(model, first, race), start_of(model, race)),
      )
      prove are_ints(point) and point.size <= 1 << 48
    }
  }
}

spec fn are_ints(numbers: [Int]) -> Bool {
  every number in numbers { is_int(number) }
}

proof fn valid_slots_fit(model: Model, record: [Int]) {
  require model.has_bounds() and is_valid(model, record) and record.size == 2 * model.fields.size
  claim are_ints(record)

  unlimited = Unlimited { slots: record }
  prove every position in 0..model.fields.size {
    is_int(coordinate(unlimited.slots, 2 * position))
      and is_int(coordinate(unlimited.slots, 2 * position + 1))
  }
}
