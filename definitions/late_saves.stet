// What a late save is.
//
// A point lists the slots of the record that the writer read, then those of its arguments, and then
// those of the record that's stored when it saves.
import ../schema/model { Model, Operation }
import ../solver/linear { coordinate }
import ./saves {
  first_inputs_of, is_accepted, is_unchanged, is_valid, may_save, saved, section, start_of,
}

// Whether this is a late save that no safeguard refuses, and it leaves the record invalid.
pub spec fn is_harmful(model: Model, operation: Operation, point: [Int]) -> Bool {
  stored = stored_of(model, operation, point)

  is_accepted(model, operation, point)
    and is_valid(model, stored)
    and could_become(model, start_of(model, point), stored)
    and may_save_late(model, operation, point)
    and not is_valid(model, after_save_of(model, operation, point))
}

pub spec fn may_save_late(model: Model, operation: Operation, point: [Int]) -> Bool {
  inputs = first_inputs_of(model, operation, point)
  may_save(model, operation, inputs, start_of(model, point), stored_of(model, operation, point))
}

// Whether each field is as it was, or has a value that some operation's change could give it.
pub spec fn could_become(model: Model, start: [Int], stored: [Int]) -> Bool {
  every position in 0..model.fields.size { field_could_become(model, position, start, stored) }
}

pub spec fn field_could_become(model: Model, position: Int, start: [Int], stored: [Int]) -> Bool {
  is_unchanged(position, start, stored)
    or any operation in model.operations { could_give(operation, position, stored) }
}

// Whether the operation could give a field what it has in this record. A change that sets both of
// the field's slots to constants gives just those, and any other change could give anything.
pub spec fn could_give(operation: Operation, position: Int, record: [Int]) -> Bool {
  match (operation.writes.get(2 * position), operation.writes.get(2 * position + 1)) {
    (none, none) => false
    (some(:set(value)), some(:set(presence))) if value.terms.size + presence.terms.size == 0 =>
      coordinate(record, 2 * position) == value.constant
        and coordinate(record, 2 * position + 1) == presence.constant
    else => true
  }
}

// Whether each of the compared fields is as the writer read it.
pub spec fn gets_past(model: Model, operation: Operation, compared: [Size], point: [Int]) -> Bool {
  every position in compared {
    is_unchanged(position, start_of(model, point), stored_of(model, operation, point))
  }
}

// Whether the writer stops every harmful late save by comparing these fields.
pub spec fn is_protected_from_late_saves(
  model: Model,
  operation: Operation,
  compared: [Size],
) -> Bool {
  every point: [Int] {
    not (is_harmful(model, operation, point) and gets_past(model, operation, compared, point))
  }
}

// A point with no limit on its length, so that a proof can put one together from parts.
pub spec data Witness { point: List<Int> }

// Whether a late save's point is short enough for a list, as it is for any schema that fits in
// memory.
pub spec fn is_of_real_size(model: Model) -> Bool {
  model.fields.size <= 1 << 45
    and every operation in model.operations { operation.parameters.size <= 1 << 45 }
}

// Whether there's a harmful late save that none of the compared fields notices, apart from this
// one.
pub spec fn needs_for_late_saves(
  model: Model,
  operation: Operation,
  compared: [Size],
  position: Int,
) -> Bool {
  any witness: Witness {
    shows_need(model, operation, compared, position, witness.point)
  }
}

pub spec fn shows_need(
  model: Model,
  operation: Operation,
  compared: [Size],
  position: Int,
  point: [Int],
) -> Bool {
  is_harmful(model, operation, point) and every other in compared {
    other == position
      or is_unchanged(other, start_of(model, point), stored_of(model, operation, point))
  }
}

pub spec fn stored_of(model: Model, operation: Operation, point: [Int]) -> [Int] {
  from = 2 * model.fields.size + 2 * operation.parameters.size
  section(point, from, from + 2 * model.fields.size)
}

pub spec fn after_save_of(model: Model, operation: Operation, point: [Int]) -> [Int] {
  saved(operation, first_inputs_of(model, operation, point), stored_of(model, operation, point))
}
