// A race of two operations, in terms of unknowns: the slots of the record that both writers read,
// then those of the first writer's arguments, and then those of the second's.
import ../definitions/races { second_inputs_of }
import ../definitions/saves { first_inputs_of, saved, start_of }
import ../schema/field { slot_count }
import ../schema/model { Model, Operation }
import ../solver/linear { Linear, values_at }
import ./records { save, unknowns }

// Each list has a sum of the unknowns for every slot.
pub data Timeline {
  unknown_count: Size,
  start: List<Linear>,
  first_inputs: List<Linear>,
  second_inputs: List<Linear>,
  after_first: List<Linear>,
  after_second: List<Linear>,
  after_both: List<Linear>,
}

// Whether each list of sums has the values that its name says, at this point.
pub spec fn Timeline.describes(
  self,
  model: Model,
  first: Operation,
  second: Operation,
  point: [Int],
) -> Bool {
  start = start_of(model, point)
  first_inputs = first_inputs_of(model, first, point)
  second_inputs = second_inputs_of(model, first, second, point)
  after_first = saved(first, first_inputs, start)

  values_at(@start, point) == start
    and values_at(@first_inputs, point) == first_inputs
    and values_at(@second_inputs, point) == second_inputs
    and values_at(@after_first, point) == after_first
    and values_at(@after_second, point) == saved(second, second_inputs, start)
    and values_at(@after_both, point) == saved(second, second_inputs, after_first)
}

pub fn Timeline.new(model: Model, first: Operation, second: Operation) -> Timeline {
  claim if succeeds {
    every point: [Int] { result.describes(model, first, second, point) }
  }

  start_end = slot_count(model.fields)
  first_end = start_end + slot_count(first.parameters)
  second_end = first_end + slot_count(second.parameters)

  start = unknowns(0, start_end)
  first_inputs = unknowns(start_end, first_end) + start
  second_inputs = unknowns(first_end, second_end) + start
  after_first = save(first, first_inputs, start)
  after_second = save(second, second_inputs, start)
  after_both = save(second, second_inputs, after_first)

  Timeline {
    unknown_count: second_end,
    start,
    first_inputs,
    second_inputs,
    after_first,
    after_second,
    after_both,
  }
}
