// A race of two operations, in terms of unknowns: the slots of the record that both writers read,
// then those of the first writer's arguments, and then those of the second's.
import ../schema/field { slot_count }
import ../schema/model { Model, Operation }
import ../solver/linear { Linear, variables }

// Each list has a sum of the unknowns for every slot.
pub data Timeline {
  unknown_count: Size,
  start: List<Linear>,
  first_inputs: List<Linear>,
  second_inputs: List<Linear>,
  after_first: List<Linear>,
  after_second: List<Linear>,
  after_both: List<Linear>,
}

pub fn Timeline.new(model: Model, first: Operation, second: Operation) -> Timeline {
  start_end = slot_count(model.fields)
  first_end = start_end + slot_count(first.parameters)
  second_end = first_end + slot_count(second.parameters)

  start = variables(0, start_end)
  first_inputs = variables(start_end, first_end) + start
  second_inputs = variables(first_end, second_end) + start
  after_first = save(first, first_inputs, start)
  after_second = save(second, second_inputs, start)
  after_both = save(second, second_inputs, after_first)

  Timeline {
    unknown_count: second_end,
    start,
    first_inputs,
    second_inputs,
    after_first,
    after_second,
    after_both,
  }
}

// Works out an operation's writes from its inputs, and applies them to the stored record.
fn save(operation: Operation, inputs: [Linear], stored: [Linear]) -> List<Linear> {
  var record = List<Linear>()
  for slot, current in stored {
    record.push(match operation.writes.get(slot) {
      none => current
      some(:set(value)) => value.substitute(inputs)
      some(:add(amount)) => amount.substitute(inputs).plus(current)
    })
  }

  record
}
