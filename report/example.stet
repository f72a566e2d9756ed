// A race in the schema's own terms, with names and values in place of slots.
import ../races/timeline { Timeline }
import ../schema/field { Field, presence_slot, value_slot }
import ../schema/model { Model, Operation, RuleName }
import ../solver/linear { Linear }

// `present` is the value of a text, whose contents aren't tracked. A number is an i128 because two
// increments can take it past the largest Int.
pub type Value = absent | present | number(i128) | flag(Bool) | choice(Text)

// The names are in the order that they were declared.
pub type Record = Map<Text, Value>

// `alone` is the record that this writer would leave if the other didn't save.
pub data Writer { operation: Text, arguments: Record, alone: Record }

// Both writers read `start`. Then `first` saves, and then `second`, which leaves `after_both`.
pub data Example {
  start: Record,
  first: Writer,
  second: Writer,
  after_both: Record,
  broken: List<RuleName>,
}

// Describes a point that `find_race` returned.
pub fn describe(model: Model, first: Operation, second: Operation, point: [Int]) -> Example {
  timeline = Timeline(model, first, second)
  broken =
    model.rules.filter(rule => not rule.condition.substitute(timeline.after_both).evaluate(point))

  Example {
    start: decode(model.fields, timeline.start, point),
    first: Writer {
      operation: first.name,
      arguments: decode(first.parameters, timeline.first_inputs, point),
      alone: decode(model.fields, timeline.after_first, point),
    },
    second: Writer {
      operation: second.name,
      arguments: decode(second.parameters, timeline.second_inputs, point),
      alone: decode(model.fields, timeline.after_second, point),
    },
    after_both: decode(model.fields, timeline.after_both, point),
    broken: broken.map(rule => rule.name),
  }
}

fn decode(fields: [Field], slots: [Linear], point: [Int]) -> Record {
  var record = Record()
  for position, field in fields {
    is_present = slots[presence_slot(position)].evaluate(point) == 1
    number = slots[value_slot(position)].evaluate(point)
    record[field.name] = match field.kind {
      _ if not is_present => :absent
      :number(_, _) => :number(number)
      :flag => :flag(number == 1)
      :choice(options) => :choice(options[Int(number) - 1])
      :text => :present
    }
  }

  record
}
