// A race in the schema's own terms, with names and values in place of slots.
import ../definitions/races { after_both_of, is_race, second_inputs_of }
import ../definitions/saves { first_inputs_of, saved, start_of }
import ../finders/timeline { Timeline }
import ../schema/field { Field, Kind, are_unambiguous, presence_slot, value_slot }
import ../schema/model { Model, Operation, Rule, RuleName }
import ../solver/linear { Linear, coordinate, values_at }

// `present` is the value of a text, whose contents aren't tracked. A number is an i128 because two
// increments can take it past the largest Int.
pub type Value = absent | present | number(i128) | flag(Bool) | choice(Text)

// The names are in the order that they were declared.
pub type Record = Map<Text, Value>

// `alone` is the record that this writer would leave if the other didn't save.
pub data Writer { operation: Text, arguments: Record, alone: Record }

// Both writers read `start`. Then `first` saves, and then `second`, which leaves `after_both`.
pub data Example {
  start: Record,
  first: Writer,
  second: Writer,
  after_both: Record,
  broken: List<RuleName>,
}

// Describes a point that `find_race` returned.
pub fn describe(model: Model, first: Operation, second: Operation, point: [Int]) -> Example {
  claim if succeeds
      and are_unambiguous(model.fields)
      and are_unambiguous(first.parameters)
      and are_unambiguous(second.parameters) {
    shows(result, model, first, second, point)
  }

  timeline = Timeline(model, first, second)
  Example {
    start: decode(model.fields, timeline.start, point),
    first: Writer {
      operation: first.name,
      arguments: decode(first.parameters, timeline.first_inputs, point),
      alone: decode(model.fields, timeline.after_first, point),
    },
    second: Writer {
      operation: second.name,
      arguments: decode(second.parameters, timeline.second_inputs, point),
      alone: decode(model.fields, timeline.after_second, point),
    },
    after_both: decode(model.fields, timeline.after_both, point),
    broken: broken_rules(model, timeline.after_both, point),
  }
}

pub fn decode(fields: [Field], slots: [Linear], point: [Int]) -> Record {
  claim if succeeds and are_unambiguous(fields) { spells(result, fields, values_at(slots, point)) }

  var record = Record()
  for position, field in fields {
    invariant if are_unambiguous(fields) {
      spells(record, fields[..position], values_at(slots, point))
    }

    number = slots[value_slot(position)].evaluate(point)
    presence = slots[presence_slot(position)].evaluate(point)
    record[field.name] = to_value(field.kind, number, presence)
  }

  record
}

pub fn broken_rules(model: Model, slots: [Linear], point: [Int]) -> List<RuleName> {
  claim if succeeds { result == broken_by(model.rules, values_at(slots, point)) }

  var broken = List<RuleName>()
  for rule in model.rules {
    if not rule.condition.substitute(slots).evaluate(point) { broken.push(rule.name) }
  }

  broken
}

// A race can take a number past its bounds, but any other slot holds what a valid record had there.
fn to_value(kind: Kind, number: i128, presence: i128) -> Value {
  claim if kind.is_unambiguous() { stands_for(result, kind, number, presence) }

  match (kind, number, presence) {
    (_, 0, 0) => :absent
    (:number(_, _), _, 1) => :number(number)
    (:flag, 0 | 1, 1) => :flag(number == 1)
    (:choice(options), _, 1) => :choice(options[Int(number) - 1])
    (:text, 0, 1) => :present
    else => panic("a field's slots always hold a value of its kind")
  }
}

// Whether an example is a race of these two operations, saving in this order.
pub spec fn is_example_of(
  example: Example,
  model: Model,
  first: Operation,
  second: Operation,
) -> Bool {
  any point: [Int] {
    is_race(model, first, second, point) and shows(example, model, first, second, point)
  }
}

// Whether every part of an example is what happens at this point.
pub spec fn shows(
  example: Example,
  model: Model,
  first: Operation,
  second: Operation,
  point: [Int],
) -> Bool {
  start = start_of(model, point)
  after_both = after_both_of(model, first, second, point)

  spells(example.start, model.fields, start)
    and shows_writer(example.first, model, first, first_inputs_of(model, first, point), start)
    and shows_writer(
      example.second,
      model,
      second,
      second_inputs_of(model, first, second, point),
      start,
    )
    and spells(example.after_both, model.fields, after_both)
    and example.broken == broken_by(model.rules, after_both)
}

pub spec fn broken_by(rules: [Rule], record: [Int]) -> [RuleName] {
  rules.filter(rule => not rule.condition.holds(record)).map(rule => rule.name)
}

pub spec fn shows_writer(
  writer: Writer,
  model: Model,
  operation: Operation,
  inputs: [Int],
  start: [Int],
) -> Bool {
  writer.operation == operation.name
    and spells(writer.arguments, operation.parameters, inputs)
    and spells(writer.alone, model.fields, saved(operation, inputs, start))
}

// Whether a record has just these fields, in order, with the values that the slots begin with.
pub spec fn spells(record: Record, fields: [Field], slots: [Int]) -> Bool {
  record.keys() == fields.map(field => field.name) and every position, field in fields {
    record.get(field.name) is some(value)
      and stands_for(
        value,
        field.kind,
        coordinate(slots, 2 * position),
        coordinate(slots, 2 * position + 1),
      )
  }
}

pub spec fn stands_for(value: Value, kind: Kind, number: Int, presence: Int) -> Bool {
  presence == (if value is :absent { 0 } else { 1 }) and match value {
    :absent => number == 0
    :present => kind is :text and number == 0
    :number(shown) => kind is :number(_, _) and number == shown
    :flag(is_on) => kind is :flag and number == if is_on { 1 } else { 0 }
    :choice(option) =>
      kind is :choice(options) and options.find(option) is some(at) and number == at + 1
  }
}
