// Puts the parts of a report into words.
import ../schema/model { RuleName }
import ../solver/linear { Obstacle }
import ./example { Example, Record, Value }
import ./late_example { LateExample }

// Shows the whole starting record, and then how each later one differs from it.
pub fn example_lines(example: Example) -> List<Text> {
  Example { start, first, second, after_both, broken } = example
  [
    "start: {assignments(start)}",
    "{call(first.operation, first.arguments)} alone: {differences(start, first.alone)}",
    "{call(second.operation, second.arguments)} alone: {differences(start, second.alone)}",
    "both, in that order: {differences(start, after_both)}",
    "breaks: {broken.map(rule_text).join(", ")}",
  ]
}

// Shows the whole record that was read, and then how each later one differs from it.
pub fn late_example_lines(operation: Str, example: LateExample) -> List<Text> {
  LateExample { start, arguments, stored, after_save, broken } = example
  [
    "{call(operation, arguments)} reads: {assignments(start)}",
    "stored by then: {differences(start, stored)}",
    "after its save: {differences(start, after_save)}",
    "breaks: {broken.map(rule_text).join(", ")}",
  ]
}

pub table obstacle_text(obstacle: Obstacle) -> Str {
  :out_of_steps     => "the search ran out of steps, so try a larger max_steps"
  :number_too_large => "the search met a number that's too large for it"
}

fn call(operation: Str, arguments: Record) -> Text {
  if arguments.is_empty() { return operation }
  "{operation}({assignments(arguments)})"
}

fn differences(before: Record, after: Record) -> Text {
  var changed = copy after
  changed.retain((name, value) => before.get(name) != value)
  if changed.is_empty() { "no change" } else { assignments(changed) }
}

fn assignments(record: Record) -> Text {
  record.map((name, value) => "{name} = {value_text(value)}").join(", ")
}

fn value_text(value: Value) -> Text {
  match value {
    :absent => "absent"
    :present => "present"
    :number(number) => "{number}"
    :flag(is_on) => "{is_on}"
    :choice(option) => "'{option}'"
  }
}

fn rule_text(rule: RuleName) -> Text {
  match rule {
    :bounds(field) => "the bounds of {field}"
    :constraint(name) => name
  }
}
