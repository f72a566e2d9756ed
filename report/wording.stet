// Puts a report into words. All of its text is here.
part of unsafe_together

// Shows what's dangerous or unfinished, then a count of the verdicts, and then the version checks.
// Any late saves that aren't safe come last, with the late checks.
Report is Shown {
  fn text(self) -> Text {
    var paragraphs = @pairs.filter_map(pair => warning(pair))
    if @record_obstacle is some(obstacle) {
      paragraphs.push(unfinished_warning("whether any record is valid", obstacle))
    }

    if not @never_accepted.is_empty() {
      paragraphs.push(@never_accepted.map(name => "Never accepted: {name}").join("\n"))
    }

    for name, obstacle in @acceptance_obstacles {
      paragraphs.push(unfinished_warning("whether {name} is ever accepted", obstacle))
    }

    safe = @pairs.count(pair => pair.verdict is :safe)
    dangerous = @pairs.count(pair => pair.verdict is :dangerous(_))
    unfinished = @pairs.count(pair => pair.verdict is :unfinished(_))
    paragraphs.push("Pairs: {dangerous} dangerous, {unfinished} unfinished, {safe} safe.")
    if not @version_checks.fields.is_empty() { paragraphs.push(@advice(@version_checks)) }
    paragraphs.append(@late_saves.filter_map((name, verdict) => late_warning(name, verdict)))
    if not @are_late_saves_safe() { paragraphs.push(@late_advice()) }
    paragraphs.join("\n\n")
  }
}

fn warning(pair: Pair) -> Text? {
  names = "{pair.one} with {pair.other}"
  match pair.verdict {
    :safe => none
    :dangerous(found) => "Dangerous: {names}\n  {example_lines(found).join("\n  ")}"
    :unfinished(obstacle) => unfinished_warning(names, obstacle)
  }
}

fn late_warning(name: Str, verdict: LateVerdict) -> Text? {
  match verdict {
    :safe => none
    :dangerous(found) =>
      "Dangerous when late: {name}\n  {late_example_lines(name, found).join("\n  ")}"
    :unfinished(obstacle) => unfinished_warning("a late save of {name}", obstacle)
  }
}

fn unfinished_warning(question: Str, obstacle: Obstacle) -> Text {
  "Unfinished: {question}\n  {obstacle_text(obstacle)}"
}

fn Report.advice(self, checks: VersionChecks) -> Text {
  verb = if @has_safeguards { "also compare" } else { "compare" }
  var text = "Before saving, {verb} the versions of: {checks.fields.join(", ")}"
  for operation, fields in checks.by_operation {
    if not fields.is_empty() { text.add("\n  {operation} needs: {fields.join(", ")}") }
  }

  if not checks.is_minimal {
    text.add("\nA search was unfinished, so some of these may be needless.")
  }

  text
}

fn Report.late_advice(self) -> Text {
  steps: Text = if @late_checks.fields.is_empty() {
    "None are needed."
  } else {
    @advice(@late_checks)
  }

  "Late checks, the ones to use when more than one save can come between read and save:\n{steps}"
}

// Shows the whole starting record, and then how each later one differs from it.
fn example_lines(found: Example) -> List<Text> {
  Example { start, first, second, after_both, broken } = found
  [
    "start: {assignments(start)}",
    "{call(first.operation, first.arguments)} alone: {differences(start, first.alone)}",
    "{call(second.operation, second.arguments)} alone: {differences(start, second.alone)}",
    "both, in that order: {differences(start, after_both)}",
    "breaks: {broken.map(rule_text).join(", ")}",
  ]
}

// Shows the whole record that was read, and then how each later one differs from it.
fn late_example_lines(operation: Str, found: LateExample) -> List<Text> {
  LateExample { start, arguments, stored, after_save, broken } = found
  [
    "{call(operation, arguments)} reads: {assignments(start)}",
    "stored by then: {differences(start, stored)}",
    "after its save: {differences(start, after_save)}",
    "breaks: {broken.map(rule_text).join(", ")}",
  ]
}

table obstacle_text(obstacle: Obstacle) -> Str {
  :out_of_steps     => "the search ran out of steps, so try a larger max_steps"
  :number_too_large => "the search met a number that's too large for it"
}

fn call(operation: Str, arguments: Record) -> Text {
  if arguments.is_empty() { return operation }
  "{operation}({assignments(arguments)})"
}

fn differences(before: Record, after: Record) -> Text {
  var changed = copy after
  changed.retain((name, value) => before.get(name) != value)
  if changed.is_empty() { "no change" } else { assignments(changed) }
}

fn assignments(record: Record) -> Text {
  record.map((name, value) => "{name} = {value_text(value)}").join(", ")
}

fn value_text(value: Value) -> Text {
  match value {
    :absent => "absent"
    :present => "present"
    :number(number) => "{number}"
    :flag(is_on) => "{is_on}"
    :choice(option) => "'{option}'"
  }
}

fn rule_text(rule: RuleName) -> Text {
  match rule {
    :bounds(field) => "the bounds of {field}"
    :constraint(name) => name
  }
}
