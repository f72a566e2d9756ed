// Holds the parser against the plain version. The proofs start from what the parser gives them, and
// a report hides most slips, since only a few of them change a verdict.
import random { Rng }
import unsafe_together { Record, SchemaError, Value, analyze }
import ../schema/model { Model, Operation }
import ../schema/parser { parse }
import ./made_up/generator { Scale, generate }
import ./made_up/guarding { guarded, guarded_if }
import ./made_up/marking { each_marked, marked }
import ./made_up/source { source_of }
import ./support/plain { Field }

// Fills in some fields. Now and then one is wrongly absent, or just past its bounds.
fn any_record(edit rng: Rng, fields: [Field]) -> Record {
  var record = Record()
  for field in fields {
    var values = field.values()
    if rng.below(6) == 0 {
      values = [:absent]
      if field.kind is :range(low, high) {
        values.extend([:number(low.saturating_sub(1)), :number(high.saturating_add(1))])
      }
    }

    record[field.name] = values[rng.below(values.size)]
  }

  record
}

// This is the layout that schema/field.stet describes.
fn slots_of(fields: [Field], record: Record) -> List<i128> {
  fields.flat_map(field => match (record.get(field.name), field.kind) {
    (some(:absent), _) => [0, 0]
    (some(:present), _) => [0, 1]
    (some(:number(number)), _) => [number, 1]
    (some(:flag(is_on)), _) => [if is_on { 1 } else { 0 }, 1]
    (some(:choice(option)), :choice(options)) if options.find(option) is some(at) => [at + 1, 1]
    else => panic("{field.name} has no value of its kind")
  })
}

fn point_of(fields: [Field], record: Record) -> List<Int> {
  slots_of(fields, record).map(slot => Int(slot))
}

fn saved_slots(operation: Operation, inputs: [Int], stored: [Int]) -> List<i128> {
  List.filled_by(stored.size, slot => match operation.writes.get(slot) {
    none => i128(stored[slot])
    some(:set(value)) => value.evaluate(inputs)
    some(:add(amount)) => amount.evaluate(inputs) + stored[slot]
  })
}

test "each rule, guard and change means what its text says" (seed: u64, scale: Scale) {
  set_time_limit(120s)
  schema = guarded_if(each(false, true), seed, generate(seed, scale))
  model = parse(source_of(schema))
  var rng = random.new(seed)
  for _ in 0..30 {
    start = any_record(edit rng, schema.fields)
    point = point_of(schema.fields, start)
    broken = model.rules.filter(rule => not rule.condition.evaluate(point))
    expect broken.map(rule => rule.name) == schema.broken_by(start)

    // Another writer may have left anything there.
    stored = any_record(edit rng, schema.fields)
    for at, operation in schema.operations {
      arguments = any_record(edit rng, operation.parameters)
      inputs = point_of(operation.parameters, arguments) + point
      expect model.operations[at].guard.evaluate(inputs) == operation.is_permitted(arguments, start)
      expect saved_slots(model.operations[at], inputs, point_of(schema.fields, stored))
        == slots_of(schema.fields, operation.save(arguments, start, stored))
    }
  }
}

test "each safeguard means what its text says" (seed: u64, scale: Scale) {
  set_time_limit(120s)
  schema = guarded(seed, generate(seed, scale))
  model = parse(source_of(schema))
  expect model.rules.filter(rule => rule.is_enforced).map(rule => rule.name) == schema.enforced

  var rng = random.new(seed)
  for at, operation in schema.operations {
    parsed = model.operations[at]
    expect parsed.compares.map(position => model.fields[position].name) == operation.compares
    for _ in 0..30 {
      arguments = any_record(edit rng, operation.parameters)
      stored = any_record(edit rng, schema.fields)
      inputs = point_of(operation.parameters, arguments) + point_of(schema.fields, stored)
      expect (parsed.recheck?.evaluate(inputs) else true)
        == operation.passes_recheck(arguments, stored)
    }
  }
}

test "a mark is read for its field, and changes nothing else" (seed: u64, scale: Scale) {
  schema = each_marked(seed, scale)
  source = source_of(schema)
  model = parse(source)
  expect model.costly.map(position => model.fields[position].name) == schema.costly
  expect Model { ..model, costly: Set() } == parse(source.replace("costly ", ""))
}

fn words_of(source: Str) -> List<Text> { source.words().map(word => copy word) }

// No made-up name is one of these words.
fn is_mark(word: Str) -> Bool { word == "enforced" or word == "costly" }

test "line breaks and comments don't matter, except after a mark" (seed: u64, scale: Scale) {
  source = source_of(marked(seed, guarded_if(each(false, true), seed, generate(seed, scale))))
  gap = each(" ", "\n", "\r\n\t", "# it's not: field x\n")
  spread = words_of(source).map(word => "{word}{if is_mark(word) { " \t" } else { gap }}")
  expect parse(spread.join("")) == parse(source)
}

// These are all the ways that Unicode has to end a line.
const line_breaks: List<Text> = [
  "\n",
  "\r\n",
  "\r",
  "\u{b}",
  "\u{c}",
  "\u{85}",
  "\u{2028}",
  "\u{2029}",
]

test "any line break ends a comment or a quote, and counts as one line" (seed: u64) {
  source = source_of(generate(seed, :tiny))
  words = words_of(source)
  var rng = random.new(seed), commented = ""
  for word in words {
    commented.add("{word} # é{line_breaks[rng.below(line_breaks.size)]}")
  }

  expect parse(commented) == parse(source)

  for line_break in line_breaks {
    _ = parse("{commented}field last: 'a{line_break}b'") catch error {
      expect (error.line, error.column) == (words.size + 1, 13)
      expect error.offset == commented.size + 12
      continue
    }

    panic("a quote ran on to the next line")
  }
}

test "a mark never applies to a declaration that starts on a later line" (seed: u64) {
  set_time_limit(120s)
  source = source_of(marked(seed, guarded(seed, generate(seed, :tiny))))
  var rng = random.new(seed)
  for _ in 0..10 {
    // `waiting` is where the marks start whose declaration hasn't come yet.
    var text = "", waiting: Size? = none, first_parted: Size? = none
    for word in words_of(source) {
      waiting = if is_mark(word) { waiting else text.size } else { none }
      text.add(word)
      if rng.below(4) > 0 {
        text.add(" ")
      } else {
        text.add("{["", " ", " # note"][rng.below(3)]}{line_breaks[rng.below(line_breaks.size)]}")
        first_parted = first_parted else waiting
      }
    }

    model = parse(text) catch error {
      expect error.offset == first_parted and error.message.ends_with("on the same line")
      continue
    }

    expect first_parted is none and model == parse(source)
  }
}

const strays: List<Text> = ["=", "/", ".5", "&&", "!", ";", "é", "%", "<>", "^", "≤"]

test "a stray word anywhere is refused with its place" (seed: u64) {
  set_time_limit(120s)
  words = words_of(source_of(guarded_if(each(false, true), seed, generate(seed, :tiny))))
  spaced = words.map(word => "{word}{if is_mark(word) { " " } else { "\n" }}")
  var rng = random.new(seed)
  for at in 0..=words.size {
    stray = strays[rng.below(strays.size)]
    before = spaced[..at].join("")
    _ = parse("{before}{stray}\n{spaced[at..].join("")}") catch error {
      lines = "{before}{stray}".lines()
      expect (error.line, error.column) == (lines.size, lines[lines.size - 1].size - stray.size + 1)
      continue
    }

    panic("`{stray}` was accepted as word {at + 1}")
  }
}

const kinds = """
  field number: optional 0 to 9
  field flag: optional flag
  field choice: optional 'a' | 'b'
  field reordered: 'b' | 'a'
  field text: optional text
  """

const operands: List<Text> = [
  "number", "1", "flag", "true", "choice", "reordered", "'a'", "'c'", "text", "(number > 0)",
  "typo",
]

// Lists the operands that can stand in for the ?. The others have to be refused, on that line.
fn fitting(declaration: Str) -> Text {
  var accepted = List<Text>()
  for operand in operands {
    _ = parse("{kinds}\n{declaration.replace("?", operand)}") catch error {
      expect error.line == 6
      continue
    }

    accepted.push(operand)
  }

  accepted.join(" ")
}

test fitting {
  "constraint c: ?"                    => "flag true (number > 0)"
  "constraint c: not ?"                => "flag true (number > 0)"
  "constraint c: ? and ?"              => "flag true (number > 0)"
  "constraint c: true or ?"            => "flag true (number > 0)"
  "constraint c: ? implies true"       => "flag true (number > 0)"
  "constraint c: true implies ?"       => "flag true (number > 0)"
  "constraint c: true iff ?"           => "flag true (number > 0)"
  "constraint c: (true iff ?)"         => ""
  "constraint c: true iff true iff ?"  => ""
  "constraint c: has ?"                => "number flag choice reordered text"
  "constraint c: count(?) > 0"         => "flag true"
  "constraint c: ? == ?"               => "number 1 flag true choice reordered"
  "constraint c: ? <= ?"               => "number 1"
  "constraint c: number != ?"          => "number 1"
  "constraint c: flag == ?"            => "flag true"
  "constraint c: choice == ?"          => "choice 'a'"
  "constraint c: ? == choice"          => "choice 'a'"
  "constraint c: 0 < 1 < ?"            => "number 1"
  "constraint c: ? + 1 > 0"            => "number 1"
  "constraint c: 1 - ? > 0"            => "number 1"
  "constraint c: -? > 0"               => "number 1"
  "constraint c: ? * 2 > 0"            => "number 1"
  "constraint c: number * ? > 0"       => "1"
  "operation o when ?: set text"       => "flag true (number > 0)"
  "operation o rechecks ?: set text"   => "flag true (number > 0)"
  "operation o: set number to ?"       => "number 1"
  "operation o: set flag to ?"         => "flag true"
  "operation o: set choice to ?"       => "choice 'a'"
  "operation o: set text to ?"         => "text"
  "operation o: set ?"                 => "text"
  "operation o: increment ?"           => "number"
  "operation o: decrement number by ?" => "number 1"
  "operation o: remove ?"              => "number flag choice text"
}

test "a field can be declared after an operation, even with its parameter's name" {
  report = analyze("""
    field seats: 0 to 9
    operation book(limit: 2 to 2): increment seats by limit
    field limit: 4 to 4
    constraint fits: 2 <= seats + 1 <= limit + 1
    """)

  some(:dangerous(example)) = report.verdict("book", "book") else panic("it isn't dangerous")
  expect example.first.arguments.get("limit") == Value.number(2)
  expect example.after_both.get("limit") == Value.number(4)
  expect example.broken == [:constraint("fits")]
}

test "a name that's reserved, malformed or repeated is refused with its place" {
  name = each(words_of("field constraint operation and or not implies iff has true false 2nd é"))
  before = each("field", "constraint", "operation", "operation o(")
  expect parse("{before}\n{name}: flag") fails SchemaError { line: 2, column: 1, .. }
  expect parse("operation o(p: flag,\np: flag)") fails SchemaError { line: 2, column: 1, .. }
}
