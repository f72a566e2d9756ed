// Reads a schema's declarations. README.md describes the language.
import scan { ParseError, Scanner }
import ../solver/condition { Condition }
import ../solver/linear { Linear, Obstacle, constant }
import ./expression { read_condition }
import ./field { Field, Kind, are_unambiguous, presence_slot, value_slot }
import ./heading { Heading, read_heading }
import ./model { Model, Operation, Rule, Write }
import ./tokens { eat_keyword, next_offset }

pub fn parse(text: Str) -> Model fails ParseError {
  claim if succeeds { result.is_unambiguous() and result.has_bounds() }
  claim if succeeds {
    every operation in result.operations { operation.guards_recheck() }
  }

  source = tokens.with_line_feeds(text)
  var input = tokens.scanner(source), model = Model {}
  while input.skip_to_token() is not none {
    start = input.offset()
    read_declaration(edit input, edit model) catch e {
      fail match e {
        ParseError(error) => error
        TooDeep(_) => input.error("this is nested more than 64 levels deep")
        Obstacle(_) => input.error_at(start, "this declaration's arithmetic is too large")
      }
    }
  }

  model
}

fn read_declaration(edit input: Scanner, edit model: Model) {
  claim if succeeds and (old model).is_unambiguous() { model.is_unambiguous() }
  claim if succeeds and (old model).has_bounds() { model.has_bounds() }
  claim if succeeds {
    every operation in model.operations {
      (old model).operations.has(operation) or operation.guards_recheck()
    }
  }

  Heading { marks, declaration } = read_heading(edit input)
  is_enforced = marks.has(:enforced)
  match declaration {
    :field => {
      field = read_field(edit input, model.fields)
      condition = field.bounds(model.fields.size)
      model.rules.push(Rule { name: :bounds(field.name), condition, is_enforced })
      if marks.has(:costly) { model.costly.add(model.fields.size) }
      model.fields.push(field)
    }
    :constraint => {
      name =
        read_new_name(edit input, new => model.rules.any(rule => rule.name == :constraint(new)))
      input.expect_token(":")
      condition = read_condition(edit input, model.fields)
      model.rules.push(Rule { name: :constraint(name), condition, is_enforced })
    }
    :operation => model.operations.push(read_operation(edit input, model))
  }
}

fn read_new_name(edit input: Scanner, is_taken: fn(Text) -> Bool) -> Text {
  start = next_offset(edit input)
  name = tokens.read_name(edit input)
  if is_taken(name) { fail input.error_at(start, "`{name}` is already declared") }
  name
}

fn read_field(edit input: Scanner, declared: [Field]) -> Field {
  claim if succeeds {
    result.kind.is_unambiguous() and every other in declared { other.name != result.name }
  }

  name = read_new_name(edit input, new => declared.any(field => field.name == new))
  input.expect_token(":")
  is_optional = eat_keyword(edit input, "optional")
  Field { name, kind: read_kind(edit input), is_optional }
}

fn read_kind(edit input: Scanner) -> Kind {
  if eat_keyword(edit input, "flag") { return :flag }
  if eat_keyword(edit input, "text") { return :text }

  match input.skip_to_token() {
    some('\'') => :choice(read_options(edit input))
    some('-' | '0'..='9') => read_range(edit input)
    else =>
      fail input.error("expected `flag`, `text`, a range like `0 to 9`, or options like 'a' | 'b'")
  }
}

fn read_options(edit input: Scanner) -> List<Text> {
  claim if succeeds { result.all_distinct(option => option) }

  var options = List<Text>()
  loop {
    start = next_offset(edit input)
    option = tokens.eat_option(edit input) else fail input.error("expected an option in quotes")
    if options.has(option) { fail input.error_at(start, "'{option}' is already listed") }
    options.push(option)
    if not input.eat_token("|") { return options }
  }
}

fn read_range(edit input: Scanner) -> Kind {
  start = next_offset(edit input)
  low = read_bound(edit input)
  tokens.expect_keyword(edit input, "to")
  high = read_bound(edit input)
  if low > high { fail input.error_at(start, "this range is empty") }
  :number(low, high)
}

fn read_bound(edit input: Scanner) -> Int {
  start = next_offset(edit input)
  sign: i128 = if input.eat_token("-") { -1 } else { 1 }
  Int.of(sign * tokens.read_digits(edit input))
    else fail input.error_at(start, "a bound has to fit in a signed 64-bit number")
}

fn read_operation(edit input: Scanner, model: Model) -> Operation {
  claim if succeeds {
    are_unambiguous(result.parameters)
      and result.guards_recheck()
      and every other in model.operations { other.name != result.name }
  }

  name = read_new_name(edit input, new => model.operations.any(other => other.name == new))
  parameters = read_parameters(edit input, model.fields)
  scope = parameters + model.fields

  var guards = List.filled_by(parameters.size, at => parameters[at].bounds(at))
  if read_clause(edit input, "when", scope) is some(condition) { guards.push(condition) }
  compares = read_compares(edit input, model.fields)
  recheck = read_clause(edit input, "rechecks", scope)
  if recheck is some(condition) { guards.push(condition) }
  input.expect_token(":")

  var writes = Map<Size, Write>()
  loop {
    start = next_offset(edit input)
    change = read_change(edit input, model.fields, scope)
    if writes.has(value_slot(change.position)) {
      fail input.error_at(start, "`{model.fields[change.position].name}` is already changed")
    }

    writes[value_slot(change.position)] = change.value
    writes[presence_slot(change.position)] = :set(change.presence)
    if not input.eat_token(",") { break }
  }

  Operation { name, parameters, guard: :all_of(guards), compares, recheck, writes }
}

// Reads a keyword and the condition after it, if that keyword comes next.
fn read_clause(edit input: Scanner, keyword: Str, scope: [Field]) -> Condition? {
  if eat_keyword(edit input, keyword) { read_condition(edit input, scope) } else { none }
}

fn read_compares(edit input: Scanner, fields: [Field]) -> List<Size> {
  var positions = List<Size>()
  if not eat_keyword(edit input, "compares") { return positions }

  loop {
    start = next_offset(edit input)
    position = expression.read_position(edit input, fields)
    if positions.has(position) {
      fail input.error_at(start, "`{fields[position].name}` is already compared")
    }

    positions.push(position)
    if not input.eat_token(",") { return positions }
  }
}

fn read_parameters(edit input: Scanner, fields: [Field]) -> List<Field> {
  claim if succeeds { are_unambiguous(result) }

  var parameters = List<Field>()
  if not input.eat_token("(") or input.eat_token(")") { return parameters }

  loop {
    parameters.push(read_field(edit input, copy parameters + fields))
    if not input.eat_token(",") { break }
  }

  input.expect_token(")")
  parameters
}

// What an operation does to the field at one position.
data Change { position: Size, value: Write, presence: Linear = constant(1) }

type Verb = set | increment | decrement | remove

fn read_change(edit input: Scanner, fields: [Field], scope: [Field]) -> Change {
  verb = read_verb(edit input)
  start = next_offset(edit input)
  position = expression.read_position(edit input, fields)
  field = fields[position]

  match verb {
    :set => read_assignment(edit input, position, field.kind, scope)
    :increment | :decrement => {
      if field.kind is not :number(_, _) { fail input.error_at(start, "expected a number") }
      amount = read_amount(edit input, scope)
      Change { position, value: :add(if verb == :increment { amount } else { amount.times(-1) }) }
    }
    :remove => {
      if not field.is_optional { fail input.error_at(start, "`{field.name}` isn't optional") }
      Change { position, value: :set(constant(0)), presence: constant(0) }
    }
  }
}

fn read_verb(edit input: Scanner) -> Verb {
  for verb in Verb.all {
    if eat_keyword(edit input, verb.name) { return verb }
  }

  fail input.error("expected `set`, `increment`, `decrement` or `remove`")
}

fn read_amount(edit input: Scanner, scope: [Field]) -> Linear {
  if not eat_keyword(edit input, "by") { return constant(1) }
  expression.read(edit input, scope).as_number(input)
}

fn read_assignment(edit input: Scanner, position: Size, kind: Kind, scope: [Field]) -> Change {
  if not eat_keyword(edit input, "to") {
    if kind is not :text { fail input.error("expected `to`") }
    return Change { position, value: :set(constant(0)) }
  }

  source = expression.read(edit input, scope)
  value = match kind {
    :number(_, _) => source.as_number(input)
    :flag => source.as_flag(input)
    :choice(options) => source.as_choice(options, input)
    :text if source.meaning is :text => constant(0)
    :text => fail input.error_at(source.start, "a text can only be set to another, or with no `to`")
  }

  Change { position, value: :set(value), presence: source.presence }
}
