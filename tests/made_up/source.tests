// Writes a made-up schema in the package's language. It uses only the parentheses that README.md's
// order of operators calls for, so that a slip in that order changes what the schema means.
import ../support/plain { Change, Check, Choice, Field, Flag, Number, Operation, Schema }

// How tightly an expression holds together, loosest first.
type Level = iff | implies | either | both | opposite | comparison | sum | product | operand

fn enclosed(text: Str, own: Level, needed: Level) -> Text {
  if Int(own) < Int(needed) { "({text})" } else { text }
}

fn flag_source(flag: Flag, needed: Level) -> Text {
  match flag {
    :literal(is_on) => "{is_on}"
    :named(name) => name
    :is_present(name) => "has {name}"
    :opposite(a) => enclosed("not {flag_source(a, :opposite)}", :opposite, needed)
  }
}

fn choice_source(choice: Choice) -> Text {
  match choice {
    :option(option) => "'{option}'"
    :named(name) => name
  }
}

fn number_source(number: Number, needed: Level) -> Text {
  match number {
    :literal(literal) => literal.with_commas().replace(",", "_")
    :named(name) => name
    :sum(a, b) => enclosed("{number_source(a, :sum)} + {number_source(b, :product)}", :sum, needed)
    :difference(a, b) =>
      enclosed("{number_source(a, :sum)} - {number_source(b, :product)}", :sum, needed)
    :negative(a) => "-{number_source(a, :operand)}"
    :product(a, b) =>
      enclosed("{number_source(a, :product)} * {number_source(b, :operand)}", :product, needed)
    :count(flags) => "count({flags.map(flag => flag_source(flag, :implies)).join(", ")})"
  }
}

// The level of a word, and those that it needs on its left and on its right.
table levels(word: Str) -> (Level, Level, Level) {
  "iff"     => (:iff, :implies, :implies)
  "implies" => (:implies, :either, :implies)
  "or"      => (:either, :either, :either)
  else      => (:both, :both, :both)
}

fn check_source(check: Check, needed: Level) -> Text {
  match check {
    :chain(numbers, symbols) => {
      var text = number_source(numbers[0], :sum)
      for at, symbol in symbols { text.add(" {symbol} {number_source(numbers[at + 1], :sum)}") }
      text
    }
    :compare_flags(a, symbol, b) => "{flag_source(a, :sum)} {symbol} {flag_source(b, :sum)}"
    :compare_choices(a, symbol, b) => "{choice_source(a)} {symbol} {choice_source(b)}"
    :is_on(flag) => flag_source(flag, needed)
    :opposite(a) => "not {check_source(a, :opposite)}"
    :joined(a, word, b) => {
      (own, left, right) = levels(word)
      enclosed("{check_source(a, left)} {word} {check_source(b, right)}", own, needed)
    }
  }
}

fn change_source(change: Change) -> Text {
  match change {
    :put(name, :absent) => "remove {name}"
    :put(name, :present) => "set {name}"
    :put(name, :number(number)) => "set {name} to {number}"
    :put(name, :flag(is_on)) => "set {name} to {is_on}"
    :put(name, :choice(option)) => "set {name} to '{option}'"
    :calculate(name, number) => "set {name} to {number_source(number, :sum)}"
    :decide(name, flag) => "set {name} to {flag_source(flag, :opposite)}"
    :copy_from(name, source) => "set {name} to {source}"
    :increment(name, :literal(1)) => "increment {name}"
    :decrement(name, :literal(1)) => "decrement {name}"
    :increment(name, amount) => "increment {name} by {number_source(amount, :sum)}"
    :decrement(name, amount) => "decrement {name} by {number_source(amount, :sum)}"
  }
}

fn field_source(field: Field) -> Text {
  kind: Text = match field.kind {
    :range(low, high) => "{low} to {high}"
    :flag => "flag"
    :choice(options) => options.map(option => "'{option}'").join(" | ")
    :text => "text"
  }

  "{field.name}: {if field.is_optional { "optional " } else { "" }}{kind}"
}

fn operation_source(operation: Operation) -> Text {
  var text = "operation {operation.name}"
  if not operation.parameters.is_empty() {
    text.add("({operation.parameters.map(field_source).join(", ")})")
  }

  if operation.guard is some(guard) { text.add(" when {check_source(guard, :iff)}") }
  if not operation.compares.is_empty() { text.add(" compares {operation.compares.join(", ")}") }
  if operation.recheck is some(recheck) { text.add(" rechecks {check_source(recheck, :iff)}") }
  "{text}: {operation.changes.map(change_source).join(", ")}"
}

pub fn source_of(schema: Schema) -> Text {
  var text = ""
  for field in schema.fields {
    if schema.enforced.has(:bounds(field.name)) { text.add("enforced ") }
    if schema.costly.has(field.name) { text.add("costly ") }
    text.add("field {field_source(field)}\n")
  }

  for at, check in schema.constraints {
    if schema.enforced.has(:constraint("rule{at}")) { text.add("enforced ") }
    text.add("constraint rule{at}: {check_source(check, :iff)}\n")
  }

  for operation in schema.operations { text.add("{operation_source(operation)}\n") }
  text
}
