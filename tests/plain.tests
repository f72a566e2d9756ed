// A slow, plain version of what README.md says a schema means. It works on names and values, and
// shares only those types with the package.
import unsafe_together { Record, RuleName, Value }

// `values` is all that the field can hold, and `declaration` is how a schema says so.
pub data Field { name: Text, declaration: Text, values: List<Value> }

pub type Number =
  | literal(Int)
  | named(Text)
  | sum(Number, Number)
  | scaled(Int, Number)
  | known(List<Text>)

pub type Check =
  | compare(Number, Text, Number)
  | is_on(Text)
  | is_present(Text)
  | is_option(Text, Text)
  | opposite(Check)
  | joined(Check, Text, Check)

pub type Change =
  | put(Text, Value)
  | calculate(Text, Number)
  | copy_from(Text, Text)
  | increment(Text, Number)
  | decrement(Text, Number)

pub data Operation { name: Text, parameter: Field?, guard: Check?, changes: List<Change> }
pub data Schema { fields: List<Field>, constraints: List<Check>, operations: List<Operation> }

fn stored_number(record: Record, name: Str) -> i128 {
  if record.get(name) is some(:number(number)) { number } else { 0 }
}

fn Number.at(self, record: Record) -> i128 {
  match self {
    :literal(number) => number
    :named(name) => stored_number(record, name)
    :sum(a, b) => a.at(record) + b.at(record)
    :scaled(factor, a) => factor * a.at(record)
    :known(names) => names.count(name => record.get(name) is not some(:absent))
  }
}

fn Check.passes(self, record: Record) -> Bool {
  match self {
    :compare(a, "<", b) => a.at(record) < b.at(record)
    :compare(a, "<=", b) => a.at(record) <= b.at(record)
    :compare(a, ">", b) => a.at(record) > b.at(record)
    :compare(a, ">=", b) => a.at(record) >= b.at(record)
    :compare(a, "==", b) => a.at(record) == b.at(record)
    :compare(a, "!=", b) => a.at(record) != b.at(record)
    :is_on(name) => record.get(name) is some(:flag(true))
    :is_present(name) => record.get(name) is not some(:absent)
    :is_option(name, option) => record.get(name) == Value.choice(option)
    :opposite(a) => not a.passes(record)
    :joined(a, "and", b) => a.passes(record) and b.passes(record)
    :joined(a, "or", b) => a.passes(record) or b.passes(record)
    :joined(a, "implies", b) => not a.passes(record) or b.passes(record)
    :compare(_, word, _) | :joined(_, word, _) => panic("there's no operator {word}")
  }
}

// Lists the bounds that a record breaks, and then the constraints.
pub fn Schema.broken_by(self, record: Record) -> List<RuleName> {
  var broken = List<RuleName>()
  for field in @fields {
    if not field.values.any(value => record.get(field.name) == value) {
      broken.push(:bounds(field.name))
    }
  }

  for at, check in @constraints {
    if not check.passes(record) { broken.push(:constraint("rule{at}")) }
  }

  broken
}

pub fn Schema.allows(self, record: Record) -> Bool { @broken_by(record).is_empty() }

// Lists every way to fill in some fields.
fn combinations(fields: [Field]) -> List<Record> {
  [field, ..] = fields else return [Record()]
  var records = List<Record>()
  for rest in combinations(fields[1..]) {
    for value in field.values {
      var record = copy rest
      record[field.name] = value
      records.push(record)
    }
  }

  records
}

pub fn Schema.valid_records(self) -> List<Record> {
  combinations(@fields).filter(record => @allows(record))
}

fn inputs(start: Record, arguments: Record) -> Record {
  Map.of_pairs(
    start.map((name, value) => (name, value)) + arguments.map((name, value) => (name, value))
  )
}

// A writer that read `start` saves its changes into `stored`.
pub fn Operation.save(self, arguments: Record, start: Record, stored: Record) -> Record {
  seen = inputs(start, arguments)
  var record = copy stored
  for change in @changes {
    match change {
      :put(name, value) => record[name] = value
      :calculate(name, number) => record[name] = :number(number.at(seen))
      :copy_from(name, source) => record[name] = seen.get(source) else panic("no such source")
      :increment(name, amount) =>
        record[name] = :number(stored_number(stored, name) + amount.at(seen))
      :decrement(name, amount) =>
        record[name] = :number(stored_number(stored, name) - amount.at(seen))
    }
  }

  record
}

// Lists the arguments with which an operation is accepted from a record.
pub fn Schema.accepted(self, operation: Operation, start: Record) -> List<Record> {
  parameters: List<Field> = if operation.parameter is some(field) { [field] } else { [] }
  combinations(parameters).filter(arguments => {
    passes_guard = operation.guard?.passes(inputs(start, arguments)) else true
    passes_guard and @allows(operation.save(arguments, start, start))
  })
}

// `changed` is the fields whose values the first writer changed.
pub data Race { first: Text, second: Text, changed: List<Text> }

// Tries every valid record, every two operations and all of their arguments.
pub fn Schema.races(self) -> Set<Race> {
  var races = Set<Race>()
  for start in @valid_records() {
    calls = @operations.flat_map(
      operation => @accepted(operation, start).map(given => (operation, given))
    )
    for (first, first_arguments) in calls {
      stored = first.save(first_arguments, start, start)
      changed = start.keys().filter(name => stored.get(name) != start.get(name))
      for (second, second_arguments) in calls {
        if not @allows(second.save(second_arguments, start, stored)) {
          races.add(Race { first: first.name, second: second.name, changed })
        }
      }
    }
  }

  races
}

// The rest writes a schema out in the package's language.

fn Number.source(self) -> Text {
  match self {
    :literal(number) => "{number}"
    :named(name) => name
    :sum(a, b) => "({a.source()} + {b.source()})"
    :scaled(factor, a) => "{factor} * {a.source()}"
    :known(names) => "count({names.map(name => "has {name}").join(", ")})"
  }
}

fn Check.source(self) -> Text {
  match self {
    :compare(a, symbol, b) => "{a.source()} {symbol} {b.source()}"
    :is_on(name) => name
    :is_present(name) => "has {name}"
    :is_option(name, option) => "{name} == '{option}'"
    :opposite(a) => "not {a.source()}"
    :joined(a, word, b) => "({a.source()} {word} {b.source()})"
  }
}

fn Change.source(self) -> Text {
  match self {
    :put(name, :absent) => "remove {name}"
    :put(name, :present) => "set {name}"
    :put(name, :number(number)) => "set {name} to {number}"
    :put(name, :flag(is_on)) => "set {name} to {is_on}"
    :put(name, :choice(option)) => "set {name} to '{option}'"
    :calculate(name, number) => "set {name} to 0 + {number.source()}"
    :copy_from(name, source) => "set {name} to {source}"
    :increment(name, amount) => "increment {name} by {amount.source()}"
    :decrement(name, amount) => "decrement {name} by {amount.source()}"
  }
}

pub fn Schema.source(self) -> Text {
  var text = ""
  for field in @fields { text.add("field {field.name}: {field.declaration}\n") }
  for at, check in @constraints { text.add("constraint rule{at}: {check.source()}\n") }
  for operation in @operations {
    text.add("operation {operation.name}")
    if operation.parameter is some(field) { text.add("({field.name}: {field.declaration})") }
    if operation.guard is some(guard) { text.add(" when {guard.source()}") }
    text.add(": {operation.changes.map(change => change.source()).join(", ")}\n")
  }

  text
}
