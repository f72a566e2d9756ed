// A slow, plain version of what README.md says a schema means. It works on names and values, and
// shares only those types with the package.
import unsafe_together { Record, RuleName, Value }

pub type Kind = range(Int, Int) | flag | choice(List<Text>) | text
pub data Field { name: Text, kind: Kind, is_optional: Bool }

pub type Flag = literal(Bool) | named(Text) | is_present(Text) | opposite(Flag)
pub type Choice = option(Text) | named(Text)

pub type Number =
  | literal(Int)
  | named(Text)
  | sum(Number, Number)
  | difference(Number, Number)
  | negative(Number)
  | product(Number, Number)
  | count(List<Flag>)

// A chain has a symbol between each two of its numbers.
pub type Check =
  | chain(List<Number>, List<Text>)
  | compare_flags(Flag, Text, Flag)
  | compare_choices(Choice, Text, Choice)
  | is_on(Flag)
  | opposite(Check)
  | joined(Check, Text, Check)

// `calculate` and `decide` aren't given just a name, which is what `copy_from` is for.
pub type Change =
  | put(Text, Value)
  | calculate(Text, Number)
  | decide(Text, Flag)
  | copy_from(Text, Text)
  | increment(Text, Number)
  | decrement(Text, Number)

pub data Operation {
  name: Text,
  parameters: List<Field>,
  guard: Check?,
  compares: List<Text> = [],
  recheck: Check? = none,
  changes: List<Change>,
}

pub data Schema {
  fields: List<Field>,
  constraints: List<Check>,
  operations: List<Operation>,
  enforced: List<RuleName> = [],
  costly: List<Text> = [],
}

fn Field.is_allowed_in(self, record: Record) -> Bool {
  value = record.get(@name) else return false
  match (@kind, value) {
    (_, :absent) => @is_optional
    (:range(low, high), :number(number)) => low <= number <= high
    (:choice(options), :choice(option)) => options.has(option)
    (:flag, :flag(_)) | (:text, :present) => true
    else => false
  }
}

fn Field.is_wide(self) -> Bool { @kind is :range(low, high) and i128(high) - low > 5 }

// Whether `races` tries everything, and not just a sample.
pub fn Schema.is_small(self) -> Bool {
  fields = @fields + @operations.flat_map(operation => operation.parameters)
  not fields.any(field => field.is_wide())
}

// Lists all that a field can hold, or for a wide range, two numbers at each end and in the middle.
pub fn Field.values(self) -> List<Value> {
  present: List<Value> = match @kind {
    :range(low, high) if @is_wide() => {
      middle = Int((i128(low) + high) / 2)
      [low, low + 1, middle, middle + 1, high - 1, high].map(number => Value.number(number))
    }
    :range(low, high) => List.filled_by(high - low + 1, offset => Value.number(low + offset))
    :flag => [:flag(false), :flag(true)]
    :choice(options) => options.map(option => Value.choice(option))
    :text => [:present]
  }

  if @is_optional { present + [:absent] } else { present }
}

fn stored_number(record: Record, name: Str) -> i128 {
  if record.get(name) is some(:number(number)) { number } else { 0 }
}

fn Flag.is_on(self, record: Record) -> Bool {
  match self {
    :literal(is_on) => is_on
    :named(name) => record.get(name) is some(:flag(true))
    :is_present(name) => record.get(name) is not some(:absent)
    :opposite(a) => not a.is_on(record)
  }
}

fn Choice.at(self, record: Record) -> Value {
  match self {
    :option(option) => :choice(option)
    :named(name) => record.get(name) else panic("no such choice")
  }
}

fn Number.at(self, record: Record) -> i128 {
  match self {
    :literal(number) => number
    :named(name) => stored_number(record, name)
    :sum(a, b) => a.at(record) + b.at(record)
    :difference(a, b) => a.at(record) - b.at(record)
    :negative(a) => -a.at(record)
    :product(a, b) => a.at(record) * b.at(record)
    :count(flags) => flags.count(flag => flag.is_on(record))
  }
}

fn compare(a: i128, symbol: Str, b: i128) -> Bool {
  match symbol {
    "<" => a < b
    "<=" => a <= b
    ">" => a > b
    ">=" => a >= b
    "==" => a == b
    "!=" => a != b
    else => panic("there's no comparison {symbol}")
  }
}

fn Check.passes(self, record: Record) -> Bool {
  match self {
    :chain(numbers, symbols) => {
      for at, symbol in symbols {
        if not compare(numbers[at].at(record), symbol, numbers[at + 1].at(record)) { return false }
      }

      true
    }
    :compare_flags(a, symbol, b) => (a.is_on(record) == b.is_on(record)) == (symbol == "==")
    :compare_choices(a, symbol, b) => (a.at(record) == b.at(record)) == (symbol == "==")
    :is_on(flag) => flag.is_on(record)
    :opposite(a) => not a.passes(record)
    :joined(a, "and", b) => a.passes(record) and b.passes(record)
    :joined(a, "or", b) => a.passes(record) or b.passes(record)
    :joined(a, "implies", b) => not a.passes(record) or b.passes(record)
    :joined(a, "iff", b) => a.passes(record) == b.passes(record)
    :joined(_, word, _) => panic("there's no operator {word}")
  }
}

// Lists the bounds that a record breaks, and then the constraints.
pub fn Schema.broken_by(self, record: Record) -> List<RuleName> {
  var broken = List<RuleName>()
  for field in @fields {
    if not field.is_allowed_in(record) { broken.push(:bounds(field.name)) }
  }

  for at, check in @constraints {
    if not check.passes(record) { broken.push(:constraint("rule{at}")) }
  }

  broken
}

pub fn Schema.allows(self, record: Record) -> Bool { @broken_by(record).is_empty() }

// Lists every way to fill in some fields.
fn combinations(fields: [Field]) -> List<Record> {
  [field, ..] = fields else return [Record()]
  var records = List<Record>()
  for rest in combinations(fields[1..]) {
    for value in field.values() {
      var record = copy rest
      record[field.name] = value
      records.push(record)
    }
  }

  records
}

pub fn Schema.valid_records(self) -> List<Record> {
  combinations(@fields).filter(record => @allows(record))
}

fn inputs(start: Record, arguments: Record) -> Record {
  Map.of_pairs(
    start.map((name, value) => (name, value)) + arguments.map((name, value) => (name, value))
  )
}

// A writer that read `start` saves its changes into `stored`.
pub fn Operation.save(self, arguments: Record, start: Record, stored: Record) -> Record {
  seen = inputs(start, arguments)
  var record = copy stored
  for change in @changes {
    match change {
      :put(name, value) => record[name] = value
      :calculate(name, number) => record[name] = :number(number.at(seen))
      :decide(name, flag) => record[name] = :flag(flag.is_on(seen))
      :copy_from(name, source) => record[name] = seen.get(source) else panic("no such source")
      :increment(name, amount) =>
        record[name] = :number(stored_number(stored, name) + amount.at(seen))
      :decrement(name, amount) =>
        record[name] = :number(stored_number(stored, name) - amount.at(seen))
    }
  }

  record
}

// Whether the arguments are within their bounds, and the `when` and the recheck hold.
pub fn Operation.is_permitted(self, arguments: Record, start: Record) -> Bool {
  @parameters.all(parameter => parameter.is_allowed_in(arguments))
    and (@guard?.passes(inputs(start, arguments)) else true)
    and @passes_recheck(arguments, start)
}

pub fn Operation.passes_recheck(self, arguments: Record, record: Record) -> Bool {
  @recheck?.passes(inputs(record, arguments)) else true
}

// Whether a safeguard stops a writer that read `start` from saving into `stored`.
pub fn Schema.refuses(
  self,
  operation: Operation,
  arguments: Record,
  start: Record,
  stored: Record,
) -> Bool {
  operation.compares.any(name => stored.get(name) != start.get(name))
    or not operation.passes_recheck(arguments, stored)
    or @broken_by(operation.save(arguments, start, stored)).any(rule => @enforced.has(rule))
}

pub fn Schema.accepts(self, operation: Operation, arguments: Record, start: Record) -> Bool {
  operation.is_permitted(arguments, start) and @allows(operation.save(arguments, start, start))
}

// Lists the arguments with which an operation is accepted from a record. Those that leave the same
// record save the same changes, so they're grouped. Only a recheck can tell them apart.
fn Schema.accepted(self, operation: Operation, start: Record) -> List<List<Record>> {
  combinations(operation.parameters)
    .filter(arguments => @accepts(operation, arguments, start))
    .group_by(arguments => operation.save(arguments, start, start).values())
    .values()
}

// Whether a writer with any of a group of arguments can save into `stored`, and leave it invalid.
fn Schema.is_broken_by(
  self,
  operation: Operation,
  group: [Record],
  start: Record,
  stored: Record,
) -> Bool {
  not @allows(operation.save(group[0], start, stored))
    and group.any(arguments => not @refuses(operation, arguments, start, stored))
}

pub fn Schema.ever_accepted(self) -> List<Text> {
  records = @valid_records()
  @operations
    .filter(operation => records.any(start => not @accepted(operation, start).is_empty()))
    .map(operation => operation.name)
}

// `changed` is the fields whose values the first writer changed.
pub data Race { first: Text, second: Text, changed: List<Text> }

// Tries every valid record, every two operations and all of their arguments, from `Field.values`.
pub fn Schema.races(self) -> Set<Race> {
  var races = Set<Race>()
  for start in @valid_records() {
    calls = @operations.flat_map(
      operation => @accepted(operation, start).map(given => (operation, given))
    )
    for (first, first_group) in calls {
      stored = first.save(first_group[0], start, start)
      changed = changed_fields(start, stored)
      for (second, second_group) in calls {
        if @is_broken_by(second, second_group, start, stored) {
          races.add(Race { first: first.name, second: second.name, changed })
        }
      }
    }
  }

  races
}

// Lists records that differ from an empty one in a single name. Expressions are linear, so one that
// has the same value in all of these has it everywhere.
fn probes(scope: [Field]) -> List<Record> {
  empty = Map.of(scope, field => (field.name, Value.absent))
  scope.flat_map(field => {
    values: List<Value> = [:absent, :number(0), :number(1), :flag(true)]
    values.map(value => inputs(empty, Map.of_pairs([(field.name, value)])))
  })
}

fn Change.target(self) -> Text {
  match self {
    :put(name, _) | :calculate(name, _) | :decide(name, _) | :copy_from(name, _) => name
    :increment(name, _) | :decrement(name, _) => name
  }
}

// Returns the one value that a change gives, or none if it could give any.
fn Change.only_value(self, scope: [Field]) -> Value? {
  values: List<Value> = match self {
    :put(_, value) => [value]
    :calculate(_, number) => probes(scope).map(probe => Value.number(number.at(probe)))
    :decide(_, flag) => probes(scope).map(probe => Value.flag(flag.is_on(probe)))
    :copy_from(_, _) | :increment(_, _) | :decrement(_, _) => return none
  }

  if values.all(value => value == values[0]) { values[0] } else { none }
}

// Lists the fields in which a record has a value that no operation's change could give.
pub fn Schema.beyond_changes(self, record: Record) -> List<Text> {
  record.keys().filter(name => not @operations.any(operation => {
    operation.changes.any(
      change => change.target() == name
        and (change.only_value(operation.parameters + @fields) else record[name]) == record[name]
    )
  }))
}

pub fn changed_fields(start: Record, stored: Record) -> List<Text> {
  start.keys().filter(name => stored.get(name) != start.get(name))
}

// `changed` is the fields that aren't as the writer read them.
pub data LateSave { operation: Text, changed: List<Text> }

// Tries every operation and all of its arguments, from every valid record on top of every other.
pub fn Schema.harmful_late_saves(self) -> Set<LateSave> {
  records = @valid_records()
  beyond = records.map(record => @beyond_changes(record))
  var harmful = Set<LateSave>()
  for start in records {
    calls = @operations.flat_map(
      operation => @accepted(operation, start).map(given => (operation, given))
    )
    for at, stored in records {
      if beyond[at].any(name => stored.get(name) != start.get(name)) { continue }
      changed = changed_fields(start, stored)
      for (operation, group) in calls {
        if @is_broken_by(operation, group, start, stored) {
          harmful.add(LateSave { operation: operation.name, changed })
        }
      }
    }
  }

  harmful
}
