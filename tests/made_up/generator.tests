// Makes up schemas that have few enough fields to check by trying their values.
import random { Rng }
import ../support/plain { Change, Check, Choice, Field, Flag, Kind, Number, Operation, Schema }

const options: List<Text> = ["new", "old"]

// A tiny schema's numbers are all near 0. In the others they're also near one or two distant
// landmarks. A far schema's ranges are still short, and a wide one's run between landmarks.
pub type Scale = tiny | far | wide

const distant: List<Int> = [
  100,
  -1_000,
  1_000_000,
  1 << 32,
  -1_000_000_000_000,
  1 << 62,
  Int.max_value(),
  Int.min_value(),
]

// `scope` is what an expression may name.
type Generator { rng: Rng, scale: Scale, landmarks: List<Int> = [0], scope: List<Field> = [] }

pub fn generate(seed: u64, scale: Scale) -> Schema {
  var generator = Generator { rng: random.new(seed), scale }
  generator.schema()
}

fn Generator.schema(edit self) -> Schema {
  if @scale is not :tiny {
    for _ in 0..=@rng.below(2) { @landmarks.push(distant[@rng.below(distant.size)]) }
  }

  fields: List<Field> = [
    @field("a", @range()),
    @field("b", @range()),
    @field("paid", :flag),
    @field("status", :choice(options)),
    Field { name: "email", kind: :text, is_optional: true },
  ]

  @scope = fields
  var constraints = List<Check>(), operations = List<Operation>()
  for _ in 0..=@rng.below(2) { constraints.push(@whole_check(2)) }
  for at in 0..3 { operations.push(@operation("op{at}", fields)) }
  Schema { fields, constraints, operations }
}

fn Generator.one_in(edit self, count: Int) -> Bool { @rng.below(count) == 0 }

fn Generator.pick(edit self, words: [Str]) -> Text { words[@rng.below(words.size)] }

fn Generator.field(edit self, name: Str, kind: Kind) -> Field {
  Field { name, kind, is_optional: @one_in(3) }
}

fn Generator.near_landmark(edit self) -> Int {
  @landmarks[@rng.below(@landmarks.size)].saturating_add(@rng.below(5) - 2)
}

fn Generator.range(edit self) -> Kind {
  one = @near_landmark()
  other = if @scale is :wide { @near_landmark() } else { one.saturating_add(@rng.below(7) - 3) }
  :range(min(one, other), max(one, other))
}

fn Generator.literal(edit self) -> Number { :literal(@near_landmark()) }

fn Generator.factor(edit self) -> Number {
  size = if @scale is not :tiny and @one_in(4) { 1_000 } else { 3 }
  :literal(@rng.below(2 * size + 1) - size)
}

// Picks something of this kind. Any range will do for a range.
fn Generator.name_of(edit self, kind: Kind) -> Text {
  fitting = @scope.filter(
    field => field.kind == kind or (field.kind is :range(_, _) and kind is :range(_, _))
  )
  fitting[@rng.below(fitting.size)].name
}

fn Generator.flag(edit self) -> Flag {
  match @rng.below(12) {
    0 => :literal(@one_in(2))
    1..=4 => :named(@name_of(:flag))
    5..=6 => :is_present(@name_of(:text))
    7..=9 => :is_present(@scope[@rng.below(@scope.size)].name)
    else => :opposite(@flag())
  }
}

fn Generator.number(edit self, depth: Int) -> Number {
  match @rng.below(if depth == 0 { 6 } else { 11 }) {
    0 | 1 => @literal()
    2..=4 => :named(@name_of(:range(0, 0)))
    5 => :count(List.filled_by(1 + @rng.below(3), _ => @flag()))
    6 => :product(@factor(), @number(depth - 1))
    7 => :product(@number(depth - 1), @factor())
    8 => :negative(@number(depth - 1))
    9 => :sum(@number(depth - 1), @number(depth - 1))
    else => :difference(@number(depth - 1), @number(depth - 1))
  }
}

fn Generator.chain(edit self) -> Check {
  var numbers: List<Number> = [@number(2)], symbols = List<Text>()
  while symbols.is_empty() or @one_in(4) {
    symbols.push(@pick(["<", "<=", ">", ">=", "==", "!="]))
    numbers.push(@number(1))
  }

  :chain(numbers, symbols)
}

fn Generator.choice_comparison(edit self) -> Check {
  symbol = @pick(["==", "!="])
  named = Choice.named(@name_of(:choice(options)))
  option = Choice.option(options[@rng.below(options.size)])
  match @rng.below(4) {
    0 => :compare_choices(named, symbol, :named("status"))
    1 => :compare_choices(option, symbol, named)
    else => :compare_choices(named, symbol, option)
  }
}

fn Generator.check(edit self, depth: Int) -> Check {
  match @rng.below(if depth == 0 { 7 } else { 16 }) {
    0..=2 => @chain()
    3 | 4 => :is_on(@flag())
    5 => @choice_comparison()
    6 => :compare_flags(@flag(), @pick(["==", "!="]), @flag())
    7 => :opposite(@check(depth - 1))
    else => :joined(@check(depth - 1), @pick(["and", "or", "or", "implies"]), @check(depth - 1))
  }
}

// Only a whole constraint or guard can be an `iff`.
fn Generator.whole_check(edit self, depth: Int) -> Check {
  if @one_in(5) { :joined(@check(depth - 1), "iff", @check(1)) } else { @check(depth) }
}

fn Generator.parameter(edit self, name: Str) -> Field {
  kind: Kind = match @rng.below(6) {
    0 => :flag
    1 => :choice(options)
    2 => :text
    else => @range()
  }

  @field(name, kind)
}

fn Generator.operation(edit self, name: Str, fields: [Field]) -> Operation {
  count = [0, 0, 0, 1, 1, 1, 2, 2, 3][@rng.below(9)]
  parameters = List.filled_by(count, at => @parameter("given{at}"))

  // Listing the parameters twice has them used more often.
  @scope = parameters + parameters + fields
  guard: Check? = if @one_in(3) { @whole_check(1) } else { none }

  var targets = copy fields
  @rng.shuffle(edit targets)
  changes = targets[..1 + @rng.below(3)].map(field => @change(field))
  Operation { name, parameters, guard, changes }
}

fn Generator.change(edit self, field: Field) -> Change {
  values = field.values()
  match (field.kind, @rng.below(5)) {
    (:range(_, _), 0) => match @number(1) {
      :named(source) => :copy_from(field.name, source)
      number => :calculate(field.name, number)
    }
    (:range(_, _), 1) => :increment(field.name, @number(@rng.below(2)))
    (:range(_, _), 2) => :decrement(field.name, @number(@rng.below(2)))
    (:flag, 0 | 1) => match @flag() {
      :named(source) => :copy_from(field.name, source)
      flag => :decide(field.name, flag)
    }
    (_, 2 | 3) => :copy_from(field.name, @name_of(field.kind))
    else => :put(field.name, values[@rng.below(values.size)])
  }
}
