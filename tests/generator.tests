// Makes up schemas that are small enough to check by trying everything.
import random { Rng }
import unsafe_together { Value }
import ./plain { Change, Check, Field, Number, Operation, Schema }

pub fn generate(seed: u64) -> Schema {
  var rng = random.new(seed)
  fields: List<Field> = [
    number_field(edit rng, "a"),
    number_field(edit rng, "b"),
    perhaps_optional(edit rng, "paid", "flag", [:flag(false), :flag(true)]),
    perhaps_optional(edit rng, "status", "'new' | 'old'", [:choice("new"), :choice("old")]),
    Field { name: "email", declaration: "optional text", values: [:absent, :present] },
  ]

  var constraints = List<Check>(), operations = List<Operation>()
  for _ in 0..=rng.below(2) { constraints.push(check(edit rng, ["a", "b"], 2)) }
  for at in 0..3 { operations.push(operation(edit rng, "op{at}", fields)) }
  Schema { fields, constraints, operations }
}

fn pick(edit rng: Rng, words: [Str]) -> Text { words[rng.below(words.size)] }

fn perhaps_optional(edit rng: Rng, name: Str, kind: Str, values: [Value]) -> Field {
  if rng.below(3) > 0 { return Field { name, declaration: kind, values } }
  Field { name, declaration: "optional {kind}", values: values + [:absent] }
}

fn number_field(edit rng: Rng, name: Str) -> Field {
  low = rng.below(4) - 2
  count = 1 + rng.below(4)
  values = List.filled_by(count, offset => Value.number(low + offset))
  perhaps_optional(edit rng, name, "{low} to {low + count - 1}", values)
}

fn number(edit rng: Rng, names: [Str], depth: Int) -> Number {
  match rng.below(if depth == 0 { 6 } else { 9 }) {
    0 | 1 => :literal(rng.below(5) - 2)
    2..=4 => :named(pick(edit rng, names))
    5 => :known(["email", pick(edit rng, names)])
    6 => :scaled(rng.below(7) - 3, number(edit rng, names, depth - 1))
    else => :sum(number(edit rng, names, depth - 1), number(edit rng, names, depth - 1))
  }
}

fn check(edit rng: Rng, names: [Str], depth: Int) -> Check {
  match rng.below(if depth == 0 { 6 } else { 14 }) {
    0..=2 => {
      symbol = pick(edit rng, ["<", "<=", ">", ">=", "==", "!="])
      :compare(number(edit rng, names, 2), symbol, number(edit rng, names, 1))
    }
    3 => :is_on("paid")
    4 => :is_present(pick(edit rng, ["a", "paid", "status", "email", "email"]))
    5 => :is_option("status", pick(edit rng, ["new", "old"]))
    6 => :opposite(check(edit rng, names, depth - 1))
    else => {
      word = pick(edit rng, ["and", "or", "or", "implies"])
      :joined(check(edit rng, names, depth - 1), word, check(edit rng, names, depth - 1))
    }
  }
}

fn operation(edit rng: Rng, name: Str, fields: [Field]) -> Operation {
  parameter: Field? = if rng.below(2) == 0 { number_field(edit rng, "n") } else { none }
  names: List<Str> = if parameter is none { ["a", "b"] } else { ["a", "b", "n", "n"] }
  guard: Check? = if rng.below(3) == 0 { check(edit rng, names, 1) } else { none }

  var targets = copy fields, changes = List<Change>()
  rng.shuffle(edit targets)
  for field in targets[..1 + rng.below(3)] { changes.push(change(edit rng, field, names)) }
  Operation { name, parameter, guard, changes }
}

fn change(edit rng: Rng, field: Field, names: [Str]) -> Change {
  match rng.below(if field.name is "a" | "b" { 5 } else { 1 }) {
    0 => :put(field.name, field.values[rng.below(field.values.size)])
    1 => :calculate(field.name, number(edit rng, names, 1))
    2 => :copy_from(field.name, pick(edit rng, names))
    3 => :increment(field.name, number(edit rng, names, 0))
    else => :decrement(field.name, number(edit rng, names, 0))
  }
}
