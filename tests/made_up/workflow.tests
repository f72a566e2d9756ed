// Makes up schemas in which each operation belongs to one stage of a workflow. Few of their pairs
// can start from the same record, so late saves do far more of the harm than in generator.tests.
import random { Rng }
import ../support/plain { Change, Check, Field, Operation, Schema }

const stages: List<Text> = ["draft", "review", "live"]

fn any_stage(edit rng: Rng) -> Text { stages[rng.below(stages.size)] }

fn is_at(stage: Str) -> Check { :compare_choices(:named("status"), "==", :option(stage)) }

fn requirement(edit rng: Rng) -> Check {
  match rng.below(4) {
    0 => :is_on(:is_present("photo"))
    1 => :chain([:named("a"), :literal(1)], ["<="])
    2 => :chain([:named("a"), :named("b")], ["=="])
    else => :chain([:sum(:named("a"), :named("b")), :literal(2)], [">="])
  }
}

fn changes(edit rng: Rng) -> List<Change> {
  name: Text = if rng.below(2) == 0 { "a" } else { "b" }
  match rng.below(10) {
    0 => [:put("photo", :absent)]
    1 => [:put(name, :number(rng.below(3)))]
    2 => [:increment(name, :literal(1))]
    3 => [:decrement(name, :literal(1))]
    4 => [:increment("a", :literal(1)), :increment("b", :literal(1))]
    else => [:put("status", :choice(any_stage(edit rng)))]
  }
}

pub fn generate_workflow(seed: u64) -> Schema {
  var rng = random.new(seed), constraints = List<Check>(), operations = List<Operation>()
  fields: List<Field> = [
    Field { name: "status", kind: :choice(stages), is_optional: false },
    Field { name: "a", kind: :range(0, 2), is_optional: false },
    Field { name: "b", kind: :range(0, 2), is_optional: rng.below(4) == 0 },
    Field { name: "photo", kind: :text, is_optional: true },
  ]

  for _ in 0..=rng.below(3) {
    needed = requirement(edit rng)
    stage = is_at(any_stage(edit rng))
    constraints.push(if rng.below(4) == 0 { needed } else { :joined(stage, "implies", needed) })
  }

  for at in 0..7 {
    guard = is_at(any_stage(edit rng))
    operations.push(Operation { name: "op{at}", parameters: [], guard, changes: changes(edit rng) })
  }

  Schema { fields, constraints, operations }
}
