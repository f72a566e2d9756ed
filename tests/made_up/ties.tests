// Makes up schemas whose flags are tied to each other, and change together. One field can stand in
// for another far more often than in generator.tests.
import random { Rng }
import ../support/plain { Change, Check, Field, Flag, Operation, Schema, changed_fields }

const names: List<Text> = ["a", "b", "c", "d", "e", "f"]

fn either_way(edit rng: Rng, name: Str) -> Flag {
  if rng.below(2) == 0 { :named(name) } else { :opposite(:named(name)) }
}

// A record with every flag off meets each of these.
fn any_tie(edit rng: Rng) -> Check {
  var order = copy names
  rng.shuffle(edit order)
  one = Flag.named(order[0])
  other = Flag.named(order[1])
  match rng.below(5) {
    0 => :compare_flags(one, "==", other)
    1 => :chain([:count([one]), :count([other, :named(order[2])])], ["=="])
    else => :joined(:is_on(one), "implies", :is_on(either_way(edit rng, order[1])))
  }
}

pub fn generate_ties(seed: u64) -> Schema {
  var rng = random.new(seed), constraints = List<Check>(), operations = List<Operation>()
  fields = names.map(name => Field { name, kind: :flag, is_optional: false })
  for _ in 0..3 + rng.below(2) { constraints.push(any_tie(edit rng)) }

  // Each operation takes one valid record to another, so that it's likely to be accepted.
  records = Schema { fields, constraints, operations: [] }.valid_records()
  for at in 0..4 {
    before = records[rng.below(records.size)]
    after = records[rng.below(records.size)]
    changes = changed_fields(before, after).map(name => Change.put(name, after[name]))
    if changes.is_empty() { continue }
    name = names[rng.below(names.size)]
    guard = Check.compare_flags(:named(name), "==", :literal(before[name] is :flag(true)))
    operations.push(Operation { name: "op{at}", parameters: [], guard, changes })
  }

  Schema { fields, constraints, operations }
}
