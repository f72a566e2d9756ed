// Gives a made-up schema some safeguards.
import random { Rng }
import unsafe_together { RuleName }
import ../support/plain { Check, Number, Operation, Schema }

// Returns the schema as it is, or else with safeguards, so that a test can try both.
pub fn guarded_if(is_guarded: Bool, seed: u64, schema: Schema) -> Schema {
  if is_guarded { guarded(seed, schema) } else { schema }
}

pub fn guarded(seed: u64, schema: Schema) -> Schema {
  // The same seed made the schema, and these choices shouldn't echo those.
  var rng = random.new(~seed), enforced = List<RuleName>()
  for field in schema.fields {
    if rng.below(5) == 0 { enforced.push(:bounds(field.name)) }
  }

  for at in 0..schema.constraints.size {
    if rng.below(5) == 0 { enforced.push(:constraint("rule{at}")) }
  }

  var operations = copy schema.operations
  for edit operation in operations {
    for field in schema.fields {
      if rng.below(8) == 0 { operation.compares.push(field.name) }
    }

    rng.shuffle(edit operation.compares)
    if rng.below(2) == 0 { operation.recheck = any_recheck(edit rng, schema, operation) }
  }

  Schema { ..schema, operations, enforced }
}

// These are what people do recheck: their `when`, part of a constraint, or room for an argument.
fn any_recheck(edit rng: Rng, schema: Schema, operation: Operation) -> Check? {
  constraint = schema.constraints[rng.below(schema.constraints.size)]
  match rng.below(4) {
    0 => operation.guard
    1 if constraint is :joined(left, _, right) => if rng.below(3) == 0 { left } else { right }
    else => {
      numbers = (operation.parameters + schema.fields).filter(field => field.kind is :range(_, _))
      if numbers.is_empty() { return constraint }
      sum = Number.sum(:named(numbers[0].name), :literal(rng.below(3) - 1))
      other = Number.named(numbers[1 + rng.below(numbers.size - 1)].name)
      :chain([sum, other], [["<=", ">=", "!="][rng.below(3)]])
    }
  }
}
