// What a schema says, in terms of slots (see field.stet).
import ../solver/condition { Condition }
import ../solver/linear { Linear }
import ./field { Field }

// A field's bounds are known by the field's name.
pub type RuleName = bounds(Text) | constraint(Text)

// A valid record meets every rule. The condition's variables are the record's slots.
pub data Rule { name: RuleName, condition: Condition }

pub type Write = set(Linear) | add(Linear)

// The variables in the guard and the writes are the operation's inputs: its arguments' slots, and
// then those of the record that it read. The guard includes the parameters' bounds.
pub data Operation {
  name: Text,
  parameters: List<Field>,
  guard: Condition,
  writes: Map<Size, Write>,
}

pub data Model {
  fields: List<Field> = [],
  rules: List<Rule> = [],
  operations: List<Operation> = [],
}
