// What a schema says, in terms of slots (see field.stet).
import ../solver/condition { Condition }
import ../solver/linear { Linear }
import ./field { Field, are_unambiguous, keeps_to_ints, presence_slot, value_slot }

// A field's bounds are known by the field's name.
pub type RuleName = bounds(Text) | constraint(Text)

// A valid record meets every rule. The condition's variables are the record's slots. The store
// refuses any save that would break one that's enforced.
pub data Rule { name: RuleName, condition: Condition, is_enforced: Bool }

pub type Write = set(Linear) | add(Linear)

// The variables in the guard and the writes are the operation's inputs: its arguments' slots, and
// then those of the record that it read. The guard includes the parameters' bounds and the recheck.
//
// To save, it has to find the fields at the positions in `compares` as it read them. Its recheck
// has to hold too, with the stored record in place of the one that it read.
pub data Operation {
  name: Text,
  parameters: List<Field>,
  guard: Condition,
  compares: List<Size>,
  recheck: Condition?,
  writes: Map<Size, Write>,
}

// Whether one of the operation's changes is to the field at this position.
pub fn Operation.writes_field(self, position: Size) -> Bool {
  @writes.has(value_slot(position)) or @writes.has(presence_slot(position))
}

// The same, for claims.
pub spec fn Operation.may_change(self, position: Int) -> Bool {
  @writes.has(2 * position) or @writes.has(2 * position + 1)
}

// `costly` has the positions of the fields that are a poor choice to compare.
pub data Model {
  fields: List<Field> = [],
  costly: Set<Size> = Set(),
  rules: List<Rule> = [],
  operations: List<Operation> = [],
}

pub fn Model.has_safeguards(self) -> Bool {
  @rules.any(rule => rule.is_enforced)
    or @operations.any(
      operation => not operation.compares.is_empty() or operation.recheck is not none
    )
}

// Whether the names in a report can be traced back to what they stand for.
pub spec fn Model.is_unambiguous(self) -> Bool {
  are_unambiguous(@fields)
    and @operations.all_distinct(operation => operation.name)
    and every operation in @operations { are_unambiguous(operation.parameters) }
}

// Whether each field has a rule that says just what its declaration does.
pub spec fn Model.has_bounds(self) -> Bool {
  every position, field in @fields {
    any rule in @rules { rule.is_bounds_of(field, position) }
  }
}

// Whether a writer that's accepted would pass its recheck, if it found the record that it read.
pub spec fn Operation.guards_recheck(self) -> Bool {
  every inputs: [Int] {
    if @guard.holds(inputs) and @recheck is some(condition) { condition.holds(inputs) }
  }
}

pub spec fn Rule.is_bounds_of(self, field: Field, position: Int) -> Bool {
  @name == :bounds(field.name)
    and keeps_to_ints(@condition, position)
    and every record: [Int] { @condition.holds(record) == field.allows(position, record) }
}
