// A record is modeled as a list of whole numbers, called slots. Each field has two: its value, and
// then 1 if it's present or 0 if it isn't. An absent field's value is 0.
import ../solver/condition { Condition, at_least, equal }
import ../solver/linear { Linear, constant, coordinate, variable }

// A flag's value is 0 or 1, and a choice's is its option's position, counted from 1. A text's is
// always 0, since only its presence is tracked.
pub type Kind = number(Int, Int) | flag | choice(List<Text>) | text

// An operation's parameters are Fields too.
pub data Field { name: Text, kind: Kind, is_optional: Bool = false }

// Whether a name or an option always picks out just one thing.
pub spec fn are_unambiguous(fields: [Field]) -> Bool {
  fields.all_distinct(field => field.name) and every field in fields { field.kind.is_unambiguous() }
}

pub spec fn Kind.is_unambiguous(self) -> Bool {
  if self is :choice(options) { options.all_distinct(option => option) } else { true }
}

// Whether the declaration of the field at this position allows what's in its two slots.
pub spec fn Field.allows(self, position: Int, slots: [Int]) -> Bool {
  value = coordinate(slots, 2 * position)
  presence = coordinate(slots, 2 * position + 1)
  if presence == 0 { return @is_optional and value == 0 }
  presence == 1 and match @kind {
    :number(low, high) => low <= value <= high
    :flag => value == 0 or value == 1
    :choice(options) => 1 <= value <= options.size
    :text => value == 0
  }
}

// Slots that may hold numbers of any size, as a proof's can once it has added to them.
pub spec data Unlimited { slots: List<Int> }

// Whether a condition only holds if both of a field's slots fit in 64 bits.
pub spec fn keeps_to_ints(condition: Condition, position: Int) -> Bool {
  every record: Unlimited {
    if condition.holds(record.slots) {
      is_int(coordinate(record.slots, 2 * position))
        and is_int(coordinate(record.slots, 2 * position + 1))
    }
  }
}

pub spec fn is_int(number: Int) -> Bool { Int.min_value() <= number <= Int.max_value() }

pub fn value_slot(position: Size) -> Size { 2 * position }

pub fn presence_slot(position: Size) -> Size { 2 * position + 1 }

pub fn position_of(slot: Size) -> Size { slot / 2 }

pub fn slot_count(fields: [Field]) -> Size { 2 * fields.size }

// The condition that the field at this position holds something that its declaration allows.
pub fn Field.bounds(self, position: Size) -> Condition {
  claim if succeeds {
    every point: [Int] { result.holds(point) == @allows(position, point) }
  }

  claim if succeeds { keeps_to_ints(result, position) }

  value = variable(value_slot(position))
  presence = variable(presence_slot(position))
  (low, high) = match @kind {
    :number(least, most) => (least, most)
    :flag => (0, 1)
    :choice(options) => (1, options.size)
    :text => (0, 0)
  }

  present: Condition = :all_of([equal(presence, constant(1)), between(value, low, high)])
  if not @is_optional { return present }

  // The two ranges follow from the last part, but the solver can use them without making a choice.
  absent: Condition = :all_of([equal(presence, constant(0)), equal(value, constant(0))])
  :all_of([
    between(presence, 0, 1),
    between(value, min(low, 0), max(high, 0)),
    :any_of([absent, present]),
  ])
}

fn between(sum: Linear, low: Int, high: Int) -> Condition {
  :all_of([at_least(sum, constant(low)), at_least(constant(high), sum)])
}
