import ../schema/parser

// Looks for harm from a late save of the first operation.
fn outcome_in(schema: Str, compared: [Size] = [], max_steps: Size = 100_000) -> LateOutcome {
  model = parser.parse(schema)
  outcome(model, model.operations[0], compared, Effort { max_steps })
}

const booking = "field seats: 0 to 9 operation book when seats == 3: increment seats"

test "a late increment can pass a bound, unless the field is compared" {
  expect outcome_in(booking) == :harmful([3, 1, 9, 1])
  expect outcome_in(booking, [0]) == :harmless
}

test "a search that runs out of steps says so" {
  expect outcome_in(booking, max_steps: 0) == :unknown(:out_of_steps)
}

// Whether a late `publish` can do harm, if this is the only other change.
fn can_hurt_publish(change: Str) -> Bool {
  found = outcome_in("""
    field is_live: flag
    field price: optional 0 to 9
    field photo: optional text
    field spare: 5 to 5
    field backup: text
    constraint presentable: is_live implies price >= 3 and has photo
    operation publish: set is_live to true
    operation other: {change}
    """)

  expect found is not :unknown(_)
  found is :harmful(_)
}

test can_hurt_publish {
  "set is_live to false"           => false
  "set price to 3"                 => false
  "set price to 1 + 2"             => false
  "set price to spare - spare + 3" => false
  "set price to 2"                 => true
  "set price to 10"                => false
  "remove price"                   => true
  "set price to spare"             => true
  "increment price"                => true
  "set photo"                      => false
  "set photo to backup"            => true
  "remove photo"                   => true
}

test "comparing one field can pin down another, since the stored record is valid" {
  schema = """
    field seats: 0 to 9
    field tickets: 0 to 9
    field is_small: flag
    constraint matched: seats == tickets
    constraint fits: is_small implies seats <= 4
    operation shrink: set is_small to true
    operation book: increment seats, increment tickets
    """

  expect outcome_in(schema) is :harmful(_)
  expect outcome_in(schema, [each(0, 1)]) == :harmless
}
