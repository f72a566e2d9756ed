import ../schema/parser

// Races the first operation against the last.
fn race_in(schema: Str, max_steps: Size = 100_000) -> List<Int>? {
  model = parser.parse(schema)
  last = model.operations[model.operations.size - 1]
  find_race(model, model.operations[0], last, [], Effort { max_steps })
}

test "two increments can pass a bound that each stays within" {
  expect race_in("field seats: 0 to 1_000_000 operation book: increment seats") == [999_999, 1]
}

test "two sets can't, even though one update is lost" {
  expect race_in("field seats: 0 to 1_000_000 operation book: set seats to seats + 1") is none
}

test "the order of saving matters" {
  fill = "operation fill: set seats to 9"
  book = "operation book: increment seats"
  expect race_in("field seats: 0 to 9 {fill} {book}") is not none
  expect race_in("field seats: 0 to 9 {book} {fill}") is none
}

test "a guard is checked against the old record" {
  expect race_in("field seats: 0 to 9 operation book when seats < 8: increment seats") is none
  expect race_in("field seats: 0 to 9 operation book when seats < 9: increment seats") == [8, 1]
}

test "operations that both move away from a limit are safe, over huge ranges" {
  expect race_in("""
    field stock: 0 to 9223372036854775807
    field reserved: 0 to 9223372036854775807
    constraint covered: reserved <= stock
    operation restock(delivered: 1 to 1_000_000_000): increment stock by delivered
    operation release(freed: 1 to 1_000_000_000): decrement reserved by freed
    """)
    is none
}

test "a search that runs out of steps fails" {
  expect race_in("field seats: 0 to 9 operation book: increment seats", 0) fails :out_of_steps
}

test "a rule that can't be settled doesn't hide a race on a later one" {
  hard = """
    field x: 0 to 1_000_000_000
    field y: 0 to 1_000_000_000
    field turns: 0 to 9
    constraint hard: 1_000_003 * x - 700_001 * y != 1
    operation step when x < 999_999_000 and turns < 5: increment x, increment turns
    """

  expect race_in(hard, 2_000) fails :out_of_steps
  expect race_in("{hard} constraint easy: turns < 3", 2_000) is not none
}
