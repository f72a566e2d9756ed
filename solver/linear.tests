test "like terms are merged, and those that cancel are dropped" {
  sum = variable(2).plus(variable(0), times: 3).plus(variable(2)).minus(variable(0).times(3))
  expect sum == variable(2).times(2)
}

test "a sum is worked out beyond 64 bits" {
  largest = Int.max_value()
  expect variable(0).plus(variable(1)).evaluate([largest, largest]) == i128(largest) * 2
}

test "a number that doesn't fit is a failure, and doesn't wrap" {
  expect variable(0).times(Int.max_value()).times(2) fails :number_too_large
  expect constant(i128.max_value()).plus(constant(1)) fails :number_too_large
}
