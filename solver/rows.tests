test "a reduced row's constant is rounded down, on either side of 0" {
  x = linear.variable(0)
  expect reduced(x.times(2).plus(linear.constant(-1))) == x.plus(linear.constant(-1))
  expect reduced(x.times(-2).plus(linear.constant(1))) == x.times(-1)
}
