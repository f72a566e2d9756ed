import ./condition { at_least, equal }
import ./linear { constant, variable }
import ./samples { Sample }

const steps = 1_000_000

fn between(number: Size, low: Int, high: Int) -> Condition {
  :all_of([at_least(variable(number), constant(low)), at_least(constant(high), variable(number))])
}

fn has_solution(samples: [Sample]) -> Bool {
  for x in -4..=4 {
    for y in 0..=1 {
      for z in -2..=7 {
        if samples.all(sample => sample.is_true_at([x, y, z])) { return true }
      }
    }
  }

  false
}

test "the search agrees with trying every point" (samples: [Sample; 4]) {
  ranges: List<Condition> = [between(0, -4, 4), between(1, 0, 1), between(2, -2, 7)]
  found = solve(ranges + samples.map(sample => sample.build()), 3, [], steps)
  expect (found is not none) == has_solution(samples)

  if found is some(point) {
    expect -4 <= point[0] <= 4 and 0 <= point[1] <= 1 and -2 <= point[2] <= 7
    expect samples.all(sample => sample.is_true_at(point))
  }
}

test "one point is found among all the Ints" {
  needle = equal(variable(0).times(3), constant(3 * 123_456_789_012_345))
  expect solve([needle], 1, [], steps) == [123_456_789_012_345]
}

test "variables that don't matter keep their preferred values" {
  expect solve([between(1, 5, 9)], 3, [40, 2, -6], steps) == [40, 5, -6]
}

test "conditions that share no variable take steps in proportion to their number" {
  ranges = List.filled_by(400, number => between(number, 0, 1))
  choices =
    List.filled_by(200, at => Condition.any_of([between(2 * at, 1, 1), between(2 * at + 1, 1, 1)]))
  expect solve(ranges + choices, 400, [], 20_000)?.sum() == 200
}

test "running out of steps isn't taken for having no solution" {
  expect solve([equal(variable(0).plus(variable(1)), constant(9))], 2, [], 3) fails :out_of_steps
}

test "a cycle of comparisons is refuted in a few steps, however wide the ranges are" {
  below = List.filled_by(3, at => at_least(variable((at + 1) % 3), variable(at).plus(constant(1))))
  expect solve(below, 3, [], 1_000) is none
}

test "an even number is never odd" {
  expect solve([equal(variable(0).times(2), variable(1).times(2).plus(constant(1)))], 2, [], 1_000)
    is none
}
