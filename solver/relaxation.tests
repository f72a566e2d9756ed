import ./condition { at_least }
import ./linear { variable }

const box: List<Range> = [
  Range { low: 0, high: 1 },
  Range { low: 0, high: 1 },
  Range { low: 0, high: 9 },
]

fn is_at_least(number: Size, least: Int) -> Condition {
  at_least(variable(number), constant(least))
}

test "a choice's rows say just what it does, if all but one of its options are about flags" {
  (a, b, high) = (is_at_least(0, 1), is_at_least(1, 1), is_at_least(2, 5))
  choice = Condition.any_of(
    each<List<Condition>>(
      [a, b],
      [a.negated(), high],
      [high, a, b.negated()],
      [a.negated(), :all_of([b, high.negated()])],
      [:all_of([a, b]), :all_of([a.negated(), b.negated()])],
      [high, is_at_least(2, 3)],
    )
  )

  point = [each(0, 1), each(0, 1), each(0..=9)]
  expect rows_of(choice, box).all(row => row.evaluate(point) >= 0) == choice.evaluate(point)
}
