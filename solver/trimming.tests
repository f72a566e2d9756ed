import ./condition { equal }
import ./linear { constant, variable }
import ./samples { Small }

fn one_of(values: [Small]) -> Condition {
  :any_of(values.map(value => equal(variable(0), constant(value))))
}

test "a range ends at the outermost values that all of its choices allow" (
  a: [Small; 4],
  b: [Small; 2],
) {
  var box: List<Range> = [Range { low: -9, high: 9 }], budget = Budget { steps: 1_000 }
  others = b.map(value => equal(variable(0), constant(value)).negated())
  expect trim_all(edit box, [one_of(a)] + others, edit budget)

  allowed = a.filter(value => not b.has(value))
  low = allowed.min() else 9
  expect box == [Range { low, high: allowed.max() else low }]
}
