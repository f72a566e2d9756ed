import ./samples { SampleSum, Small }

type Weight = Int where 1 <= it <= 4

fn is_refuted(rows: [Linear], start: [Int]) -> Bool {
  var budget = Budget { steps: 100_000 }
  refutes(List.filled(3, Range { low: -3, high: 3 }), rows, start, edit budget)
}

test "rows that some point meets are never refuted" (sums: [SampleSum; 5], start: [Small; 3]) {
  if not is_refuted(sums.map(sum => sum.build()), start.map(value => Int(value))) { return }

  for x in -3..=3 {
    for y in -3..=3 {
      for z in -3..=3 { expect sums.any(sum => sum.at([x, y, z]) < 0) }
    }
  }
}

test "rows that can be weighed to a negative sum are always refuted" (
  weighted: [(SampleSum, Weight); 5],
  start: [Small; 3],
) {
  var rows = List<Linear>(), last = constant(-1)
  for (sum, weight) in weighted {
    rows.push(sum.build())
    last = last.plus(sum.build(), times: -weight)
  }

  expect is_refuted(rows + [last], start.map(value => Int(value)))
}
