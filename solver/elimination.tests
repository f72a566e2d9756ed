import ./samples { SampleSum }

test "rows that some point meets are never refuted" (sums: [SampleSum; 5]) {
  box = List.filled(3, Range { low: -2, high: 3 })
  var budget = Budget { steps: 1_000_000 }
  if not refutes(box, sums.map(sum => Condition.not_negative(sum.build())), edit budget) { return }

  for x in -2..=3 {
    for y in -2..=3 {
      for z in -2..=3 { expect sums.any(sum => sum.at([x, y, z]) < 0) }
    }
  }
}
