import ./samples { Sample, SampleSum, Small }

test "negating a condition flips it" (sample: Sample, x: Small, y: Small, z: Small) {
  expect sample.build().evaluate([x, y, z]) == sample.is_true_at([x, y, z])
  expect sample.build().negated().evaluate([x, y, z]) != sample.is_true_at([x, y, z])
}

test "substituting is like moving the point" (sample: Sample, sums: [SampleSum; 3], x: Small) {
  point = [x, 2, -1]
  substituted = sample.build().substitute(sums.map(sum => sum.build()))
  expect substituted.evaluate(point) == sample.is_true_at(sums.map(sum => sum.at(point)))
}
