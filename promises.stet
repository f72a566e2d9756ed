// What a report promises. The claims on `analyze` are written in these terms, and in those of
// races/definitions.stet and report/example.stet.
part of unsafe_together

spec fn Report.has_true_pairs(self, model: Model) -> Bool {
  (every pair in @pairs { pair.is_true(model) }) and every row in 0..model.operations.size {
    lists_row(@pairs, model, row, model.operations.size)
  }
}

// Whether a pair is about these two operations, and its verdict is true of them.
spec fn Pair.is_true_of(self, model: Model, one: Operation, other: Operation) -> Bool {
  @one == one.name and @other == other.name and is_true_verdict(@verdict, model, one, other)
}

spec fn Pair.is_true(self, model: Model) -> Bool {
  any one in model.operations {
    any other in model.operations { @is_true_of(model, one, other) }
  }
}

// Whether one operation is listed with itself, and with each later one up to `end`.
spec fn lists_row(pairs: [Pair], model: Model, row: Int, end: Int) -> Bool {
  0 <= row < model.operations.size and end <= model.operations.size and every column in row..end {
    any pair in pairs {
      pair.is_true_of(model, model.operations[row], model.operations[column])
    }
  }
}

spec fn is_true_verdict(verdict: Verdict, model: Model, one: Operation, other: Operation) -> Bool {
  match verdict {
    :safe => never_races(model, one, other) and never_races(model, other, one)
    :dangerous(found) =>
      is_example_of(found, model, one, other) or is_example_of(found, model, other, one)
    :unfinished(_) => true
  }
}

spec fn Pair.is_about(self, one: Str, other: Str) -> Bool {
  (@one == one and @other == other) or (@one == other and @other == one)
}
