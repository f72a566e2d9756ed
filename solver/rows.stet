// A row is a sum that mustn't be negative. Elimination and weighing both work on rows.
import ./linear { Factor, Linear, Term, total_at }

pub spec fn meets(point: [Int], rows: [Linear]) -> Bool {
  every row in rows { row.at(point) >= 0 }
}

pub fn factor_of(row: Linear, number: Size) -> Factor {
  row.terms.first_where(term => term.variable == number)?.factor else 0
}

// Divides a row by its factors' common divisor. The variables are whole numbers, so the constant
// can be rounded down, which turns 2x - 1 >= 0 into x - 1 >= 0.
pub fn reduced(row: Linear) -> Linear {
  claim every point: [Int] {
    if row.at(point) >= 0 { result.at(point) >= 0 }
  }

  var divisor = 0
  for done, term in row.terms {
    invariant every earlier in row.terms[..done] {
      if divisor == 0 { earlier.factor == 0 } else { earlier.factor % divisor == 0 }
    }

    divisor = divisor.gcd(term.factor)
  }

  if divisor <= 1 { return row }

  terms = row.terms.map(term => Term { ..term, factor: term.factor / divisor })
  prove every point: [Int] {
    total_at(row.terms, point) == divisor * total_at(terms, point)
  } by {
    common_factor(row.terms, terms, divisor, point)
  }

  Linear { terms, constant: row.constant.floor_div(divisor) }
}

proof fn common_factor(large: [Term], small: [Term], divisor: Int, point: [Int]) {
  require large.size == small.size
  require every at, term in large {
    term.variable == small[at].variable and term.factor == divisor * small[at].factor
  }

  claim total_at(large, point) == divisor * total_at(small, point)

  if large.size > 0 {
    common_factor(large[..large.size - 1], small[..small.size - 1], divisor, point)
  }
}
