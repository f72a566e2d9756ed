// Shows that rows contradict each other by finding weights with which they add up to less than 0.
// Elimination has too many sums to choose from when a long row has a short one for each variable.
//
// The simplex method proposes the weights, and only the last sum has to be trusted.
import ./box as boxes { Range, is_inside }
import ./budget { Budget }
import ./linear { Linear, Term, constant, variable }
import ./rows { factor_of, meets, reduced }

// Returns true only if no point of the box meets all the rows. False says nothing. It takes fewer
// steps if the start, which is a point of the box, meets most of them.
pub fn refutes(box: [Range], rows: [Linear], start: [Int], edit budget: Budget) -> Bool {
  claim if succeeds and result {
    every point: [Int] { not (is_inside(point, box) and meets(point, rows)) }
  }

  weights = find_weights(box, rows, start, edit budget) else return false
  var total = constant(0)
  for weight in weights {
    invariant every point: [Int] {
      if meets(point, rows) { total.at(point) >= 0 }
    }

    total = total.plus(rows[weight.variable], times: weight.factor.abs())
  }

  boxes.highest(box, total) < 0
}

// A sum that's exactly 0. It gives the value of its basic variable, which no other equation has.
data Equation { basic: Size, sum: Linear }

// Returns a term for each row that takes part, or none if fractions can meet all the rows.
//
// Each row gets a new variable for its value, after those of the box. The point has a value for
// each variable that isn't basic, and 0 for the rest. Always choosing the lowest variable keeps the
// loop from going round in circles (Bland's rule).
fn find_weights(box: [Range], rows: [Linear], start: [Int], edit budget: Budget) -> List<Term>? {
  ranges = copy box + List.filled(rows.size, Range { low: 0, high: Int.max_value() })
  var point = copy start + List.filled(rows.size, 0)
  var equations = List.filled_by(rows.size, at => {
    Equation { basic: box.size + at, sum: rows[at].minus(variable(box.size + at)) }
  })

  loop {
    budget.spend(equations.size)
    (at, bound) = try first_out_of_range(equations, ranges, point)
    point[equations[at].basic] = bound

    helper = first_helper(equations[at], ranges, point) else {
      of_rows = equations[at].sum.terms.filter(term => term.variable >= box.size)
      return of_rows.map(term => Term { ..term, variable: term.variable - box.size })
    }

    point[helper.variable] = 0
    make_basic(edit equations, at, helper, edit budget)
  }
}

// Finds the lowest basic variable that's out of its range. Returns its equation's position, and the
// bound that it has passed.
fn first_out_of_range(equations: [Equation], ranges: [Range], point: [Int]) -> (Size, Int)? {
  var first: (Size, Int)? = none
  for at, equation in equations {
    if first is some((other, _)) and equations[other].basic < equation.basic { continue }
    if equation.passed_bound(ranges[equation.basic], point) is some(bound) { first = (at, bound) }
  }

  first
}

fn Equation.passed_bound(self, range: Range, point: [Int]) -> Int? {
  factor = i128(factor_of(@sum, @basic))
  rest = @sum.evaluate(point)
  at_low = linear.add(rest, factor * range.low)
  at_high = linear.add(rest, factor * range.high)
  if min(at_low, at_high) <= 0 <= max(at_low, at_high) { return none }
  if (at_low > 0) == (factor > 0) { range.low } else { range.high }
}

// Returns the first term that has room to bring the equation's sum nearer to 0.
fn first_helper(equation: Equation, ranges: [Range], point: [Int]) -> Term? {
  must_rise = equation.sum.evaluate(point) < 0
  try equation.sum.terms.first_where(term => {
    range = ranges[term.variable]
    end = if (term.factor > 0) == must_rise { range.high } else { range.low }
    point[term.variable] != end
  })
}

// Makes a term's variable the basic one of its equation, and cancels it in the others.
fn make_basic(edit equations: List<Equation>, at: Size, term: Term, edit budget: Budget) {
  equations[at].basic = term.variable
  own = copy equations[at].sum
  for other_at, edit other in equations {
    factor = factor_of(other.sum, term.variable)
    if other_at == at or factor == 0 { continue }
    budget.spend(other.sum.terms.size + own.terms.size)
    other.sum = reduced(other.sum.times(term.factor).plus(own, times: -factor))
  }
}
