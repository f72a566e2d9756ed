// Sums such as 3x - y + 7, over variables that are known by their numbers. A point is a list with a
// value for each variable.

// Why a search stopped before it had an answer.
pub type Obstacle = out_of_steps | number_too_large

// The lowest Int is left out, so that every factor can be negated.
pub type Factor = Int where it > Int.min_value()

pub data Term { variable: Size, factor: Factor }

// The terms are in order of their variables, with none repeated and no factor of 0.
pub data Linear { terms: List<Term> = [], constant: i128 = 0 }

pub fn constant(number: i128) -> Linear { Linear { constant: number } }

pub fn variable(number: Size) -> Linear { Linear { terms: [Term { variable: number, factor: 1 }] } }

// Returns the variables in from..to, each as a sum of its own.
pub fn variables(from: Size, to: Size) -> List<Linear> {
  List.filled_by(to - from, offset => variable(from + offset))
}

pub fn Linear.evaluate(self, point: [Int]) -> i128 {
  var total = @constant
  for term in @terms { total = add(total, i128(term.factor) * point[term.variable]) }
  total
}

// Returns self + other * times.
pub fn Linear.plus(take self, other: Linear, times: Factor = 1) -> Linear {
  var terms = take @terms
  for term in other.terms {
    add_term(edit terms, term.variable, i128(term.factor) * times)
  }

  Linear { terms, constant: add(@constant, multiply(other.constant, times)) }
}

pub fn Linear.minus(take self, other: Linear) -> Linear { @plus(other, times: -1) }

pub fn Linear.times(self, factor: Factor) -> Linear { constant(0).plus(self, times: factor) }

// Replaces each variable with the sum at that position.
pub fn Linear.substitute(self, sums: [Linear]) -> Linear {
  var total = constant(@constant)
  for term in @terms { total = total.plus(sums[term.variable], times: term.factor) }
  total
}

fn add_term(edit terms: List<Term>, number: Size, amount: i128) {
  at = terms.partition_point(term => term.variable < number)
  var total = amount
  if at < terms.size and terms[at].variable == number { total += terms.remove(at).factor }
  if total != 0 {
    terms.insert(at, Term { variable: number, factor: to_factor(total) })
  }
}

pub fn to_factor(number: i128) -> Factor {
  if not (Int.min_value() < number <= Int.max_value()) { fail Obstacle.number_too_large }
  Int(number)
}

pub fn add(a: i128, b: i128) -> i128 { a.checked_add(b) else fail Obstacle.number_too_large }

fn multiply(a: i128, b: i128) -> i128 { a.checked_mul(b) else fail Obstacle.number_too_large }
