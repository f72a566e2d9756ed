// Sums such as 3x - y + 7, over variables that are known by their numbers. A point is a list with a
// value for each variable.

// Why a search stopped before it had an answer.
pub type Obstacle = out_of_steps | number_too_large

// The lowest Int is left out, so that every factor can be negated.
pub type Factor = Int where it > Int.min_value()

pub data Term { variable: Size, factor: Factor }

// The terms are in order of their variables, with none repeated and no factor of 0.
pub data Linear { terms: List<Term> = [], constant: i128 = 0 }

// A variable that a point doesn't have counts as 0, which spares the claims a condition on sizes.
pub spec fn coordinate(point: [Int], number: Int) -> Int { point.get(number) else 0 }

pub spec fn total_at(terms: [Term], point: [Int]) -> Int {
  terms.sum(term => term.factor * coordinate(point, term.variable))
}

pub spec fn Linear.at(self, point: [Int]) -> Int { @constant + total_at(@terms, point) }

pub spec fn values_at(sums: [Linear], point: [Int]) -> [Int] { sums.map(sum => sum.at(point)) }

pub fn constant(number: i128) -> Linear { Linear { constant: number } }

pub fn variable(number: Size) -> Linear { Linear { terms: [Term { variable: number, factor: 1 }] } }

// Returns the variables in from..to, each as a sum of its own.
pub fn variables(from: Size, to: Size) -> List<Linear> {
  claim result.size == to - from
  claim every point: [Int] {
    every offset, sum in result { sum.at(point) == coordinate(point, from + offset) }
  }

  List.filled_by(to - from, offset => variable(from + offset))
}

pub fn Linear.evaluate(self, point: [Int]) -> i128 {
  claim if succeeds { result == @at(point) }

  var total = @constant
  for term in @terms { total = add(total, i128(term.factor) * point[term.variable]) }
  total
}

// Returns self + other * times.
pub fn Linear.plus(take self, other: Linear, times: Factor = 1) -> Linear {
  claim if succeeds {
    every point: [Int] {
      result.at(point) == (old self).at(point) + times * other.at(point)
    }
  }

  var terms = take @terms
  for done, term in other.terms {
    invariant every point: [Int] {
      total_at(terms, point)
        == total_at(old @terms, point) + times * total_at(other.terms[..done], point)
    }

    add_term(edit terms, term.variable, i128(term.factor) * times)
  }

  Linear { terms, constant: add(@constant, multiply(other.constant, times)) }
}

pub fn Linear.minus(take self, other: Linear) -> Linear { @plus(other, times: -1) }

pub fn Linear.times(self, factor: Factor) -> Linear { constant(0).plus(self, times: factor) }

// Replaces each variable with the sum at that position.
pub fn Linear.substitute(self, sums: [Linear]) -> Linear {
  claim if succeeds {
    every point: [Int] { result.at(point) == @at(values_at(sums, point)) }
  }

  var total = constant(@constant)
  for term in @terms { total = total.plus(sums[term.variable], times: term.factor) }

  total
}

fn add_term(edit terms: List<Term>, number: Size, amount: i128) {
  claim if succeeds {
    every point: [Int] {
      total_at(terms, point) == total_at(old terms, point) + amount * coordinate(point, number)
    }
  }

  // Terms usually come in order, and then none has to be looked for or moved.
  if amount != 0 and (terms.last()?.variable else -1) < number {
    terms.push(Term { variable: number, factor: to_factor(amount) })
    return
  }

  at = terms.partition_point(term => term.variable < number)
  var total = amount
  if at < terms.size and terms[at].variable == number { total += terms.remove(at).factor }
  if total != 0 {
    terms.insert(at, Term { variable: number, factor: to_factor(total) })
  }
}

pub fn is_factor(number: i128) -> Bool { Int.min_value() < number <= Int.max_value() }

pub fn to_factor(number: i128) -> Factor {
  if not is_factor(number) { fail Obstacle.number_too_large }
  Int(number)
}

pub fn add(a: i128, b: i128) -> i128 { a.checked_add(b) else fail Obstacle.number_too_large }

fn multiply(a: i128, b: i128) -> i128 { a.checked_mul(b) else fail Obstacle.number_too_large }
