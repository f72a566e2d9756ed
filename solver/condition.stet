// Conditions on a point. There's no case for "not", since `negated` pushes it into the comparisons.
import ./linear { Linear, values_at }

pub type Condition = not_negative(Linear) | all_of(List<Condition>) | any_of(List<Condition>)

pub spec fn Condition.holds(self, point: [Int]) -> Bool {
  match self {
    :not_negative(sum) => sum.at(point) >= 0
    :all_of(parts) => every part in parts { part.holds(point) }
    :any_of(parts) => any part in parts { part.holds(point) }
  }
}

pub spec fn all_hold(conditions: [Condition], point: [Int]) -> Bool {
  every condition in conditions { condition.holds(point) }
}

pub spec fn any_holds(conditions: [Condition], point: [Int]) -> Bool {
  any condition in conditions { condition.holds(point) }
}

pub fn truth(is_true: Bool) -> Condition {
  if is_true { :all_of([]) } else { :any_of([]) }
}

pub fn at_least(a: Linear, b: Linear) -> Condition { :not_negative(a.minus(b)) }

pub fn equal(a: Linear, b: Linear) -> Condition { :all_of([at_least(a, b), at_least(b, a)]) }

pub fn Condition.evaluate(self, point: [Int]) -> Bool {
  claim if succeeds { result == @holds(point) }

  match self {
    :not_negative(sum) => sum.evaluate(point) >= 0
    :all_of(parts) => parts.all(part => part.evaluate(point))
    :any_of(parts) => parts.any(part => part.evaluate(point))
  }
}

pub fn Condition.mark_variables(self, edit is_marked: List<Bool>) {
  match self {
    :not_negative(sum) => for term in sum.terms { is_marked[term.variable] = true }
    :all_of(parts) | :any_of(parts) => for part in parts { part.mark_variables(edit is_marked) }
  }
}

pub fn Condition.has_marked_variable(self, is_marked: [Bool]) -> Bool {
  match self {
    :not_negative(sum) => sum.terms.any(term => is_marked[term.variable])
    :all_of(parts) | :any_of(parts) => parts.any(part => part.has_marked_variable(is_marked))
  }
}

pub fn Condition.negated(self) -> Condition {
  claim if succeeds {
    every point: [Int] { result.holds(point) != @holds(point) }
  }

  match self {
    :not_negative(sum) => at_least(linear.constant(-1), sum)
    :all_of(parts) => :any_of(parts.map(part => part.negated()))
    :any_of(parts) => :all_of(parts.map(part => part.negated()))
  }
}

// Replaces each variable with the sum at that position.
pub fn Condition.substitute(self, sums: [Linear]) -> Condition {
  claim if succeeds {
    every point: [Int] { result.holds(point) == @holds(values_at(sums, point)) }
  }

  match self {
    :not_negative(sum) => :not_negative(sum.substitute(sums))
    :all_of(parts) => :all_of(parts.map(part => part.substitute(sums)))
    :any_of(parts) => :any_of(parts.map(part => part.substitute(sums)))
  }
}
