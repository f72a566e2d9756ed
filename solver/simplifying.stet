// Leaves out of a condition whatever a box already decides.
import ./box as boxes { Range, is_inside }
import ./budget { Budget }
import ./condition { Condition, all_hold, any_holds, truth }
import ./linear { Linear, total_at }

// Leaves out the conditions that hold all over the box. Each of the rest stays in one piece.
pub fn undecided(conditions: [Condition], box: [Range], edit budget: Budget) -> List<Condition> {
  claim if succeeds {
    every point: [Int] {
      if is_inside(point, box) { all_hold(result, point) == all_hold(conditions, point) }
    }
  }

  var kept = List<Condition>()
  for condition in conditions {
    simpler = simplified(condition, box, edit budget)
    if simpler is not :all_of([]) { kept.push(simpler) }
  }

  kept
}

fn simplified(condition: Condition, box: [Range], edit budget: Budget) -> Condition {
  claim if succeeds {
    every point: [Int] {
      if is_inside(point, box) { result.holds(point) == condition.holds(point) }
    }
  }

  match condition {
    :not_negative(sum) => {
      budget.spend(1 + sum.terms.size)
      if boxes.lowest(box, sum) >= 0 { return truth(true) }
      if boxes.highest(box, sum) < 0 { return truth(false) }
      :not_negative(without_fixed(sum, box))
    }
    :all_of(parts) => {
      var kept = open_parts(parts, box, edit budget) else return truth(false)
      if kept.size == 1 { kept.remove(0) } else { :all_of(kept) }
    }
    :any_of(parts) => {
      var kept = open_options(parts, box, edit budget) else return truth(true)
      if kept.size == 1 { kept.remove(0) } else { :any_of(kept) }
    }
  }
}

// Takes an "and" apart, and returns the parts that the box doesn't decide. Returns none if one is
// false all over it.
pub fn open_parts(parts: [Condition], box: [Range], edit budget: Budget) -> List<Condition>? {
  claim if succeeds {
    every point: [Int] {
      if is_inside(point, box) {
        all_hold(parts, point) == (result is some(rest) and all_hold(rest, point))
      }
    }
  }

  var kept = List<Condition>()
  for part in parts {
    match take simplified(part, box, edit budget) {
      :any_of([]) => return none
      :all_of(inner) => kept.append(inner)
      simpler => kept.push(simpler)
    }
  }

  kept
}

// The same for the options of an "or". Returns none if one is true all over the box.
fn open_options(parts: [Condition], box: [Range], edit budget: Budget) -> List<Condition>? {
  claim if succeeds {
    every point: [Int] {
      if is_inside(point, box) {
        any_holds(parts, point) == if result is some(rest) { any_holds(rest, point) } else { true }
      }
    }
  }

  var kept = List<Condition>()
  for part in parts {
    match take simplified(part, box, edit budget) {
      :all_of([]) => return none
      :any_of(inner) => kept.append(inner)
      simpler => kept.push(simpler)
    }
  }

  kept
}

// Moves the variables that have only one value left into the constant.
fn without_fixed(sum: Linear, box: [Range]) -> Linear {
  claim if succeeds {
    every point: [Int] {
      if is_inside(point, box) { result.at(point) == sum.at(point) }
    }
  }

  var rest = linear.constant(sum.constant)
  for done, term in sum.terms {
    invariant every point: [Int] {
      if is_inside(point, box) {
        rest.at(point) == sum.constant + total_at(sum.terms[..done], point)
      }
    }

    range = box[term.variable]
    if range.low == range.high {
      rest.constant = linear.add(rest.constant, i128(term.factor) * range.low)
    } else {
      rest.terms.push(term)
    }
  }

  rest
}
