// Cuts the ranges of a box down by plain comparisons. If x + y <= 5 and y >= 3, then x <= 2.
import ./box { Range, highest, is_inside }
import ./condition { Condition, all_hold }
import ./linear { Linear, Term }

// Tightens the box by each condition that's a plain comparison, and returns whether it changed.
pub fn tighten_all(edit box: List<Range>, conditions: [Condition]) -> Bool {
  claim if succeeds {
    every point: [Int] {
      if is_inside(point, old box) and all_hold(conditions, point) { is_inside(point, box) }
    }
  }

  claim if succeeds {
    every point: [Int] {
      if is_inside(point, box) { is_inside(point, old box) }
    }
  }

  var has_changed = false
  for condition in conditions {
    is_tighter = match condition {
      :not_negative(sum) => tighten(edit box, sum)
      :all_of(parts) => tighten_all(edit box, parts)
      :any_of(_) => false
    }

    if is_tighter { has_changed = true }
  }

  has_changed
}

// Cuts off parts of the box where the sum is negative, and returns whether it cut anything. A box
// can't be empty, so it's left alone if the sum is negative all over it.
fn tighten(edit box: List<Range>, sum: Linear) -> Bool {
  claim every point: [Int] {
    if is_inside(point, old box) and sum.at(point) >= 0 { is_inside(point, box) }
  }

  claim every point: [Int] {
    if is_inside(point, box) { is_inside(point, old box) }
  }

  slack = highest(box, sum)
  if slack < 0 { return false }

  var has_changed = false
  for term in sum.terms {
    invariant every number, now in box {
      (old box)[number].low <= now.low and now.high <= (old box)[number].high
    }

    invariant every point: [Int] {
      if is_inside(point, old box) and sum.at(point) >= 0 { is_inside(point, box) }
    }

    range = tightened(box[term.variable], term, slack)
    if range != box[term.variable] { has_changed = true }
    box[term.variable] = range
  }

  has_changed
}

// Keeps the values that leave a term within `slack` of its highest.
fn tightened(range: Range, term: Term, slack: i128) -> Range {
  require slack >= 0
  claim range.low <= result.low and result.high <= range.high
  claim every value in range.low..=range.high {
    if term.factor * ((if term.factor > 0 { range.high } else { range.low }) - value) <= slack {
      result.low <= value <= result.high
    }
  }

  if term.factor == 0 { return range }
  reach = slack / term.factor.abs()
  if reach >= range.width() { return range }

  if term.factor > 0 {
    Range { low: Int(range.high - reach), high: range.high }
  } else {
    Range { low: range.low, high: Int(range.low + reach) }
  }
}
