// A box gives each variable a range, and so holds a set of points.
import ./linear { Linear, Term, coordinate, total_at }

// Both ends are included.
pub data Range { low: Int, high: Int } where low <= high

pub fn Range.width(self) -> i128 { i128(@high) - @low }

pub spec fn is_inside(point: [Int], box: [Range]) -> Bool {
  every number, range in box { range.low <= coordinate(point, number) <= range.high }
}

pub fn widest(variable_count: Size) -> List<Range> {
  claim every point: [Int] { is_inside(point, result) }

  List.filled(variable_count, Range { low: Int.min_value(), high: Int.max_value() })
}

// Returns the point of the box that's nearest to the target. Variables that the target doesn't have
// are taken to be 0.
pub fn nearest(box: [Range], target: [Int]) -> List<Int> {
  claim is_inside(result, box)

  List.filled_by(box.size, at => (target.get(at) else 0).clamp(box[at].low, box[at].high))
}

// No point of the box makes the sum lower than this.
pub fn lowest(box: [Range], sum: Linear) -> i128 {
  claim if succeeds {
    every point: [Int] {
      if is_inside(point, box) { result <= sum.at(point) }
    }
  }

  var total = sum.constant
  for term in sum.terms { total = linear.add(total, lowest_term(box, term)) }

  total
}

// No point of the box makes the sum higher than this.
pub fn highest(box: [Range], sum: Linear) -> i128 {
  claim if succeeds {
    every point: [Int] {
      if is_inside(point, box) {
        sum.at(point) <= result
          and every term in sum.terms { shortfall(box, term, point) <= result - sum.at(point) }
      }
    }
  }

  var total = sum.constant
  for done, term in sum.terms {
    invariant every point: [Int] {
      if is_inside(point, box) {
        sum.constant + total_at(sum.terms[..done], point) <= total
          and every earlier in sum.terms[..done] {
            shortfall(box, earlier, point)
              <= total - sum.constant - total_at(sum.terms[..done], point)
          }
      }
    }

    total = linear.add(total, highest_term(box, term))
  }

  total
}

// How far a term is below its highest value in the box.
pub spec fn shortfall(box: [Range], term: Term, point: [Int]) -> Int {
  range = box.get(term.variable) else return 0
  term.factor
    * ((if term.factor > 0 { range.high } else { range.low }) - coordinate(point, term.variable))
}

fn lowest_term(box: [Range], term: Term) -> i128 {
  claim every point: [Int] {
    if is_inside(point, box) { result <= term.factor * coordinate(point, term.variable) }
  }

  range = box[term.variable]
  i128(term.factor) * if term.factor > 0 { range.low } else { range.high }
}

fn highest_term(box: [Range], term: Term) -> i128 {
  claim every point: [Int] {
    if is_inside(point, box) {
      result - term.factor * coordinate(point, term.variable) == shortfall(box, term, point) >= 0
    }
  }

  range = box[term.variable]
  i128(term.factor) * if term.factor > 0 { range.high } else { range.low }
}
