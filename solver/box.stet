// A box gives each variable a range, and so holds a set of points.
import ./linear { Linear, Term }

// Both ends are included.
pub data Range { low: Int, high: Int } where low <= high

pub fn Range.width(self) -> i128 { i128(@high) - @low }

pub fn widest(variable_count: Size) -> List<Range> {
  List.filled(variable_count, Range { low: Int.min_value(), high: Int.max_value() })
}

// Returns the point of the box that's nearest to the target. Variables that the target doesn't have
// are taken to be 0.
pub fn nearest(box: [Range], target: [Int]) -> List<Int> {
  List.filled_by(box.size, at => (target.get(at) else 0).clamp(box[at].low, box[at].high))
}

// No point of the box makes the sum lower than this.
pub fn lowest(box: [Range], sum: Linear) -> i128 {
  var total = sum.constant
  for term in sum.terms { total = linear.add(total, lowest_term(box, term)) }
  total
}

// No point of the box makes the sum higher than this.
pub fn highest(box: [Range], sum: Linear) -> i128 {
  var total = sum.constant
  for term in sum.terms { total = linear.add(total, highest_term(box, term)) }
  total
}

fn lowest_term(box: [Range], term: Term) -> i128 {
  range = box[term.variable]
  i128(term.factor) * if term.factor > 0 { range.low } else { range.high }
}

fn highest_term(box: [Range], term: Term) -> i128 {
  range = box[term.variable]
  i128(term.factor) * if term.factor > 0 { range.high } else { range.low }
}

// Cuts off parts of the box where the sum is negative, and returns whether it cut anything. A box
// can't be empty, so it's left alone if the sum is negative all over it.
pub fn tighten(edit box: List<Range>, sum: Linear) -> Bool {
  slack = highest(box, sum)
  if slack < 0 { return false }

  var has_changed = false
  for term in sum.terms {
    range = tightened(box[term.variable], term, slack)
    if range != box[term.variable] { has_changed = true }
    box[term.variable] = range
  }

  has_changed
}

// Keeps the values that leave a term within `slack` of its highest.
fn tightened(range: Range, term: Term, slack: i128) -> Range {
  require slack >= 0

  if term.factor == 0 { return range }
  reach = slack / term.factor.abs()
  if reach >= range.width() { return range }

  if term.factor > 0 {
    Range { low: Int(range.high - reach), high: range.high }
  } else {
    Range { low: range.low, high: Int(range.low + reach) }
  }
}
