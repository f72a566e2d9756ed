// A region is the part of a search that's still open: the points of a box that meet some
// conditions.
import ./box as boxes { Range, is_inside }
import ./budget { Budget }
import ./condition { Condition, all_hold, any_holds, truth }
import ./linear { Linear, total_at }
import ./trimming { trim_all }

// Conditions such as x < y and y < x shave a box by one on each round, which could go on for ages.
// Stopping early loses nothing but a shortcut.
const narrowing_rounds = 8

pub data Region { box: List<Range>, conditions: List<Condition> }

pub spec fn Region.has(self, point: [Int]) -> Bool {
  is_inside(point, @box) and all_hold(@conditions, point)
}

// Returns the points that meet the conditions, or none if it's plain that there aren't any.
pub fn region_of(conditions: [Condition], variable_count: Size, max_steps: Size) -> Region? {
  claim if succeeds {
    every point: [Int] {
      all_hold(conditions, point) == (result is some(region) and region.has(point))
    }
  }

  var box = boxes.widest(variable_count), budget = Budget { steps: max_steps }
  _ = tighten_all(edit box, conditions)

  // Narrowing is only a shortcut, and a search may never need the conditions that stopped it.
  narrowed(box, conditions, edit budget) catch _ { Region { box, conditions } }
}

fn narrowed(box: [Range], conditions: [Condition], edit budget: Budget) -> Region? {
  claim if succeeds {
    every point: [Int] {
      (is_inside(point, box) and all_hold(conditions, point))
        == (result is some(region) and region.has(point))
    }
  }

  // Narrowing takes conditions apart, but a search should take up both halves of an equation at
  // once. So only the box is kept from it.
  undecided = simplified_each(conditions, box, edit budget)
  var region = Region { box, conditions: undecided }
  if not region.narrow(edit budget) { return none }
  Region { box: region.box, conditions: simplified_each(undecided, region.box, edit budget) }
}

// Leaves out the conditions that hold all over the box, and keeps the rest apart.
fn simplified_each(conditions: [Condition], box: [Range], edit budget: Budget) -> List<Condition> {
  claim if succeeds {
    every point: [Int] {
      if is_inside(point, box) { all_hold(result, point) == all_hold(conditions, point) }
    }
  }

  var kept = List<Condition>()
  for condition in conditions {
    simpler = simplified(condition, box, edit budget)
    if simpler is not :all_of([]) { kept.push(simpler) }
  }

  kept
}

// Returns the positions of the conditions that a point doesn't meet.
pub fn Region.broken_at(self, point: [Int]) -> List<Size> {
  claim if succeeds and result.is_empty() { all_hold(@conditions, point) }

  var broken = List<Size>()
  for at, condition in @conditions {
    if not condition.evaluate(point) { broken.push(at) }
  }

  broken
}

// Shrinks the box and simplifies the conditions. Returns false if that shows the region is empty.
pub fn Region.narrow(edit self, edit budget: Budget) -> Bool {
  claim if succeeds {
    every point: [Int] { (old self).has(point) == (result and @has(point)) }
  }

  claim if succeeds {
    every point: [Int] {
      if is_inside(point, @box) { is_inside(point, old @box) }
    }
  }

  for round in 0..=narrowing_rounds {
    match take simplified_all(@conditions, @box, edit budget) {
      none => return false
      some(conditions) => @conditions = conditions
    }

    if round == narrowing_rounds { break }
    is_tightened = tighten_all(edit @box, @conditions)
    is_trimmed = trim_all(edit @box, @conditions, edit budget)
    if not (is_tightened or is_trimmed) { break }
  }

  true
}

// Tightens the box by each condition that's a plain comparison, and returns whether it changed.
pub fn tighten_all(edit box: List<Range>, conditions: [Condition]) -> Bool {
  claim if succeeds {
    every point: [Int] {
      if is_inside(point, old box) and all_hold(conditions, point) { is_inside(point, box) }
    }
  }

  claim if succeeds {
    every point: [Int] {
      if is_inside(point, box) { is_inside(point, old box) }
    }
  }

  var has_changed = false
  for condition in conditions {
    is_tighter = match condition {
      :not_negative(sum) => boxes.tighten(edit box, sum)
      :all_of(parts) => tighten_all(edit box, parts)
      :any_of(_) => false
    }

    if is_tighter { has_changed = true }
  }

  has_changed
}

// Leaves out whatever the box decides.
fn simplified(condition: Condition, box: [Range], edit budget: Budget) -> Condition {
  claim if succeeds {
    every point: [Int] {
      if is_inside(point, box) { result.holds(point) == condition.holds(point) }
    }
  }

  match condition {
    :not_negative(sum) => {
      budget.spend(1 + sum.terms.size)
      if boxes.lowest(box, sum) >= 0 { return truth(true) }
      if boxes.highest(box, sum) < 0 { return truth(false) }
      :not_negative(without_fixed(sum, box))
    }
    :all_of(parts) => {
      var kept = simplified_all(parts, box, edit budget) else return truth(false)
      if kept.size == 1 { kept.remove(0) } else { :all_of(kept) }
    }
    :any_of(parts) => {
      var kept = simplified_any(parts, box, edit budget) else return truth(true)
      if kept.size == 1 { kept.remove(0) } else { :any_of(kept) }
    }
  }
}

// Returns none if one of the parts is false all over the box.
fn simplified_all(parts: [Condition], box: [Range], edit budget: Budget) -> List<Condition>? {
  claim if succeeds {
    every point: [Int] {
      if is_inside(point, box) {
        all_hold(parts, point) == (result is some(rest) and all_hold(rest, point))
      }
    }
  }

  var kept = List<Condition>()
  for part in parts {
    match take simplified(part, box, edit budget) {
      :any_of([]) => return none
      :all_of(inner) => kept.append(inner)
      simpler => kept.push(simpler)
    }
  }

  kept
}

// Returns none if one of the parts is true all over the box.
fn simplified_any(parts: [Condition], box: [Range], edit budget: Budget) -> List<Condition>? {
  claim if succeeds {
    every point: [Int] {
      if is_inside(point, box) {
        any_holds(parts, point) == if result is some(rest) { any_holds(rest, point) } else { true }
      }
    }
  }

  var kept = List<Condition>()
  for part in parts {
    match take simplified(part, box, edit budget) {
      :all_of([]) => return none
      :any_of(inner) => kept.append(inner)
      simpler => kept.push(simpler)
    }
  }

  kept
}

// Moves the variables that have only one value left into the constant.
fn without_fixed(sum: Linear, box: [Range]) -> Linear {
  claim if succeeds {
    every point: [Int] {
      if is_inside(point, box) { result.at(point) == sum.at(point) }
    }
  }

  var rest = linear.constant(sum.constant)
  for done, term in sum.terms {
    invariant every point: [Int] {
      if is_inside(point, box) {
        rest.at(point) == sum.constant + total_at(sum.terms[..done], point)
      }
    }

    range = box[term.variable]
    if range.low == range.high {
      rest.constant = linear.add(rest.constant, i128(term.factor) * range.low)
    } else {
      rest.terms.push(term)
    }
  }

  rest
}

// Divides a narrowed region in two, with the more promising half first. The candidate is a point of
// the box that doesn't meet the conditions, and the nearest to the preferred one.
pub fn Region.split(self, candidate: [Int], preferred: [Int]) -> (Region, Region) {
  claim if succeeds {
    every point: [Int] { @has(point) == (result.0.has(point) or result.1.has(point)) }
  }

  // Choices come first, since halving a wide range would meet the same choice in every half.
  if @next_choice(candidate) is some(at) { return @split_choice(at) }

  number = @narrowest_variable() else panic("a narrowed region with no variables has no conditions")
  (lower, upper) = @split_range(number, preferred.get(number) else 0)
  if candidate[number] <= lower.box[number].high { (lower, upper) } else { (upper, lower) }
}

// Prefers a choice that the candidate doesn't meet, and then one with few options.
fn Region.next_choice(self, candidate: [Int]) -> Size? {
  var best: (Bool, Size, Size)? = none
  for at, condition in @conditions {
    :any_of(options) = condition else continue
    rank = (condition.evaluate(candidate), options.size, at)
    if rank <= (best else rank) { best = rank }
  }

  best.map(rank => rank.2)
}

fn Region.narrowest_variable(self) -> Size? {
  var numbers = List<Size>()
  for condition in @conditions {
    if condition is :not_negative(sum) { numbers.append(sum.terms.map(term => term.variable)) }
  }

  try numbers.min_by(number => @box[number].width())
}

// One half takes the first option, and the other takes the rest.
fn Region.split_choice(self, at: Size) -> (Region, Region) {
  claim if succeeds {
    every point: [Int] { @has(point) == (result.0.has(point) or result.1.has(point)) }
  }

  :any_of(options) = @conditions[at] else panic("only a choice can be split this way")
  var first = self, rest = self
  first.conditions[at] = options[0]
  rest.conditions[at] = :any_of(options[1..])

  // This keeps the halves from overlapping. Negating anything larger would add choices.
  if options[0] is :not_negative(_) { rest.conditions.push(options[0].negated()) }
  (first, rest)
}

fn Region.split_range(self, number: Size, preferred: Int) -> (Region, Region) {
  claim every point: [Int] { @has(point) == (result.0.has(point) or result.1.has(point)) }

  // Most variables can keep their preferred values. A cut beside that value singles it out in a
  // step or two, where halving would take one for each bit.
  range = @box[number]
  middle = if range.low <= preferred <= range.high {
    min(preferred, range.high - 1)
  } else {
    Int(range.low + range.width() / 2)
  }

  var lower = self, upper = self
  lower.box[number] = Range { low: range.low, high: middle }
  upper.box[number] = Range { low: middle + 1, high: range.high }
  (lower, upper)
}
