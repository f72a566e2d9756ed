// Divides a region in two, when no shortcut has settled it.
import ./box { Range }
import ./region { Region }

// Takes a narrowed region, and returns the more promising half first. The candidate is a point of
// the box that doesn't meet the conditions, and the nearest to the preferred one.
pub fn split(region: Region, candidate: [Int], preferred: [Int]) -> (Region, Region) {
  claim if succeeds {
    every point: [Int] {
      region.has(point) == (result.0.has(point) or result.1.has(point))
    }
  }

  // Choices come first, since halving a wide range would meet the same choice in every half.
  if next_choice(region, candidate) is some(at) { return split_choice(region, at) }

  number =
    narrowest_variable(region) else panic("a narrowed region with no variables has no conditions")
  (lower, upper) = split_range(region, number, preferred.get(number) else 0)
  if candidate[number] <= lower.box[number].high { (lower, upper) } else { (upper, lower) }
}

// Prefers a choice that the candidate doesn't meet, and then one with few options.
fn next_choice(region: Region, candidate: [Int]) -> Size? {
  var best: (Bool, Size, Size)? = none
  for at, condition in region.conditions {
    :any_of(options) = condition else continue
    rank = (condition.evaluate(candidate), options.size, at)
    if rank <= (best else rank) { best = rank }
  }

  best.map(rank => rank.2)
}

fn narrowest_variable(region: Region) -> Size? {
  var numbers = List<Size>()
  for condition in region.conditions {
    if condition is :not_negative(sum) { numbers.append(sum.terms.map(term => term.variable)) }
  }

  try numbers.min_by(number => region.box[number].width())
}

// One half takes the first option, and the other takes the rest.
fn split_choice(region: Region, at: Size) -> (Region, Region) {
  claim if succeeds {
    every point: [Int] {
      region.has(point) == (result.0.has(point) or result.1.has(point))
    }
  }

  :any_of(options) = region.conditions[at] else panic("only a choice can be split this way")
  var first = region, rest = region
  first.conditions[at] = options[0]
  rest.conditions[at] = :any_of(options[1..])

  // This keeps the halves from overlapping. Negating anything larger would add choices.
  if options[0] is :not_negative(_) { rest.conditions.push(options[0].negated()) }
  (first, rest)
}

fn split_range(region: Region, number: Size, preferred: Int) -> (Region, Region) {
  claim every point: [Int] {
    region.has(point) == (result.0.has(point) or result.1.has(point))
  }

  // Most variables can keep their preferred values. A cut beside that value singles it out in a
  // step or two, where halving would take one for each bit.
  range = region.box[number]
  middle = if range.low <= preferred <= range.high {
    min(preferred, range.high - 1)
  } else {
    Int(range.low + range.width() / 2)
  }

  var lower = region, upper = region
  lower.box[number] = Range { low: range.low, high: middle }
  upper.box[number] = Range { low: middle + 1, high: range.high }
  (lower, upper)
}
