// Cuts a variable's range down by the choices that are about it alone, such as "x is 3, 4 or 9".
// Splitting them one option at a time would go through all of them again for each value.
import ./box { Range, is_inside }
import ./budget { Budget }
import ./condition { Condition, all_hold }
import ./linear { coordinate }

// Values are tried one by one, so a wider range is left to splitting.
const max_width = 1_000

// Returns whether it cut anything. A range can't be empty, so its last value always stays.
pub fn trim_all(edit box: List<Range>, conditions: [Condition], edit budget: Budget) -> Bool {
  claim if succeeds {
    every point: [Int] {
      if is_inside(point, old box) and all_hold(conditions, point) { is_inside(point, box) }
    }
  }

  claim if succeeds {
    every point: [Int] {
      if is_inside(point, box) { is_inside(point, old box) }
    }
  }

  var choices = Map<Size, List<Size>>()
  for at, condition in conditions {
    if condition is :any_of(_) and only_variable(condition) is some(number) {
      if box[number].width() <= max_width { choices.get_or_insert(number, []).push(at) }
    }
  }

  var has_changed = false
  for number, places in choices {
    range = trimmed(box[number], number, conditions, places, edit budget)
    if range != box[number] { has_changed = true }
    box[number] = range
  }

  has_changed
}

// `places` has the positions of the conditions that are worth trying.
fn trimmed(
  range: Range,
  number: Size,
  conditions: [Condition],
  places: [Size],
  edit budget: Budget,
) -> Range {
  claim if succeeds {
    range.low <= result.low and result.high <= range.high and every point: [Int] {
      if all_hold(conditions, point) and range.low <= coordinate(point, number) <= range.high {
        result.low <= coordinate(point, number) <= result.high
      }
    }
  }

  var low = range.low, high = range.high
  while low < high {
    budget.spend(places.size)
    if places.any(at => rules_out(conditions[at], number, low)) {
      low += 1
    } else if places.any(at => rules_out(conditions[at], number, high)) {
      high -= 1
    } else {
      break
    }
  }

  Range { low, high }
}

fn rules_out(condition: Condition, number: Size, value: Int) -> Bool {
  claim if succeeds and result {
    every point: [Int] {
      not (condition.holds(point) and coordinate(point, number) == value)
    }
  }

  match condition {
    :not_negative(sum) => sum.terms is [term]
      and term.variable == number
      and linear.add(sum.constant, i128(term.factor) * value) < 0
    :all_of(parts) => parts.any(part => rules_out(part, number, value))
    :any_of(parts) => parts.all(part => rules_out(part, number, value))
  }
}

fn only_variable(condition: Condition) -> Size? {
  match condition {
    :not_negative(sum) => if sum.terms is [term] { term.variable } else { none }
    :all_of(parts) | :any_of(parts) => {
      number = try only_variable(try parts.first())
      if parts[1..].all(part => only_variable(part) == number) { number } else { none }
    }
  }
}
