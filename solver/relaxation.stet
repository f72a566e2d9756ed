// Turns conditions into rows that follow from them, so that choices can be added up too. Of two
// flags, "a or b" becomes a + b - 1 >= 0.
import ./box as boxes { Range, is_inside }
import ./condition { Condition, all_hold, any_holds }
import ./linear { Linear, constant }
import ./rows { meets }

// A choice has a row for each way to take one from every option. Past this many, it's left out.
const max_rows_per_choice = 16

pub fn rows_of_all(conditions: [Condition], box: [Range]) -> List<Linear> {
  claim if succeeds {
    every point: [Int] {
      if is_inside(point, box) and all_hold(conditions, point) { meets(point, result) }
    }
  }

  var rows = List<Linear>()
  for condition in conditions { rows.append(rows_of(condition, box)) }
  rows
}

fn rows_of(condition: Condition, box: [Range]) -> List<Linear> {
  claim if succeeds {
    every point: [Int] {
      if is_inside(point, box) and condition.holds(point) { meets(point, result) }
    }
  }

  match condition {
    :not_negative(sum) => [sum]
    :all_of(parts) => rows_of_all(parts, box)
    :any_of(options) => rows_of_any(options, box)
  }
}

fn rows_of_any(options: [Condition], box: [Range]) -> List<Linear> {
  claim if succeeds {
    every point: [Int] {
      if is_inside(point, box) and any_holds(options, point) { meets(point, result) }
    }
  }

  var rows: List<Linear> = [constant(-1)]
  for done, option in options {
    // The rows follow from any of the options so far. With none yet, that's a row that can't hold.
    invariant every point: [Int] {
      if is_inside(point, box) and any_holds(options[..done], point) { meets(point, rows) }
    }

    own = rows_of(option, box)
    if not 0 < rows.size * own.size <= max_rows_per_choice { return [] }
    rows = rows.flat_map(row => own.filter_map(other => either(row, other, box)))
  }

  rows
}

// Returns a row that holds wherever one of these does, or none if it would say too little.
fn either(a: Linear, b: Linear, box: [Range]) -> Linear? {
  claim if succeeds and result is some(row) {
    every point: [Int] {
      if is_inside(point, box) and (a.at(point) >= 0 or b.at(point) >= 0) { row.at(point) >= 0 }
    }
  }

  gap = a.minus(b)
  if boxes.lowest(box, gap) >= 0 { return a }
  if boxes.highest(box, gap) <= 0 { return b }
  if boxes.lowest(box, a) == -1 { return unless(b, a, box) }
  if boxes.lowest(box, b) == -1 { return unless(a, b, box) }
  none
}

// Returns a row that says what `row` does where `excuse` is -1, and nothing where that's higher.
fn unless(row: Linear, excuse: Linear, box: [Range]) -> Linear {
  claim if succeeds {
    every point: [Int] {
      if is_inside(point, box) and excuse.at(point) >= if row.at(point) >= 0 { -1 } else { 0 } {
        result.at(point) >= 0
      }
    }
  }

  depth = -linear.to_factor(min(boxes.lowest(box, row), 0))
  row.plus(excuse.plus(constant(1)), times: depth)
}
