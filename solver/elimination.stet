// Shows that comparisons contradict each other by adding them up (Fourier-Motzkin elimination).
// Splitting ranges would take a step for every value to see that x < y and y < x can't both hold.
import ./box as boxes { Range, is_inside }
import ./budget { Budget }
import ./condition { Condition, all_hold }
import ./linear { Linear }
import ./rows { factor_of, meets, reduced }

// Each elimination can square the number of rows. Past this many new ones, splitting is cheaper.
const max_extra_rows = 200

// Returns true only if no point of the box meets all the conditions. False says nothing.
pub fn refutes(box: [Range], conditions: [Condition], edit budget: Budget) -> Bool {
  claim if succeeds and result {
    every point: [Int] { not (is_inside(point, box) and all_hold(conditions, point)) }
  }

  var rows = List<Linear>()
  for condition in conditions {
    if condition is :not_negative(sum) { rows.push(reduced(sum)) }
  }

  max_rows = rows.size + max_extra_rows
  loop {
    invariant every point: [Int] {
      if is_inside(point, box) and all_hold(conditions, point) { meets(point, rows) }
    }

    budget.spend(rows.size)
    if rows.any(row => boxes.highest(box, row) < 0) { return true }

    number = next_variable(rows, max_rows - rows.size) else return false
    rows = eliminated(rows, number, box, edit budget)
  }
}

// Counts the rows that bound a variable from below and from above. A row is steep if it takes the
// variable more than once.
data Tally {
  floors: Size = 0,
  ceilings: Size = 0,
  has_steep_floor: Bool = false,
  has_steep_ceiling: Bool = false,
}

fn Tally.new_rows(self) -> i128 { i128(@floors) * @ceilings }

// Whether eliminating the variable may forget that it's a whole number. From 2x >= y and 2x <= y,
// nothing is left to say that y is even.
fn Tally.may_lose(self) -> Bool { @has_steep_floor and @has_steep_ceiling }

// Picks a variable that makes at most `room` new rows. It prefers one that loses nothing, since
// what's lost has to be found by trying values one at a time, and then one that makes the fewest
// rows.
fn next_variable(rows: [Linear], room: Int) -> Size? {
  options = tallies(rows).entry_list().filter(option => option.value.new_rows() <= room)
  cheapest = try options.min_by(option => option.value.new_rows())
  if not cheapest.value.may_lose() { return cheapest.key }

  defined = defined_variables(rows)
  options.min_by(option => {
    (option.value.may_lose() and not defined.has(option.key), option.value.new_rows())
  })?.key
}

fn tallies(rows: [Linear]) -> Map<Size, Tally> {
  var all = Map<Size, Tally>()
  for row in rows {
    for term in row.terms {
      edit tally = all.get_or_insert(term.variable, Tally {})
      if term.factor > 0 { tally.floors += 1 } else { tally.ceilings += 1 }
      if term.factor > 1 { tally.has_steep_floor = true }
      if term.factor < -1 { tally.has_steep_ceiling = true }
    }
  }

  all
}

// Returns the variables that an equation has just once. Putting its other side in their place loses
// nothing, however steep the other rows are.
fn defined_variables(rows: [Linear]) -> Set<Size> {
  known = Set.of(rows)
  var defined = Set<Size>()
  for row in rows {
    opposite = row.times(-1) catch _ { continue }
    if not known.has(opposite) { continue }
    for term in row.terms {
      if term.factor == 1 { defined.add(term.variable) }
    }
  }

  defined
}

// Returns rows that follow from these and from the box, and don't mention the variable.
fn eliminated(rows: [Linear], number: Size, box: [Range], edit budget: Budget) -> List<Linear> {
  claim if succeeds {
    every point: [Int] {
      if is_inside(point, box) and meets(point, rows) { meets(point, result) }
    }
  }

  variable = linear.variable(number)
  var floors: List<Linear> = [variable.minus(linear.constant(box[number].low))]
  var ceilings: List<Linear> = [linear.constant(box[number].high).minus(variable)]
  var kept = List<Linear>()
  for row in rows {
    invariant every point: [Int] {
      if is_inside(point, box) and meets(point, rows) {
        meets(point, floors) and meets(point, ceilings) and meets(point, kept)
      }
    }

    factor = factor_of(row, number)
    if factor > 0 {
      floors.push(row)
    } else if factor < 0 {
      ceilings.push(row)
    } else {
      kept.push(row)
    }
  }

  // An equation gives the variable's exact value, so the rows that don't use it would add nothing.
  equation = find_equation(floors, ceilings, number)
  for floor_at, floor in floors {
    for ceiling_at, ceiling in ceilings {
      if equation is some((low, high)) and floor_at != low and ceiling_at != high { continue }
      budget.spend(floor.terms.size + ceiling.terms.size)

      // The search can do without any one row, so it needn't stop for one that's too large.
      keep_if_useful(edit kept, combined(floor, ceiling, number), box) catch _ { continue }
    }
  }

  kept
}

// Returns the positions of a floor and a ceiling that together say that a sum is exactly 0. Of
// several, it takes the least steep.
fn find_equation(floors: [Linear], ceilings: [Linear], number: Size) -> (Size, Size)? {
  var found = List<(Size, Size)>()
  for floor_at, floor in floors {
    opposite = floor.times(-1) catch _ { continue }
    if ceilings.find(opposite) is some(ceiling_at) { found.push((floor_at, ceiling_at)) }
  }

  try found.min_by(((floor_at, _)) => factor_of(floors[floor_at], number))
}

// Adds up multiples of two rows, chosen so that the variable cancels.
fn combined(floor: Linear, ceiling: Linear, number: Size) -> Linear {
  claim if succeeds {
    every point: [Int] {
      if floor.at(point) >= 0 and ceiling.at(point) >= 0 { result.at(point) >= 0 }
    }
  }

  scaled_floor = floor.times(factor_of(ceiling, number).abs())
  reduced(scaled_floor.plus(ceiling, times: factor_of(floor, number).abs()))
}

// Leaves out a row that the box implies, and keeps the stricter of two that have the same terms.
fn keep_if_useful(edit rows: List<Linear>, row: Linear, box: [Range]) {
  claim every kept in rows { kept == row or (old rows).has(kept) }

  if boxes.lowest(box, row) >= 0 { return }

  match rows.find_where(other => other.terms == row.terms) {
    none => rows.push(row)
    some(at) => if row.constant < rows[at].constant { rows[at] = row }
  }
}
