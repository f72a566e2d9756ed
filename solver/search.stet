// Finds whole numbers that meet some conditions, or shows that there are none.
import ./box as boxes { Range }
import ./budget { Budget }
import ./condition { Condition, all_hold }
import ./elimination
import ./region { Region, tighten_all }

// Returns a point that meets all the conditions, or none if no point does. It fails with an
// Obstacle if it can't tell. The point tends to be near the preferred one.
pub fn solve(
  conditions: [Condition],
  variable_count: Size,
  preferred: [Int],
  max_steps: Size,
) -> List<Int>? {
  claim if succeeds and result is some(found) { all_hold(conditions, found) }
  claim if succeeds and result is none {
    every point: [Int] { not all_hold(conditions, point) }
  }

  var box = boxes.widest(variable_count), budget = Budget { steps: max_steps }
  _ = tighten_all(edit box, conditions)

  // Most conditions have nothing to do with the answer, so each is left out until a point breaks
  // it.
  var chosen = List<Condition>()
  loop {
    invariant every condition in chosen { conditions.has(condition) }

    point = try explore(Region { box, conditions: chosen }, preferred, edit budget)
    broken = conditions.filter(condition => not condition.evaluate(point))
    if broken.is_empty() { return point }
    chosen.append(broken)
  }
}

// Returns a point of the region, or none if it's empty.
fn explore(take whole: Region, preferred: [Int], edit budget: Budget) -> List<Int>? {
  claim if succeeds and result is none {
    every point: [Int] { not (old whole).has(point) }
  }

  var open: List<Region> = [whole]
  loop {
    invariant every point: [Int] {
      if (old whole).has(point) {
        any part in open { part.has(point) }
      }
    }

    var region = try open.pop()
    budget.spend(1)
    if not region.narrow(edit budget) { continue }

    candidate = boxes.nearest(region.box, preferred)
    if region.conditions.all(condition => condition.evaluate(candidate)) { return candidate }
    if elimination.refutes(region.box, region.conditions, edit budget) { continue }

    (sooner, later) = region.split(candidate, preferred)
    open.push(later)
    open.push(sooner)
  }
}
