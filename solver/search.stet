// Finds whole numbers that meet some conditions, or shows that there are none.
//
// `solve_in` takes up only the conditions that turn out to matter, and gives them to `explore`.
// That keeps a stack of regions, and tries these steps on each, cheapest first:
// 1. Narrowing shrinks the region, and may leave it empty. It repeats three smaller steps.
//    Simplifying drops what the ranges already decide, tightening cuts the ranges by plain
//    comparisons, and trimming cuts them by choices that are about one variable.
// 2. The point that's nearest to the preferred one is tried, and may be the answer.
// 3. Elimination rules the region out if its comparisons contradict each other.
// 4. Weighing rules it out if its conditions can't all hold by counting. It sees into choices,
//    and copes with long sums, but costs so much that it only runs now and then.
// 5. Splitting divides the region in two, and both halves go on the stack.
//
// Elimination and weighing only save splits, and can't find a point. Each method has a module of
// its own name. A search has one Budget for them all, so a change to any can change which searches
// finish.
import ./box as boxes { Range, is_inside }
import ./budget { Budget }
import ./condition { Condition, all_hold, truth }
import ./elimination
import ./narrowing { narrow }
import ./region { Region }
import ./simplifying { undecided }
import ./splitting { split }
import ./tightening { tighten_all }
import ./weighing { Weigher }

// Returns a point that meets all the conditions, or none if no point does. It fails with an
// Obstacle if it can't tell. The point tends to be near the preferred one.
pub fn solve(
  conditions: [Condition],
  variable_count: Size,
  preferred: [Int],
  max_steps: Size,
) -> List<Int>? {
  claim if succeeds and result is some(found) { all_hold(conditions, found) }
  claim if succeeds and result is none {
    every point: [Int] { not all_hold(conditions, point) }
  }

  whole = try region_of(conditions, variable_count, max_steps)
  solve_in(whole, truth(true), preferred, max_steps)
}

// Returns the points that meet the conditions, or none if it's plain that there aren't any.
pub fn region_of(conditions: [Condition], variable_count: Size, max_steps: Size) -> Region? {
  claim if succeeds {
    every point: [Int] {
      all_hold(conditions, point) == (result is some(region) and region.has(point))
    }
  }

  var box = boxes.widest(variable_count), budget = Budget { steps: max_steps }
  _ = tighten_all(edit box, conditions)

  // Narrowing is only a shortcut, and a search may never need the conditions that stopped it.
  prepared(box, conditions, edit budget) catch _ { Region { box, conditions } }
}

// Does the work that every search of these conditions would otherwise begin with.
fn prepared(box: [Range], conditions: [Condition], edit budget: Budget) -> Region? {
  claim if succeeds {
    every point: [Int] {
      (is_inside(point, box) and all_hold(conditions, point))
        == (result is some(region) and region.has(point))
    }
  }

  // Narrowing takes conditions apart, but a search should take up both halves of an equation at
  // once. So only the box is kept from it.
  open = undecided(conditions, box, edit budget)
  var region = Region { box, conditions: open }
  if not narrow(edit region, edit budget) { return none }
  Region { box: region.box, conditions: undecided(open, region.box, edit budget) }
}

// Like `solve`, for a point of a region that meets one more condition. Searches that only differ
// in that goal can share the work of making the region.
pub fn solve_in(whole: Region, goal: Condition, preferred: [Int], max_steps: Size) -> List<Int>? {
  claim if succeeds and result is some(found) { whole.has(found) and goal.holds(found) }
  claim if succeeds and result is none {
    every point: [Int] { not (whole.has(point) and goal.holds(point)) }
  }

  var focus = Focus { conditions: [], preferred }, budget = Budget { steps: max_steps }
  loop {
    invariant every condition in focus.conditions {
      condition == goal or whole.conditions.has(condition)
    }

    focused = Region { box: whole.box, conditions: focus.conditions }
    point = try explore(focused, whole.conditions, focus.preferred, edit budget)
    broken = whole.broken_at(point)
    if not goal.evaluate(point) {
      focus.conditions.push(goal)
      _ = focus.take_up_related(whole, broken)
    } else if broken.is_empty() {
      return point
    } else if not focus.take_up_related(whole, broken) {
      // What's still broken is about other variables, so it can be mended by itself. Mending it all
      // at once would go through every condition at each split.
      focus = Focus { conditions: [whole.conditions[broken[0]]], preferred: point }
    }
  }
}

// The conditions that a search has taken up, and the point that it stays near. Most conditions have
// nothing to do with the answer, so each is left out until a point breaks it.
data Focus { conditions: List<Condition>, preferred: List<Int> }

// Takes up each broken condition that shares a variable with the focus, and returns whether there
// was one. `broken` has positions in the region's conditions.
fn Focus.take_up_related(edit self, whole: Region, broken: [Size]) -> Bool {
  claim every condition in @conditions {
    (old @conditions).has(condition) or whole.conditions.has(condition)
  }

  var is_involved = List.filled(whole.box.size, false)
  for condition in @conditions { condition.mark_variables(edit is_involved) }
  related = broken.filter(at => whole.conditions[at].has_marked_variable(is_involved))
  for at in related { @conditions.push(whole.conditions[at]) }
  not related.is_empty()
}

// Returns a point of the region, or none if it has none that meets the background. The point that
// it returns needn't meet that, since the background is only used to rule the region out.
fn explore(
  take whole: Region,
  background: [Condition],
  preferred: [Int],
  edit budget: Budget,
) -> List<Int>? {
  claim if succeeds and result is some(found) { (old whole).has(found) }
  claim if succeeds and result is none {
    every point: [Int] { not ((old whole).has(point) and all_hold(background, point)) }
  }

  var open: List<Region> = [whole], weigher = Weigher()
  loop {
    invariant every point: [Int] {
      if (old whole).has(point) and all_hold(background, point) {
        any part in open { part.has(point) }
      }
    }

    invariant every point: [Int] {
      every part in open {
        if part.has(point) { (old whole).has(point) }
      }
    }

    var region = try open.pop()
    budget.spend(1)
    if not narrow(edit region, edit budget) {
      weigher.count_dead_end()
      continue
    }

    candidate = boxes.nearest(region.box, preferred)
    if region.conditions.all(condition => condition.evaluate(candidate)) { return candidate }

    if elimination.refutes(region.box, region.conditions, edit budget)
        or weigher.refutes(region, background, candidate, edit budget) {
      weigher.count_dead_end()
      continue
    }

    (sooner, later) = split(region, candidate, preferred)
    open.push(later)
    open.push(sooner)
  }
}
