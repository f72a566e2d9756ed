// Rules a region out by adding up its conditions, each with a weight. To see that no more seats are
// paid than held, splitting would try every subset of them.
//
// relaxation.stet turns the conditions into rows, and simplex.stet finds the weights.
import ./budget { Budget }
import ./condition { Condition, all_hold }
import ./region { Region }
import ./relaxation { rows_of_all }
import ./simplex

// Weighing is costly, so when it doesn't help, it waits until the search's dead ends have doubled.
pub type Weigher { dead_ends: Size = 0, due_at: Size = 0, has_weighed: Bool = false }

pub fn Weigher.new() -> Weigher { Weigher {} }

pub fn Weigher.count_dead_end(edit self) { @dead_ends += 1 }

// Returns true only if no point of the region meets the background. False says nothing. The
// candidate is a point of the region's box.
pub fn Weigher.refutes(
  edit self,
  region: Region,
  background: [Condition],
  candidate: [Int],
  edit budget: Budget,
) -> Bool {
  claim if result {
    every point: [Int] { not (region.has(point) and all_hold(background, point)) }
  }

  if @dead_ends < @due_at { return false }

  // Only the first region is weighed with the background. After a split, that would rule out one
  // part after another, where a single point that broke it would have the search take it up.
  is_refuted =
    is_outweighed(region, if @has_weighed { [] } else { background }, candidate, edit budget)
  @has_weighed = true
  if not is_refuted { @due_at = 2 * @dead_ends + 1 }
  is_refuted
}

fn is_outweighed(
  region: Region,
  background: [Condition],
  candidate: [Int],
  edit budget: Budget,
) -> Bool {
  claim if result {
    every point: [Int] { not (region.has(point) and all_hold(background, point)) }
  }

  // Without a sum of several variables, there's nothing to count.
  if not region.conditions.any(
    condition => condition is :not_negative(sum) and sum.terms.size > 2
  ) {
    return false
  }

  // This is only a shortcut, so the search needn't stop if its numbers are too large.
  {
    rows = rows_of_all(region.conditions, region.box) + rows_of_all(background, region.box)
    simplex.refutes(region.box, rows, candidate, edit budget)
  } catch _ {
    false
  }
}
