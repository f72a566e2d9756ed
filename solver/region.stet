// A region is the part of a search that's still open: the points of a box that meet some
// conditions.
import ./box { Range, is_inside }
import ./condition { Condition, all_hold }

pub data Region { box: List<Range>, conditions: List<Condition> }

pub spec fn Region.has(self, point: [Int]) -> Bool {
  is_inside(point, @box) and all_hold(@conditions, point)
}

// Returns the positions of the conditions that a point doesn't meet.
pub fn Region.broken_at(self, point: [Int]) -> List<Size> {
  claim if succeeds and result.is_empty() { all_hold(@conditions, point) }

  var broken = List<Size>()
  for at, condition in @conditions {
    if not condition.evaluate(point) { broken.push(at) }
  }

  broken
}
