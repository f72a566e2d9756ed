// Makes a region simpler without losing any of its points. A smaller box decides more of the
// conditions, and simpler conditions cut more from the box, so the two take turns.
import ./box { is_inside }
import ./budget { Budget }
import ./region { Region }
import ./simplifying { open_parts }
import ./tightening { tighten_all }
import ./trimming { trim_all }

// Conditions such as x < y and y < x shave a box by one on each round, which could go on for ages.
// Stopping early loses nothing but a shortcut.
const max_rounds = 8

// Returns false if the region turns out to be empty.
pub fn narrow(edit region: Region, edit budget: Budget) -> Bool {
  claim if succeeds {
    every point: [Int] { (old region).has(point) == (result and region.has(point)) }
  }

  claim if succeeds {
    every point: [Int] {
      if is_inside(point, region.box) { is_inside(point, (old region).box) }
    }
  }

  for round in 0..=max_rounds {
    match take open_parts(region.conditions, region.box, edit budget) {
      none => return false
      some(conditions) => region.conditions = conditions
    }

    if round == max_rounds { break }
    is_tightened = tighten_all(edit region.box, region.conditions)
    is_trimmed = trim_all(edit region.box, region.conditions, edit budget)
    if not (is_tightened or is_trimmed) { break }
  }

  true
}
