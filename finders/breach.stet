// Looks for a way to break a rule, which is how the search for a race or a late save ends.
import ../schema/model { Rule }
import ../solver/condition { Condition, all_hold }
import ../solver/linear { Linear, Obstacle, values_at }
import ../solver/region { Region }
import ../solver/search { region_of, solve_in }
import ./effort { Effort }

// Returns values for the unknowns that meet the premises and make the record break one of the
// rules, or none if there are no such values. It fails with an Obstacle if it can't tell.
pub fn find_breach(
  rules: [Rule],
  record: [Linear],
  premises: [Condition],
  unknown_count: Size,
  effort: Effort,
) -> List<Int>? {
  claim if succeeds and result is some(found) {
    all_hold(premises, found)
      and any rule in rules { not rule.condition.holds(values_at(record, found)) }
  }

  claim if succeeds and result is none {
    every point: [Int] {
      every rule in rules {
        if all_hold(premises, point) { rule.condition.holds(values_at(record, point)) }
      }
    }
  }

  region = try region_of(premises, unknown_count, effort.max_steps)

  // Constraints go first, since breaking one makes a more telling example than passing a bound.
  ordered = rules.sorted_by(rule => rule.name is :bounds(_))

  // Each rule gets its own search, so that a hard one doesn't hide a breach of an easy one.
  var obstacle: Obstacle? = none
  for done, rule in ordered {
    invariant if obstacle is none {
      every point: [Int] {
        every earlier in ordered[..done] {
          if all_hold(premises, point) { earlier.condition.holds(values_at(record, point)) }
        }
      }
    }

    found = find_breach_of(rule.condition, record, region, effort) catch e {
      obstacle = e
      continue
    }

    if found is not none { return found }
  }

  if obstacle is some(reason) { fail reason }
  none
}

fn find_breach_of(
  rule: Condition,
  record: [Linear],
  premises: Region,
  effort: Effort,
) -> List<Int>? {
  claim if succeeds and result is some(found) {
    premises.has(found) and not rule.holds(values_at(record, found))
  }

  claim if succeeds and result is none {
    every point: [Int] {
      if premises.has(point) { rule.holds(values_at(record, point)) }
    }
  }

  solve_in(premises, rule.substitute(record).negated(), effort.baseline, effort.max_steps)
}
