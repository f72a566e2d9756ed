// Chooses the fields whose versions each writer should compare. Fields are known by their
// positions.
//
// Comparing every field catches every race, since a first writer that changes nothing does no harm.
// So this starts from all of them, and drops one only when a search shows that it isn't needed. A
// search that can't finish then costs an extra check, and never a missed race.
import ../schema/field { value_slot }
import ../schema/model { Model, Operation }
import ./finder { Effort, Outcome }

// `compared` has a list of fields for each operation. It's minimal if no search was unfinished.
pub data Plan { compared: List<List<Size>>, is_minimal: Bool }

// Two operations that may race when they save in this order.
data Clash { first: Size, second: Size }

data Pruned { fields: List<Size>, is_minimal: Bool }

// The outcomes are those of `finder.survey`.
pub fn plan(model: Model, outcomes: [List<Outcome>], effort: Effort) -> Plan {
  clashes = find_clashes(outcomes)

  // The last fields to be tried are the likeliest to stay, so the most promising go there.
  promises = List.filled_by(model.fields.size, position => promise(model, position, clashes))
  var fields: List<Size> = List.filled_by(model.fields.size, position => position)
  fields.sort_by(position => promises[position])

  // Pruning for all the writers at once has them settle on the same few fields.
  common = prune(model, fields, clashes, effort)

  var compared = List<List<Size>>(), is_minimal = common.is_minimal
  for second in 0..model.operations.size {
    own = prune(model, common.fields, clashes.filter(clash => clash.second == second), effort)
    compared.push(own.fields)
    if not own.is_minimal { is_minimal = false }
  }

  Plan { compared, is_minimal }
}

pub fn writes(operation: Operation, position: Size) -> Bool {
  operation.writes.has(value_slot(position))
}

// Ranks a field by how many clashes it could catch, and then by how many both writers change it in.
fn promise(model: Model, position: Size, clashes: [Clash]) -> (Size, Size) {
  catchable = clashes.filter(clash => writes(model.operations[clash.first], position))
  (catchable.size, catchable.count(clash => writes(model.operations[clash.second], position)))
}

fn find_clashes(outcomes: [List<Outcome>]) -> List<Clash> {
  var clashes = List<Clash>()
  for first, row in outcomes {
    for second, outcome in row {
      if outcome is not :no_race { clashes.push(Clash { first, second }) }
    }
  }

  clashes
}

// Given fields that catch every race of the clashes, drops those that the rest can do without.
fn prune(model: Model, fields: [Size], clashes: [Clash], effort: Effort) -> Pruned {
  var kept = copy fields, is_minimal = true
  for position in fields {
    others = kept.filter(other => other != position)
    match find_escape(model, position, others, clashes, effort) {
      :no_race => kept = others
      :race(_) => {}
      :unknown(_) => is_minimal = false
    }
  }

  Pruned { fields: kept, is_minimal }
}

// Looks for a race that gets past the other fields once one is dropped.
fn find_escape(
  model: Model,
  dropped: Size,
  others: [Size],
  clashes: [Clash],
  effort: Effort,
) -> Outcome {
  for clash in clashes {
    first = model.operations[clash.first]
    if not writes(first, dropped) { continue }

    outcome = finder.outcome(model, first, model.operations[clash.second], others, effort)
    if outcome is not :no_race { return outcome }
  }

  :no_race
}
