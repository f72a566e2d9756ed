// The fields that each writer should compare, and what makes that a good choice. Fields are known
// by their positions. race_checks.stet and late_checks.stet each make a plan.
import ../definitions/hazard { Hazard, is_protected, needs }
import ../schema/model { Model, Operation }
import ./costly { all_positions, with_cheap }

// `compared` has a list of fields for each operation, and they're all taken from `common`. It's
// minimal if every search for a needless field was finished.
pub data Plan { common: List<Size>, compared: List<List<Size>>, is_minimal: Bool }

// One list of fields, once any needless ones have been dropped.
pub data Pruned { fields: List<Size>, is_minimal: Bool }

// Leaves out the fields that the operation already compares, since checking them adds nothing.
pub fn not_yet_compared(operation: Operation, fields: [Size]) -> List<Size> {
  claim are_new(operation, result) and every position in result { fields.has(position) }
  claim every position in fields { result.has(position) or operation.compares.has(position) }

  fields.filter(position => not operation.compares.has(position))
}

pub spec fn are_new(operation: Operation, fields: [Size]) -> Bool {
  every position in fields { not operation.compares.has(position) }
}

// `compared` has a list for each operation.
pub spec fn are_all_new(model: Model, compared: [List<Size>]) -> Bool {
  compared.size == model.operations.size
    and every at, operation in model.operations { are_new(operation, compared[at]) }
}

pub spec fn are_all_protected(hazard: Hazard, model: Model, compared: [List<Size>]) -> Bool {
  compared.size == model.operations.size and every at, operation in model.operations {
    is_protected(hazard, model, operation, compared[at])
  }
}

// Whether no field could be left out, and no costly one replaced, in any of the plan's lists.
pub spec fn Plan.is_tight(self, hazard: Hazard, model: Model) -> Bool {
  @has_tight_lists(hazard, model)
    and every position in @common { earns_its_place(hazard, model, @common, position) }
}

// The same, for just the operations' own lists. They can only draw on the common one.
pub spec fn Plan.has_tight_lists(self, hazard: Hazard, model: Model) -> Bool {
  @compared.size == model.operations.size and every at, own in @compared {
    (every position in own { @common.has(position) })
      and needs_all(hazard, model, model.operations[at], own)
      and needs_its_costly(hazard, model, model.operations[at], own, @common)
  }
}

pub spec fn needs_all(hazard: Hazard, model: Model, operation: Operation, own: [Size]) -> Bool {
  every position in own { needs(hazard, model, operation, own, position) }
}

// Whether each costly field of a list is needed even with the pool's cheap ones.
pub spec fn needs_its_costly(
  hazard: Hazard,
  model: Model,
  operation: Operation,
  own: [Size],
  pool: [Size],
) -> Bool {
  every position in own {
    if model.costly.has(position) {
      needs(hazard, model, operation, with_cheap(model, own, pool), position)
    }
  }
}

// Whether a field of the common list is needed, and if it's costly, even with every cheap one.
pub spec fn earns_its_place(hazard: Hazard, model: Model, common: [Size], position: Size) -> Bool {
  some_operation_needs(hazard, model, common, position)
    and if model.costly.has(position) {
      some_operation_needs(hazard, model, with_cheap(model, common, all_positions(model)), position)
    }
}

pub spec fn some_operation_needs(
  hazard: Hazard,
  model: Model,
  fields: [Size],
  position: Int,
) -> Bool {
  any operation in model.operations { needs(hazard, model, operation, fields, position) }
}
