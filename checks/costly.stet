// The fields that a schema marks as a poor choice to compare. The rest are called cheap.
import ../schema/model { Model }

// Fields are dropped from a list in order. So a costly one is tried while every cheap one is still
// there, and only stays if they can't stand in for it.
pub fn costly_first(model: Model, fields: [Size]) -> List<Size> {
  claim is_costly_first(model, result)
  claim every position in result { fields.has(position) }
  claim every position in fields { result.has(position) }

  fields.sorted_by(position => not model.costly.has(position))
}

pub fn has_costly(model: Model, fields: [Size]) -> Bool {
  fields.any(position => model.costly.has(position))
}

pub fn only_cheap(model: Model, fields: [Size]) -> List<Size> {
  fields.filter(position => not model.costly.has(position))
}

pub fn all_cheap(model: Model) -> List<Size> {
  claim every position in result { not model.costly.has(position) }
  claim every position in 0..model.fields.size {
    result.has(position) or model.costly.has(position)
  }

  fields: List<Size> = List.filled_by(model.fields.size, position => position)
  only_cheap(model, fields)
}

// A list, and each cheap field of the pool.
pub spec fn with_cheap(model: Model, fields: [Size], pool: [Size]) -> [Size] {
  claim every position in result {
    fields.has(position) or (pool.has(position) and not model.costly.has(position))
  }

  claim every position in fields { result.has(position) }
  claim every position in pool { result.has(position) or model.costly.has(position) }

  fields + pool.filter(position => not model.costly.has(position))
}

pub spec fn all_positions(model: Model) -> [Size] {
  claim every position in result { position < model.fields.size }
  claim every position in 0..model.fields.size { result.has(position) }

  range_list(0, model.fields.size).map(position => Size(position))
}

pub spec fn is_costly_first(model: Model, fields: [Size]) -> Bool {
  every at, position in fields {
    if model.costly.has(position) {
      every earlier in fields[..at] { model.costly.has(earlier) }
    }
  }
}

pub spec fn has_every_cheap(model: Model, fields: [Size]) -> Bool {
  every position in 0..model.fields.size { fields.has(position) or model.costly.has(position) }
}
