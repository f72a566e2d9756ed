// The fields that a schema marks as a poor choice to compare. The rest are called cheap.
import ../schema/model { Model }

// Fields are dropped from a list in order. So a costly one is tried while every cheap one is still
// there, and only stays if they can't stand in for it.
pub fn costly_first(model: Model, fields: [Size]) -> List<Size> {
  claim every position in result { fields.has(position) }
  claim every position in fields { result.has(position) }

  fields.sorted_by(position => not model.costly.has(position))
}

pub fn has_costly(model: Model, fields: [Size]) -> Bool {
  fields.any(position => model.costly.has(position))
}

pub fn only_cheap(model: Model, fields: [Size]) -> List<Size> {
  fields.filter(position => not model.costly.has(position))
}
