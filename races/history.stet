// Any number of writers, saving in any order. Each of their saves is a late save, so checks that
// stop every harmful one keep the record valid for good.
import ../schema/model { Model, Operation }
import ./definitions { first_inputs_of, is_accepted, is_unchanged, is_valid, saved, start_of }
import ./late_definitions {
  after_save_of, could_become, could_give, field_could_become, is_harmful, may_save_late, stored_of,
}

// The point is laid out as in late_definitions.stet.
pub data Save { operation: Operation, point: List<Int> }

pub spec fn Save.is_declared(self, model: Model) -> Bool {
  any operation in model.operations { identical(operation, @operation) }
}

pub spec fn Save.stored(self, model: Model) -> [Int] { stored_of(model, @operation, @point) }

pub spec fn Save.after(self, model: Model) -> [Int] { after_save_of(model, @operation, @point) }

// Whether each writer read the record as it once was, was accepted there, and saved on top of what
// the writer before it left. This doesn't rest on the rule for what a late save may find.
// A save that a safeguard refuses changes nothing, so it's left out.
pub spec fn is_history(model: Model, saves: [Save]) -> Bool {
  every at, save in saves {
    save.is_declared(model)
      and (any then in 0..=at { start_of(model, save.point) == saves[then].stored(model) })
      and is_accepted(model, save.operation, save.point)
      and may_save_late(model, save.operation, save.point)
      and (at == 0 or save.stored(model) == saves[at - 1].after(model))
  }
}

pub spec fn are_all_valid(model: Model, saves: [Save]) -> Bool {
  every save in saves { is_valid(model, save.after(model)) }
}

pub proof fn harmless_saves_stay_valid(model: Model, saves: [Save]) {
  require is_history(model, saves)
  require every save in saves { not is_harmful(model, save.operation, save.point) }
  claim are_all_valid(model, saves)

  prove every at, save in saves { is_valid(model, save.after(model)) } by {
    is_valid_after(model, saves, at)
  }
}

proof fn is_valid_after(model: Model, saves: [Save], at: Size) {
  require is_history(model, saves) and at < saves.size
  require every save in saves { not is_harmful(model, save.operation, save.point) }
  claim is_valid(model, saves[at].after(model))

  if at > 0 { is_valid_after(model, saves, at - 1) }
  prove every then in 0..=at {
    could_become(model, saves[then].stored(model), saves[at].stored(model))
  } by {
    is_within_reach(model, saves, then, at)
  }
}

proof fn is_within_reach(model: Model, saves: [Save], then: Size, now: Size) {
  require is_history(model, saves) and then <= now < saves.size
  claim could_become(model, saves[then].stored(model), saves[now].stored(model))

  if then == now { return }
  is_within_reach(model, saves, then, now - 1)
  last = saves[now - 1]
  inputs = first_inputs_of(model, last.operation, last.point)
  one_more_save(model, last.operation, inputs, saves[then].stored(model), last.stored(model))
}

pub proof fn one_more_save(
  model: Model,
  operation: Operation,
  inputs: [Int],
  start: [Int],
  stored: [Int],
) {
  require model.operations.has(operation) and stored.size == 2 * model.fields.size
  require could_become(model, start, stored)
  claim could_become(model, start, saved(operation, inputs, stored))

  after = saved(operation, inputs, stored)
  prove every position in 0..model.fields.size {
    field_could_become(model, position, start, after)
  } by {
    prove is_unchanged(position, stored, after) or could_give(operation, position, after)
    prove field_could_become(model, position, start, stored)
  }
}
