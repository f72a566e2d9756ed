// Each save in a history is a late save, so checks that stop every harmful one keep the record
// valid for good.
part of history

pub proof fn harmless_saves_stay_valid(model: Model, saves: [Save]) {
  require is_history(model, saves)
  require every save in saves { not is_harmful(model, save.operation, save.point) }
  claim are_all_valid(model, saves)

  prove every at, save in saves { is_valid(model, save.after(model)) } by {
    is_valid_after(model, saves, at)
  }
}

proof fn is_valid_after(model: Model, saves: [Save], at: Size) {
  require is_history(model, saves) and at < saves.size
  require every save in saves { not is_harmful(model, save.operation, save.point) }
  claim is_valid(model, saves[at].after(model))

  if at > 0 { is_valid_after(model, saves, at - 1) }
  prove every then in 0..=at {
    could_become(model, saves[then].stored(model), saves[at].stored(model))
  } by {
    is_within_reach(model, saves, then, at)
  }
}

proof fn is_within_reach(model: Model, saves: [Save], then: Size, now: Size) {
  require is_history(model, saves) and then <= now < saves.size
  claim could_become(model, saves[then].stored(model), saves[now].stored(model))

  if then == now { return }
  is_within_reach(model, saves, then, now - 1)
  last = saves[now - 1]
  inputs = first_inputs_of(model, last.operation, last.point)
  one_more_save(model, last.operation, inputs, saves[then].stored(model), last.stored(model))
}

pub proof fn one_more_save(
  model: Model,
  operation: Operation,
  inputs: [Int],
  start: [Int],
  stored: [Int],
) {
  require model.operations.has(operation) and stored.size == 2 * model.fields.size
  require could_become(model, start, stored)
  claim could_become(model, start, saved(operation, inputs, stored))

  after = saved(operation, inputs, stored)
  prove every position in 0..model.fields.size {
    field_could_become(model, position, start, after)
  } by {
    prove is_unchanged(position, stored, after) or could_give(operation, position, after)
    prove field_could_become(model, position, start, stored)
  }
}
