// What it is for any number of writers to save, in any order.
part history_lemmas

import ../schema/model { Model, Operation }
import ./late_saves {
  after_save_of, could_become, could_give, field_could_become, is_harmful, may_save_late, stored_of,
}
import ./saves { first_inputs_of, is_accepted, is_unchanged, is_valid, saved, start_of }

// The point is laid out as in late_saves.stet.
pub data Save { operation: Operation, point: List<Int> }

pub spec fn Save.is_declared(self, model: Model) -> Bool {
  any operation in model.operations { identical(operation, @operation) }
}

pub spec fn Save.stored(self, model: Model) -> [Int] { stored_of(model, @operation, @point) }

pub spec fn Save.after(self, model: Model) -> [Int] { after_save_of(model, @operation, @point) }

// Whether each writer read the record as it once was, was accepted there, and saved on top of what
// the writer before it left. This doesn't rest on the rule for what a late save may find.
// A save that a safeguard refuses changes nothing, so it's left out.
pub spec fn is_history(model: Model, saves: [Save]) -> Bool {
  every at, save in saves {
    save.is_declared(model)
      and (any then in 0..=at { start_of(model, save.point) == saves[then].stored(model) })
      and is_accepted(model, save.operation, save.point)
      and may_save_late(model, save.operation, save.point)
      and (at == 0 or save.stored(model) == saves[at - 1].after(model))
  }
}

pub spec fn are_all_valid(model: Model, saves: [Save]) -> Bool {
  every save in saves { is_valid(model, save.after(model)) }
}
