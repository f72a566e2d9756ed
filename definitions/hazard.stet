// What a list of checks is meant to stop. Whatever is said of both kinds of list is said once, with
// a Hazard to tell which.
part hazard_lemmas

import ../schema/field { Unlimited, is_int }
import ../schema/model { Model, Operation }
import ../solver/linear { coordinate }
import ./history
import ./late_saves {
  Witness, is_harmful, is_of_real_size, is_protected_from_late_saves, needs_for_late_saves,
  stored_of,
}
import ./races {
  is_noticed_without, is_protected_from_races, is_race, needs_for_races, never_races,
}
import ./saves { first_inputs_of, is_unchanged, is_valid, saved, section, start_of }

pub type Hazard = races | late_saves

pub spec fn is_protected(
  hazard: Hazard,
  model: Model,
  operation: Operation,
  compared: [Size],
) -> Bool {
  match hazard {
    :races => is_protected_from_races(model, operation, compared)
    :late_saves => is_protected_from_late_saves(model, operation, compared)
  }
}

// Whether something harmful gets past all of the compared fields, apart from this one.
pub spec fn needs(
  hazard: Hazard,
  model: Model,
  operation: Operation,
  compared: [Size],
  position: Int,
) -> Bool {
  match hazard {
    :races => needs_for_races(model, operation, compared, position)
    :late_saves => needs_for_late_saves(model, operation, compared, position)
  }
}
