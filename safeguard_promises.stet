// What a report promises about safeguards. The other promises cover them too, since a race, a
// harmful late save and a history all leave out the saves that they refuse.
part of unsafe_together

// Whether each operation's own list has none of the fields that it already compares.
spec fn VersionChecks.repeat_nothing(self, model: Model) -> Bool {
  every operation in model.operations {
    @by_operation.get(operation.name) is some(names) and every position, field in model.fields {
      not (operation.compares.has(position) and names.has(field.name))
    }
  }
}

// The rest is for the proofs.

proof fn named_checks_are_new(named: VersionChecks, model: Model, plan: Plan) {
  require model.is_unambiguous()
    and named.are_names_for(model, plan)
    and are_all_new(model, plan.compared)
  claim named.repeat_nothing(model)
}
