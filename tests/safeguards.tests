// Schemas that declare safeguards, and what still gets past them.
import unsafe_together { SchemaError, Value, analyze }
import ./support/reports { dangerous_pairs, dangerous_when_late, late_checks_of, version_checks_of }

const contacts = """
  field email: optional text
  field phone: optional text
  constraint reachable: has email or has phone
  operation remove_email compares phone: remove email
  operation remove_phone: remove phone
  """

test "a writer that compares a field is safe when it saves second, but not when it saves first" {
  report = analyze(contacts)
  expect dangerous_pairs(report) == ["remove_email remove_phone"]
  expect version_checks_of(report) == ["email", "remove_phone: email"]
  expect report.pairs.map(pair => pair.fields_to_compare.join(" ")) == ["", "email", ""]
  expect dangerous_when_late(report).is_empty()
}

test "the advice says that its checks come on top of the safeguards" {
  expect "{analyze(contacts)}".ends_with("""
    Pairs: 1 dangerous, 0 unfinished, 2 safe.

    Before saving, also compare the versions of: email
      remove_phone needs: email
    """)
}

test "following the advice makes the contacts safe" {
  report = analyze(contacts.replace("remove_phone:", "remove_phone compares email:"))
  expect report.is_safe()
  expect "{report}" == "Pairs: 0 dangerous, 0 unfinished, 3 safe."
}

test "a field that's compared isn't suggested, wherever the searches are cut short" {
  report = analyze(contacts, max_steps: each(0..=200))
  expect not report.is_safe()
  for checks in [report.version_checks, report.late_checks] {
    expect checks.by_operation["remove_phone"].has("email")
    expect not checks.by_operation["remove_email"].has("phone")
  }
}

test "comparing a number notices that it's gone, even if it was 0" {
  report = analyze("""
    field price: optional 0 to 0
    field is_live: flag
    constraint priced: is_live implies has price
    operation publish compares price: set is_live to true
    operation clear compares is_live: remove price
    """)

  expect report.is_safe()
}

test "a late list has only what's needed on top of the fields that are compared" {
  schema = """
    field status: 'paid' | 'shipped' | 'canceled'
    field address: optional text
    field label: optional text
    constraint deliverable: status == 'shipped' implies has address and has label
    operation ship when status == 'paid' compares label: set status to 'shipped'
    operation forget when status == 'canceled' compares status: remove address, remove label
    """

  report = analyze(schema)
  expect dangerous_pairs(report).is_empty() and dangerous_when_late(report) == ["ship"]
  expect late_checks_of(report) == ["address", "ship: address"]
  expect "{report}".ends_with("""
    Late checks, the ones to use when more than one save can come between read and save:
    Before saving, also compare the versions of: address
      ship needs: address
    """)

  expect analyze(schema.replace("compares label", "compares label, address")).is_safe()
}

// `buy` is what follows that operation's name.
fn seating(buy: Str) -> Text {
  """
    field seats: 0 to 9
    field sold: 0 to 9
    constraint fits: sold <= seats
    operation buy{buy}
    operation resize(n: 0 to 9) rechecks sold <= n: set seats to n
    """
}

test "buyers who recheck that their seats are free need no version checks" {
  report = analyze(seating("(n: 1 to 3) rechecks sold + n <= seats: increment sold by n"))
  expect report.is_safe()
  expect report.version_checks.fields.is_empty() and report.late_checks.fields.is_empty()
}

test "README.md's seats are dangerous until they get any of its three safeguards" {
  bare = seating("(n: 1 to 3): increment sold by n").replace(" rechecks sold <= n", "")
  expect "{analyze(bare)}".ends_with("""
    Pairs: 2 dangerous, 0 unfinished, 1 safe.

    Before saving, compare the versions of: seats, sold
      buy needs: seats, sold
      resize needs: sold
    """)

  report = analyze(
    each(
      bare.replace("3):", "3) compares seats, sold:").replace("9):", "9) compares sold:"),
      bare
        .replace("3):", "3) rechecks sold + n <= seats:")
        .replace("9):", "9) rechecks sold <= n:"),
      bare.replace("constraint", "enforced constraint"),
    )
  )

  expect report.is_safe() and "{report}" == "Pairs: 0 dangerous, 0 unfinished, 3 safe."
}

test "rechecking for one free seat isn't enough for a buyer of three" {
  report = analyze(seating("(n: 1 to 3) rechecks sold < seats: increment sold by n"))
  expect dangerous_pairs(report) == ["buy buy", "resize buy"]
  expect version_checks_of(report) == ["seats sold", "buy: seats sold"]
  expect late_checks_of(report) == ["seats sold", "buy: seats sold"]
  expect "{report}".contains("\nBefore saving, also compare the versions of: seats, sold\n")
}

test "a recheck is part of being accepted" {
  report = analyze(seating("(n: 1 to 3) rechecks sold > seats: increment sold by n"))
  expect report.never_accepted == ["buy"] and not report.is_safe()
}

test "a recheck doesn't freshen a sum that was worked out from the old record" {
  report = analyze(seating(" rechecks sold < seats: set sold to sold + 1"))
  expect report.pairs.size == 3 and dangerous_pairs(report).is_empty()
  expect dangerous_when_late(report) == ["buy"]
  expect late_checks_of(report) is ["seats", "buy: seats"] | ["sold", "buy: sold"]
}

const order = """
  field status: 'cart' | 'paid' | 'shipped' | 'canceled'
  field address: optional text
  constraint deliverable: status == 'shipped' implies has address
  operation pay when status == 'cart' and has address: set status to 'paid'
  operation ship when status == 'paid' rechecks has address: set status to 'shipped'
  operation cancel when status != 'shipped': set status to 'canceled'
  operation forget rechecks status == 'canceled': remove address
  """

test "shipping has to recheck the address, since the status may have come back" {
  expect analyze(order).is_safe()

  report = analyze(order.replace("rechecks has address", "rechecks status == 'paid'"))
  expect report.pairs.size == 10 and dangerous_pairs(report).is_empty()
  expect dangerous_when_late(report) == ["ship"]
  expect late_checks_of(report) == ["address", "ship: address"]
}

test "a save that the store refuses breaks nothing else either" {
  report = analyze("""
    field seats: 0 to 9
    field sold: 0 to 9
    enforced constraint fits: sold <= seats
    enforced field views: 0 to 1_000_000_000
    operation buy: increment sold
    operation refund: decrement sold
    operation view: increment views
    """)

  expect dangerous_pairs(report) == ["refund refund"]
  some(:dangerous(found)) = report.verdict("refund", "refund") else panic("it isn't dangerous")
  expect found.broken == [:bounds("sold")]
  expect version_checks_of(report) == ["sold", "refund: sold"]
  expect report.late_saves.values() == [:safe, :safe, :safe]
  expect "{report}".ends_with("also compare the versions of: sold\n  refund needs: sold")
}

test "an example stays within an enforced bound, even where passing it would be simplest" {
  report = analyze("""
    enforced field taken: 0 to 9
    constraint not_eight: taken != 8 and taken <= 9
    operation take_two when taken == 7 or taken == 0: increment taken by 2
    operation take_some(n: 1 to 9) when taken == 7 or taken == 0: increment taken by n
    """)

  some(:dangerous(found)) = report.verdict("take_two", "take_some") else panic("it isn't dangerous")
  expect found.after_both.get("taken") == Value.number(8)
  expect found.broken == [:constraint("not_eight")]
}

test "the words for safeguards can still be names" {
  report = analyze("""
    field compares: flag
    field rechecks: flag
    field enforced: flag
    constraint c: compares or rechecks or enforced
    operation x compares compares rechecks rechecks: set enforced to false
    """)

  expect report.is_safe()
}

test "a safeguard counts as declared even if it refuses nothing" {
  schema = "field seats: 0 to 9 operation book: increment seats"
  extra = each(
    "enforced field note: flag",
    "enforced constraint c: true",
    "field note: flag operation mark compares note: set note to true",
    "operation clear rechecks true: set seats to 0",
  )

  expect not analyze(schema).has_safeguards
  expect "{analyze("{schema} {extra}")}".contains("Before saving, also compare")
}

test "the advice may name a field that's declared below, which has to move up to be compared" {
  email = "field email: optional text"
  phone = "field phone: optional text"
  rest = "constraint reachable: has email or has phone operation drop compares email: remove phone"
  report = analyze("{email} operation clear(phone: flag): remove email {phone} {rest}")
  expect late_checks_of(report) == ["phone", "clear: phone"]

  advised = "operation clear(is_sure: flag) compares phone: remove email"
  expect analyze("{email} {advised} {phone} {rest}") fails SchemaError { .. }
  expect analyze("{email} {phone} {advised} {rest}").is_safe()
}
