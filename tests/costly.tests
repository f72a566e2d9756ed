// Schemas that mark fields as costly, and what the advice names in their place.
import unsafe_together { Report, analyze }
import ./support/reports { dangerous_when_late, late_checks_of, version_checks_of }

// Leaves the mark on just this field.
fn marking(schema: Str, name: Str) -> Text {
  schema.replace("costly field", "field").replace("field {name}:", "costly field {name}:")
}

const listing = """
  field photo: optional text
  costly field photo_size: 0 to 9
  field status: 'draft' | 'live'
  constraint sized: has photo iff photo_size > 0
  constraint presentable: status == 'live' implies has photo
  operation publish: set status to 'live'
  operation clear: remove photo, set photo_size to 0
  """

test "a photo and its size can each stand in for the other" {
  (marked, named) = each(("photo_size", "photo"), ("photo", "photo_size"))
  report = analyze(marking(listing, marked))
  expect report.pairs.map(pair => pair.fields_to_compare.join(" ")) == ["", "{named} status", ""]
  expect version_checks_of(report) == ["{named} status", "publish: {named}", "clear: status"]
  expect report.late_checks == report.version_checks
  expect "{report}".starts_with("Dangerous: publish with clear\n")
  expect "{report}".ends_with("""
    Pairs: 1 dangerous, 0 unfinished, 2 safe.

    Before saving, compare the versions of: {named}, status
      publish needs: {named}
      clear needs: status
    """)
}

test "only a safeguard puts \"also\" into the advice" {
  report = analyze(listing.replace("costly field", "enforced costly field"))
  expect report.version_checks == analyze(listing).version_checks
  expect report.late_checks == report.version_checks
  expect "{report}".contains("\nBefore saving, also compare the versions of: photo, status\n")
}

const invoice = """
  field net: 0 to 4
  field tax: 0 to 2
  costly field gross: 0 to 6
  field paid: 0 to 6
  constraint adds_up: gross == net + tax
  constraint covered: paid <= gross
  operation pay(n: 0 to 6): set paid to n
  operation price(n: 0 to 4, t: 0 to 2): set net to n, set tax to t, set gross to n + t
  """

test "it may take several fields to stand in for one" {
  expect version_checks_of(analyze(invoice)) == ["net tax paid", "pay: net tax", "price: paid"]
  expect version_checks_of(analyze(invoice.replace("costly ", "")))
    == ["gross paid", "pay: gross", "price: paid"]
  expect "{analyze(invoice)}".contains("""
    Before saving, compare the versions of: net, tax, paid
      pay needs: net, tax
      price needs: paid
    """)
}

test "a costly field is named if no others will do" {
  report = analyze(marking(listing, "status"))
  expect report.version_checks.by_operation["clear"] == ["status"]
  expect report.version_checks.is_minimal and report.late_checks == report.version_checks
}

test "of two costly fields that can stand in for each other, just one is named" {
  report = analyze(listing.replace("field photo:", "costly field photo:"))
  expect report.version_checks.fields is ["photo", "status"] | ["photo_size", "status"]
}

// `crop` changes nothing but the size, so `feature` has to compare that.
const cropping = """
  field is_featured: flag
  constraint sharp: is_featured implies photo_size != 1
  operation feature: set is_featured to true
  operation crop when has photo: set photo_size to 1
  """

test "no field joins the common list to stand in for one that has to be there anyway" {
  checks = analyze("{listing} {cropping}").version_checks
  expect checks.is_minimal and checks.fields == ["photo_size", "status", "is_featured"]
  expect checks.by_operation["publish"] == ["photo_size"]
}

// `hide` needs the address and `localize` needs the zone. Either would do for `post`.
const parcel = """
  costly field address: optional text
  field zone: 0 to 3
  field is_posted: flag
  field is_local: flag
  field is_private: flag
  constraint deliverable: is_posted implies has address or zone > 0
  constraint local: is_local implies zone <= 1
  constraint private: is_private implies not has address
  operation post: set is_posted to true
  operation localize: set is_local to true
  operation hide: set is_private to true
  operation forget when has address and zone > 0: remove address, set zone to 0
  operation rezone when zone > 0: set zone to 2
  operation enter: set address
  """

test "an operation is spared a costly field if the common list has others that will do" {
  checks = analyze(parcel).version_checks
  expect checks.is_minimal and checks.by_operation["hide"] == ["address"]
  expect checks.by_operation["post"] == ["zone"]
}

fn pair_fields(report: Report, one: Str, other: Str) -> List<Text> {
  pair = report.pairs.first_where(pair => pair.one == one and pair.other == other)
    else panic("there's no such pair")
  pair.fields_to_compare
}

test "a pair is spared a costly field that its operation only needs for another pair" {
  report = analyze("""
    {parcel}
    operation send(hidden: flag): set is_posted to true, set is_local to true, set is_private to hidden
    """)

  expect report.version_checks.by_operation["send"] == ["address", "zone"]
  expect pair_fields(report, "forget", "send") == ["zone", "is_posted"]
  expect pair_fields(report, "enter", "send") == ["address", "is_private"]
}

test "an operation may still compare a costly field" {
  report = analyze(
    listing
      .replace("publish:", "publish compares photo_size:")
      .replace("clear:", "clear compares status:")
  )

  expect report.is_safe() and "{report}" == "Pairs: 0 dangerous, 0 unfinished, 3 safe."
}

test "`costly` can still be a name" {
  report = analyze("""
    costly field costly: flag
    field b: flag
    constraint c: b or costly
    operation costly: set costly to true
    """)

  expect report.is_safe() and not report.has_safeguards
}

test "a late save can compare the field that it overwrites, in place of a costly one" {
  (marked, named) = each(("seats", "sold"), ("sold", "seats"))
  schema = """
    field seats: 0 to 9
    field sold: 0 to 9
    constraint fits: sold <= seats
    operation buy rechecks sold < seats: set sold to sold + 1
    operation resize(n: 0 to 9) rechecks sold <= n: set seats to n
    """

  report = analyze(marking(schema, marked))
  expect report.pairs.size == 3 and report.pairs.all(pair => pair.verdict is :safe)
  expect dangerous_when_late(report) == ["buy"]
  expect late_checks_of(report) == [named, "buy: {named}"]
}

const order = """
  field status: 'cart' | 'paid' | 'shipped' | 'canceled'
  costly field address: optional text
  field zone: optional 1 to 3
  constraint zoned: has address iff has zone
  constraint deliverable: status == 'shipped' implies has address
  operation pay when status == 'cart' and has address: set status to 'paid'
  operation ship when status == 'paid': set status to 'shipped'
  operation cancel when status != 'shipped': set status to 'canceled'
  operation forget when status == 'canceled': remove address, remove zone
  """

test "a late save can compare a field that's in none of the constraints that it touches" {
  report = analyze(order)
  expect report.pairs.size == 10 and report.pairs.all(pair => pair.verdict is :safe)
  expect dangerous_when_late(report) == ["ship", "forget"]
  expect late_checks_of(report) == ["status zone", "ship: zone", "forget: status"]
  expect "{report}".ends_with("""
    Late checks, the ones to use when more than one save can come between read and save:
    Before saving, compare the versions of: status, zone
      ship needs: zone
      forget needs: status
    """)
}

test "the late checks name a costly field if no others will do" {
  report = analyze(order.replace("constraint zoned: has address iff has zone", ""))
  expect late_checks_of(report) == ["status address", "ship: address", "forget: status"]
}

test "a field that stops races in place of a costly one may not stop late saves" {
  schema = """
    costly field photo: optional text
    field is_cleared: flag
    field is_live: flag
    constraint presentable: is_live implies has photo
    operation publish when not is_cleared: set is_live to true
    operation clear: remove photo, set is_cleared to true
    operation reopen: set is_cleared to false
    """

  report = analyze(schema)
  expect report.version_checks.by_operation["publish"] == ["is_cleared"]
  expect dangerous_when_late(report) == ["publish"]
  expect late_checks_of(report) == ["photo is_live", "publish: photo", "clear: is_live"]
}

test "a costly field is only left out once a search shows that others will do" {
  report = analyze(order, max_steps: each(0..=300))
  ship = report.late_checks.by_operation["ship"]
  expect ship.has("address") or ship.has("zone")
  expect not (report.late_checks.is_minimal and ship.has("address"))
}
