// Schemas that mark fields as costly, and what the advice names in their place.
import unsafe_together { Report, VersionChecks, analyze }

// Lists the common checks, and then those of each operation that needs any.
fn lists(checks: VersionChecks) -> List<Text> {
  expect checks.is_minimal
  [checks.fields.join(" ")] + checks.by_operation.filter_map((name, fields) => {
    if fields.is_empty() { none } else { "{name}: {fields.join(" ")}" }
  })
}

// Leaves the mark on just this field.
fn marking(schema: Str, name: Str) -> Text {
  schema.replace("costly field", "field").replace("field {name}:", "costly field {name}:")
}

const listing = """
  field photo: optional text
  costly field photo_size: 0 to 9
  field status: 'draft' | 'live'
  constraint sized: has photo iff photo_size > 0
  constraint presentable: status == 'live' implies has photo
  operation publish: set status to 'live'
  operation clear: remove photo, set photo_size to 0
  """

test "a photo and its size can each stand in for the other" {
  (marked, named) = each(("photo_size", "photo"), ("photo", "photo_size"))
  report = analyze(marking(listing, marked))
  expect report.pairs.map(pair => pair.fields_to_compare.join(" ")) == ["", "{named} status", ""]
  expect lists(report.version_checks) == ["{named} status", "publish: {named}", "clear: status"]
  expect report.late_checks == report.version_checks
  expect "{report}".starts_with("Dangerous: publish with clear\n")
  expect "{report}".ends_with("""
    Pairs: 1 dangerous, 0 unfinished, 2 safe.

    Before saving, compare the versions of: {named}, status
      publish needs: {named}
      clear needs: status
    """)
}

test "only a safeguard puts \"also\" into the advice" {
  report = analyze(listing.replace("costly field", "enforced costly field"))
  expect report.version_checks == analyze(listing).version_checks
  expect report.late_checks == report.version_checks
  expect "{report}".contains("\nBefore saving, also compare the versions of: photo, status\n")
}

const invoice = """
  field net: 0 to 4
  field tax: 0 to 2
  costly field gross: 0 to 6
  field paid: 0 to 6
  constraint adds_up: gross == net + tax
  constraint covered: paid <= gross
  operation pay(n: 0 to 6): set paid to n
  operation price(n: 0 to 4, t: 0 to 2): set net to n, set tax to t, set gross to n + t
  """

test "it may take several fields to stand in for one" {
  expect lists(analyze(invoice).version_checks) == ["net tax paid", "pay: net tax", "price: paid"]
  expect lists(analyze(invoice.replace("costly ", "")).version_checks)
    == ["gross paid", "pay: gross", "price: paid"]
}

test "a costly field is named if no others will do" {
  report = analyze(marking(listing, "status"))
  expect report.version_checks.by_operation["clear"] == ["status"]
  expect report.version_checks.is_minimal and report.late_checks == report.version_checks
}

test "of two costly fields that can stand in for each other, just one is named" {
  report = analyze(listing.replace("field photo:", "costly field photo:"))
  expect report.version_checks.fields is ["photo", "status"] | ["photo_size", "status"]
}

// `crop` changes nothing but the size, so `feature` has to compare that.
const cropping = """
  field is_featured: flag
  constraint sharp: is_featured implies photo_size != 1
  operation feature: set is_featured to true
  operation crop when has photo: set photo_size to 1
  """

test "no field joins the common list to stand in for one that has to be there anyway" {
  checks = analyze("{listing} {cropping}").version_checks
  expect checks.is_minimal and checks.fields == ["photo_size", "status", "is_featured"]
  expect checks.by_operation["publish"] == ["photo_size"]
}

// `hide` needs the address and `localize` needs the zone. Either would do for `post`.
const parcel = """
  costly field address: optional text
  field zone: 0 to 3
  field is_posted: flag
  field is_local: flag
  field is_private: flag
  constraint deliverable: is_posted implies has address or zone > 0
  constraint local: is_local implies zone <= 1
  constraint private: is_private implies not has address
  operation post: set is_posted to true
  operation localize: set is_local to true
  operation hide: set is_private to true
  operation forget when has address and zone > 0: remove address, set zone to 0
  operation rezone when zone > 0: set zone to 2
  operation enter: set address
  """

test "an operation is spared a costly field if the common list has others that will do" {
  checks = analyze(parcel).version_checks
  expect checks.is_minimal and checks.by_operation["hide"] == ["address"]
  expect checks.by_operation["post"] == ["zone"]
}

fn pair_fields(report: Report, one: Str, other: Str) -> List<Text> {
  pair = report.pairs.first_where(pair => pair.one == one and pair.other == other)
    else panic("there's no such pair")
  pair.fields_to_compare
}

test "a pair is spared a costly field that its operation only needs for another pair" {
  report = analyze("""
    {parcel}
    operation send(hidden: flag): set is_posted to true, set is_local to true, set is_private to hidden
    """)

  expect report.version_checks.by_operation["send"] == ["address", "zone"]
  expect pair_fields(report, "forget", "send") == ["zone", "is_posted"]
  expect pair_fields(report, "enter", "send") == ["address", "is_private"]
}

test "an operation may still compare a costly field" {
  report = analyze(
    listing
      .replace("publish:", "publish compares photo_size:")
      .replace("clear:", "clear compares status:")
  )

  expect report.is_safe() and "{report}" == "Pairs: 0 dangerous, 0 unfinished, 3 safe."
}

test "`costly` can still be a name" {
  report = analyze("""
    costly field costly: flag
    field b: flag
    constraint c: b or costly
    operation costly: set costly to true
    """)

  expect report.is_safe() and not report.has_safeguards
}
