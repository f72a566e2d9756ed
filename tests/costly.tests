// Schemas that mark fields as costly, and what the advice names in their place.
import unsafe_together { analyze }

const listing = """
  field photo: optional text
  costly field photo_size: 0 to 9
  field status: 'draft' | 'live'
  constraint sized: has photo iff photo_size > 0
  constraint presentable: status == 'live' implies has photo
  operation publish: set status to 'live'
  operation clear: remove photo, set photo_size to 0
  """

test "an operation may still compare a costly field" {
  report = analyze(
    listing
      .replace("publish:", "publish compares photo_size:")
      .replace("clear:", "clear compares status:")
  )

  expect report.is_safe() and "{report}" == "Pairs: 0 dangerous, 0 unfinished, 3 safe."
}

test "`costly` can still be a name" {
  report = analyze("""
    costly field costly: flag
    field b: flag
    constraint c: b or costly
    operation costly: set costly to true
    """)

  expect report.is_safe() and not report.has_safeguards
}
