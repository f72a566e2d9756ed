// Schemas that were written by hand, with answers that a reader can check.
import unsafe_together { Example, Value, analyze }
import ./support/reports { dangerous_pairs, version_checks_of }

// This is README.md's schema.
const product = """
  # Declare a field before you use it. Line breaks don't matter, except after a mark.
  field stock: 0 to 1_000_000            # Both ends are included, and may be any 64-bit integers.
  field reserved: 0 to 1_000_000
  field is_listed: flag
  field status: 'draft' | 'live'
  field discount: optional 5 to 50       # Any field can be optional.
  field photo: optional text             # Only its presence is tracked.

  constraint covered: reserved <= stock
  constraint presentable: status == 'live' implies has photo and is_listed

  operation reserve(amount: 1 to 100) when status == 'live': increment reserved by amount
  operation write_off: decrement stock
  operation publish: set status to 'live', set is_listed to true
  operation upload: set photo
  operation reset: remove discount, remove photo
  """

fn only_example(schema: Str) -> Example {
  [found] = analyze(schema).pairs.filter(pair => pair.verdict is not :safe)
    else panic("expected just one pair that isn't safe")
  :dangerous(example) = found.verdict else panic("the pair is unfinished")
  example
}

test "the README's schema has four dangerous pairs" {
  expect dangerous_pairs(analyze(product))
    == ["reserve reserve", "reserve write_off", "write_off write_off", "publish reset"]
}

test "copying an absent field removes its target" {
  kind = each("text", "flag", "1 to 5", "'sms' | 'mail'")
  source = each("backup", "(backup)")
  example = only_example("""
    field main: optional {kind}
    field backup: optional {kind}
    field is_active: flag
    constraint reachable: is_active implies has main
    operation promote: set main to {source}
    operation activate: set is_active to true
    """)

  expect example.start.get("backup") == Value.absent
  expect example.after_both.get("main") == Value.absent
}

test "copying an absent field into a required one isn't accepted" {
  schema = """
    field main: text  field backup: optional text
    operation promote when not has backup: set main to backup
    """

  report = analyze(schema)
  expect report.never_accepted == ["promote"] and not report.is_safe()
  expect analyze(schema.replace("main: text", "main: optional text")).is_safe()
}

test "a decrement brings a removed number back, counting from 0" {
  schema = """
    field credit: optional 0 to 9
    operation close: remove credit
    operation spend when credit == 5: decrement credit
    """

  report = analyze(schema)
  expect report.pairs.size == 3 and dangerous_pairs(report) == ["close spend"]
  expect version_checks_of(report) == ["credit", "spend: credit"]

  example = only_example(schema)
  expect example.start.get("credit") == Value.number(5)
  expect example.after_both.get("credit") == Value.number(-1)
  expect example.broken == [:bounds("credit")]
}

test "two toggles can turn both flags off" {
  example = only_example("""
    field a: flag
    field b: flag
    constraint one_is_on: a or b
    operation toggle_a: set a to not a
    operation toggle_b: set b to not b
    """)

  expect example.after_both.values() == [:flag(false), :flag(false)]
}

test "two choices can be set to the same option" {
  example = only_example("""
    field author: 'ann' | 'bo' | 'cy'
    field reviewer: 'ann' | 'bo' | 'cy'
    constraint independent: author != reviewer
    operation hand_over(who: 'ann' | 'bo' | 'cy'): set author to who
    operation assign(who: 'ann' | 'bo' | 'cy'): set reviewer to who
    """)

  expect example.first.arguments == example.second.arguments
}

test "two absent choices are equal" {
  schema = """
    field author: optional 'ann' | 'bo'
    field reviewer: optional 'ann' | 'bo'
    constraint independent: author != reviewer
    operation resign: remove author
    operation recuse: remove reviewer
    """

  report = analyze(schema)
  expect report.pairs.size == 3 and dangerous_pairs(report) == ["resign recuse"]
  expect only_example(schema).broken == [:constraint("independent")]
  expect version_checks_of(report) == ["author reviewer", "resign: reviewer", "recuse: author"]
}

test "a chain compares only neighbors" {
  report = analyze("""
    field a: 0 to 1  field b: 0 to 1  field c: 0 to 1
    constraint alternate: a != b != c
    operation flip: set a to 1 - a, set b to 1 - b, set c to 1 - c
    """)

  expect report.is_safe() and "{report}" == "Pairs: 0 dangerous, 0 unfinished, 1 safe."
}

test "a pair is only two writers, so no pair breaks a rule that takes three" {
  report = analyze("""
    field a: optional text  field b: optional text  field c: optional text
    constraint reachable: has a or has b or has c
    operation drop_a when has b and has c: remove a
    operation drop_b when has a and has c: remove b
    operation drop_c when has a and has b: remove c
    """)

  expect dangerous_pairs(report).is_empty()
}

test "a schema isn't safe if a third save can break it, though its pairs are" {
  booking = "field seats: 0 to 9 operation book when seats < 8: increment seats"
  page = """
    field status: 'draft' | 'review' | 'live'
    field photo: optional text
    constraint presentable: status == 'live' implies has photo
    operation publish when status == 'review': set status to 'live'
    operation retract: set status to 'draft'
    operation drop_photo when status == 'draft': remove photo
    """

  report = analyze(each(booking, page))
  expect dangerous_pairs(report).is_empty() and not report.is_safe()
}

test "removals of three contact methods race, since a record may have only two" {
  report = analyze("""
    field a: optional text  field b: optional text  field c: optional text
    constraint reachable: has a or has b or has c
    operation drop_a: remove a  operation drop_b: remove b  operation drop_c: remove c
    """)

  expect dangerous_pairs(report) == ["drop_a drop_b", "drop_a drop_c", "drop_b drop_c"]
}

test "parentheses may nest 60 deep" {
  expect analyze("field x: flag constraint c: {"(".repeat(60)}x{")".repeat(60)}").is_safe()
}

const replacements: List<Text> = """
  0 -1 9223372036854775807 -9223372036854775808 18446744073709551615 9223372036854775807*stock
  4611686018427387904*(reserved-stock) -9223372036854775807*reserved stock reserved amount discount
  photo status is_listed not has optional ( ) ' , : != == é field count(
  """.words()
  .map(word => copy word)

test "no one word, however odd or large, makes a schema panic" {
  set_time_limit(120s)

  // The README's schema has little arithmetic for a huge number to land in, so this adds some.
  schema = """
    {product}
    constraint margin: reserved + 2 * discount <= 3 * stock + 5
    operation recount(amount: -9 to 9) when stock + amount >= 1 :
      set stock to 2 * reserved + amount , increment reserved by 3 - stock
    """

  words = schema.lines().flat_map(line => line.cut('#').0.words().map(word => copy word))
  var accepted = 0
  for at in 0..words.size {
    for replacement in replacements {
      var damaged = copy words
      damaged[at] = replacement
      report = analyze(damaged.join(" "), max_steps: 20_000) catch _ { continue }
      expect "{report}".contains("Pairs: ")
      accepted += 1
    }
  }

  expect accepted > 100
}

test "a comment ends at a carriage return, and doesn't hide the lines after it" {
  report = analyze("field seats: 0 to 9  # per flight\roperation book: increment seats\r")
  expect dangerous_pairs(report) == ["book book"]
}
