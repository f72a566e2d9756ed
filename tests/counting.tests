// Schemas with a rule for each of many members, and counts over all of them. Trying every subset of
// the members would never finish, so the searches have to add the rules up.
import random { Rng }
import unsafe_together { analyze }
import ./support/reports { dangerous_pairs, is_settled, version_checks_of }

const max_steps = 1_000_000

// A field's kind, a flag that reads it, and changes that turn that flag on and off.
data Switch { kind: Text, flag: Text, on: Text, off: Text }

const switches: List<Switch> = [
  Switch { kind: "flag", flag: "?", on: "set ? to true", off: "set ? to false" },
  Switch { kind: "flag", flag: "(not ?)", on: "set ? to false", off: "set ? to true" },
  Switch { kind: "optional flag", flag: "?", on: "set ? to true", off: "remove ?" },
  Switch { kind: "optional text", flag: "has ?", on: "set ?", off: "remove ?" },
]

// With each of these, a member that has A also has B. M is a flag that isn't counted.
const rules: List<Text> = [
  "A implies B",
  "not (A and not B)",
  "B or not A",
  "A implies M and B",
  "A iff B and M",
  "(A implies M) and (M implies B)",
  "count(A) <= count(B)",
]

fn any_switch(edit rng: Rng, name: Str) -> Switch {
  switch = switches[rng.below(switches.size)]
  Switch {
    kind: switch.kind,
    flag: switch.flag.replace("?", name),
    on: switch.on.replace("?", name),
    off: switch.off.replace("?", name),
  }
}

// No valid record of this schema has a total_a above its total_b.
fn counted_members(seed: u64) -> Text {
  var rng = random.new(seed), text = "field total_a: 0 to 30 field total_b: 0 to 30\n"
  var a_flags = List<Text>(), b_flags = List<Text>()
  for n in 0..20 + rng.below(10) {
    a = any_switch(edit rng, "a{n}")
    b = any_switch(edit rng, "b{n}")
    rule =
      rules[rng.below(rules.size)].replace("A", a.flag).replace("B", b.flag).replace("M", "m{n}")
    text.add("field a{n}: {a.kind} field b{n}: {b.kind} field m{n}: flag constraint c{n}: {rule}\n")
    a_flags.push(a.flag)
    b_flags.push(b.flag)

    // A few members' operations are enough, since each search is about all of the members.
    if n >= 3 { continue }
    for (name, switch) in [("a", a), ("b", b)] {
      clause = ["when", "rechecks"][rng.below(2)]
      text.add(
        "operation add_{name}{n} {clause} not {switch.flag}: {switch.on}, increment total_{name}\n"
      )
      if rng.below(2) == 0 {
        text.add(
          "operation drop_{name}{n} {clause} {switch.flag}: {switch.off}, decrement total_{name}\n"
        )
      }
    }
  }

  """
    {text}
    constraint counts_a: total_a == count({a_flags.join(", ")})
    constraint counts_b: total_b == count({b_flags.join(", ")})
    """
}

test "a constraint that follows by counting changes no verdict and no check" {
  set_time_limit(240s)
  schema = counted_members(u64(each(0..10)))
  before = analyze(schema, max_steps)
  after = analyze("{schema} constraint sane: total_a <= total_b", max_steps)
  expect is_settled(before) and is_settled(after)
  expect after.pairs.map(pair => pair.verdict is :safe)
    == before.pairs.map(pair => pair.verdict is :safe)
  expect after.version_checks == before.version_checks and after.late_checks == before.late_checks
}

test "two quotas can both be met only if there are members enough" {
  set_time_limit(120s)
  (members, yes_quota) = each((20, 11), (21, 11), (30, 20))
  no_quota = members - yes_quota + each(0, 1)
  var schema = "field passed: flag field failed: flag constraint decided: not (passed and failed)"
  for n in 0..members {
    schema.add(" field yes{n}: flag field no{n}: flag constraint one{n}: not (yes{n} and no{n})")
  }

  quotas = """
    constraint carried: passed implies count({List.filled_by(members, n => "yes{n}").join(", ")}) >= {yes_quota}
    constraint lost: failed implies count({List.filled_by(members, n => "no{n}").join(", ")}) >= {no_quota}
    operation pass: set passed to true
    operation fail: set failed to true
    operation approve rechecks not no0: set yes0 to true
    operation object rechecks not yes1: set no1 to true
    """

  report = analyze("{schema} {quotas}", max_steps)
  expect is_settled(report)
  expect report.is_safe() == (yes_quota + no_quota > members)
}

// Each of 20 members votes in at most one of three ways, in the form that README.md advises.
fn three_way_vote(blanks: Int) -> Text {
  members = List.filled_by(20, n => """
    field yes{n}: flag  field no{n}: flag  field blank{n}: flag
    constraint one{n}: count(yes{n}, no{n}, blank{n}) <= 1
    """)

  """
    {members.join("\n")}
    field passed: flag  field failed: flag
    constraint carried: passed implies count({List.filled_by(20, n => "yes{n}").join(", ")}) >= 8
    constraint lost: failed implies count({List.filled_by(20, n => "no{n}").join(", ")}) >= 7
    constraint unsure: count({List.filled_by(20, n => "blank{n}").join(", ")}) >= {blanks}
    constraint decided: not (passed and failed)
    operation pass: set passed to true
    operation fail: set failed to true
    """
}

test "three flags that exclude each other by a count add up" {
  set_time_limit(120s)
  too_many = analyze(three_way_vote(blanks: 6))
  expect too_many.is_safe() and "{too_many}" == "Pairs: 0 dangerous, 0 unfinished, 3 safe."

  report = analyze(three_way_vote(blanks: 5))
  expect dangerous_pairs(report) == ["pass fail"]
  expect report.verdict("pass", "fail") is some(:dangerous(found))
    and found.broken == [:constraint("decided")]
  expect version_checks_of(report) == ["passed failed", "pass: failed", "fail: passed"]
}
