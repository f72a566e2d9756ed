// Schemas that keep a total in step with its parts, such as seconds with hours and minutes. The
// proofs would let every search give up, so this checks that they finish however wide the parts
// are.
import random { Rng }
import unsafe_together { analyze }
import ./support/reports { dangerous_pairs, dangerous_when_late, is_settled, late_checks_of }

data Amount { name: Text, most: Int }

fn pick(edit rng: Rng, numbers: [Int]) -> Int { numbers[rng.below(numbers.size)] }

fn operation_on(edit rng: Rng, name: Str, amounts: [Amount]) -> Text {
  var targets = copy amounts, parameters = List<Text>(), changes = List<Text>()
  rng.shuffle(edit targets)
  for target in targets[..1 + rng.below(targets.size)] {
    given = "given_{target.name}"
    parameters.push("{given}: {rng.below(2)} to {pick(edit rng, [9, target.most, target.most])}")
    changes.push(match rng.below(5) {
      0 => "increment {target.name}"
      1 => "increment {target.name} by {given}"
      2 => "decrement {target.name} by {given}"
      else => "set {target.name} to {given}"
    })
  }

  "operation {name}({parameters.join(", ")}): {changes.join(", ")}"
}

// Each unit is a whole number of the one before it, and only the largest has a wide range.
fn schema_of_units(seed: u64) -> Text {
  var rng = random.new(seed), amounts = List<Amount>(), terms = List<Text>(), unit = 1
  for at in 0..=rng.below(3) {
    ratio = pick(edit rng, [2, 7, 12, 24, 60, 100, 1_000])
    amounts.push(Amount { name: "part{at}", most: ratio - 1 })
    terms.push("{unit} * part{at}")
    unit *= ratio
  }

  most = pick(edit rng, [1_000_000, 1_000_000_000])
  amounts.extend([Amount { name: "whole", most }, Amount { name: "total", most: unit * most }])
  rng.shuffle(edit amounts)

  var lines = amounts.map(amount => "field {amount.name}: 0 to {amount.most}")
  lines.push("constraint adds_up: total == {unit} * whole + {terms.join(" + ")}")
  for at in 0..3 { lines.push(operation_on(edit rng, "edit{at}", amounts)) }
  lines.join("\n")
}

test "every search finishes when a total is kept in several units" {
  set_time_limit(120s)
  expect is_settled(analyze(schema_of_units(u64(each(0..500))), max_steps: 100_000))
}

// A search starts again whenever it takes up more conditions, and this one has 1,000 values to try.
test "a search doesn't start again for each half of an equation" {
  expect analyze(schema_of_units(91), max_steps: 30_000).version_checks.is_minimal
}

test "a rounded percentage finishes once its ranges are narrow enough" {
  set_time_limit(120s)
  report = analyze("""
    field net: 0 to 100_000  field tax: 0 to 100_000
    constraint rounded: 100 * tax <= 19 * net < 100 * tax + 100
    operation set_net(n: 0 to 100_000): set net to n
    operation set_tax(t: 0 to 100_000): set tax to t
    """)

  expect report.pairs.size == 3 and dangerous_pairs(report).is_empty()
  expect dangerous_when_late(report) == ["set_net", "set_tax"]
  expect late_checks_of(report) == ["tax", "set_net: tax", "set_tax: tax"]
}
