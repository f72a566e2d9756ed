// Finds pairs of operations that each keep a record valid alone, but can break it when both are
// accepted from the same starting state. README.md describes the schema language.
//
//     report = unsafe_together.analyze("""
//       field email: optional text
//       field phone: optional text
//       constraint reachable: has email or has phone
//       operation remove_email: remove email
//       operation remove_phone: remove phone
//       """)
//
//     if not report.is_safe() { Console.print("{report}") }

pub module

import scan
import ./races/finder { Effort, Outcome }
import ./report/example
import ./schema/model as models { Model, Operation }
import ./schema/parser
import ./solver/linear

pub type Example = example.Example
pub type Writer = example.Writer
pub type Record = example.Record
pub type Value = example.Value
pub type RuleName = models.RuleName
pub type Obstacle = linear.Obstacle

// A mistake in a schema, with its line and column.
pub type SchemaError = scan.ParseError

// The constraints contradict each other. Every pair would be safe, but only for want of a record.
pub data NoValidRecord {}

NoValidRecord is Shown {
  fn text(self) -> Text { "no record meets all of the schema's bounds and constraints" }
}

// An unfinished pair may be safe or dangerous.
pub type Verdict = safe | dangerous(Example) | unfinished(Obstacle)

// The two operations are in the order that they were declared, and may be the same one. The verdict
// covers both orders of saving.
pub data Pair { one: Text, other: Text, verdict: Verdict }

pub data Report { pairs: List<Pair> }

pub const default_max_steps = 1_000_000

// Examines every pair of a schema's operations. `max_steps` limits each search, and there's one for
// each order of a pair and each bound or constraint that both of its operations touch.
pub fn analyze(schema: Str, max_steps: Size = default_max_steps) -> Report
    fails NoValidRecord | scan.ParseError {
  examine(parser.parse(schema), max_steps)
}

// Whether every pair was shown to be safe. It's false if any search was unfinished.
pub fn Report.is_safe(self) -> Bool { @pairs.all(pair => pair.verdict is :safe) }

// Takes the names in either order, and returns none if one isn't an operation's.
pub fn Report.verdict(self, one: Str, other: Str) -> Verdict? {
  pair = try @pairs.first_where(pair => {
    (pair.one == one and pair.other == other) or (pair.one == other and pair.other == one)
  })

  pair.verdict
}

fn examine(model: Model, max_steps: Size) -> Report {
  effort = Effort { max_steps, baseline: find_baseline(model, max_steps) }
  outcomes = finder.survey(model, effort)

  var pairs = List<Pair>()
  for row, one in model.operations {
    for column in row..model.operations.size {
      other = model.operations[column]
      verdict = judge(model, one, other, outcomes[row][column], outcomes[column][row])
      pairs.push(Pair { one: one.name, other: other.name, verdict })
    }
  }

  Report { pairs }
}

fn find_baseline(model: Model, max_steps: Size) -> List<Int> {
  // A baseline only saves work, so the searches can go ahead without one.
  found = finder.find_valid_record(model, max_steps) catch _ { return [] }
  found else fail NoValidRecord {}
}

// `forward` is the outcome when `one` saves first, and `backward` when `other` does.
fn judge(
  model: Model,
  one: Operation,
  other: Operation,
  forward: Outcome,
  backward: Outcome,
) -> Verdict {
  match (forward, backward) {
    (:race(point), _) => danger(model, one, other, point)
    (_, :race(point)) => danger(model, other, one, point)
    (:unknown(obstacle), _) | (_, :unknown(obstacle)) => :unfinished(obstacle)
    (:no_race, :no_race) => :safe
  }
}

fn danger(model: Model, first: Operation, second: Operation, point: [Int]) -> Verdict {
  :dangerous(example.describe(model, first, second, point) catch e { return :unfinished(e) })
}
