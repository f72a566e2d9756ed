// Finds pairs of operations that each keep a record valid alone, but can break it when both are
// accepted from the same starting state. It also finds saves that can break a record when several
// others come first, and operations that are never accepted. It leaves out whatever the schema's
// safeguards refuse. README.md describes the schemas.
//
//     report = unsafe_together.analyze("""
//       field email: optional text
//       field phone: optional text
//       constraint reachable: has email or has phone
//       operation remove_email: remove email
//       operation remove_phone: remove phone
//       """)
//
//     if not report.is_safe() { Console.print("{report}") }

pub module

// The terms that the claims on `analyze` use.
part promises

// How a report is made, and why that meets the claims. A caller needn't read these.
part report/assembly, report/wording
part lemmas/advice, lemmas/naming, lemmas/overall, lemmas/verdicts

import scan
import ./checks/costly { all_positions, with_cheap }
import ./checks/late_checks
import ./checks/plan { Plan, are_all_new, are_all_protected }
import ./checks/race_checks
import ./definitions/hazard { Hazard, needs, protected_never_races }
import ./definitions/history { Save, are_all_valid, is_history }
import ./definitions/late_saves {
  Witness, could_become, is_harmful, is_of_real_size, is_protected_from_late_saves, shows_need,
  stored_of,
}
import ./definitions/races { is_noticed_without, is_protected_in_order, is_race, never_races }
import ./definitions/saves {
  dead_names, first_inputs_of, is_ever_accepted, is_unchanged, is_valid, saved, start_of,
}
import ./finders/acceptance
import ./finders/effort { Effort }
import ./finders/late_finder { LateOutcome, are_right_late_outcomes }
import ./finders/race_finder { RaceOutcome, are_right_race_outcomes }
import ./report/example { is_example_of }
import ./report/late_example { is_late_example_of }
import ./schema/model as models { Model, Operation }
import ./schema/parser
import ./solver/linear { coordinate }

pub type Example = example.Example
pub type LateExample = late_example.LateExample
pub type Writer = example.Writer
pub type Record = example.Record
pub type Value = example.Value
pub type RuleName = models.RuleName
pub type Obstacle = linear.Obstacle

// A mistake in a schema, with its line and column.
pub type SchemaError = scan.ParseError

// The constraints contradict each other. Every pair would be safe, but only for want of a record.
pub data NoValidRecord {}

NoValidRecord is Shown {
  fn text(self) -> Text { "no record meets all of the schema's bounds and constraints" }
}

// An unfinished pair may be safe or dangerous.
pub type Verdict = safe | dangerous(Example) | unfinished(Obstacle)

// Whether the safeguards and an operation's own version checks stop every late save that breaks the
// record. In a late save, a writer that was accepted at one valid record saves on top of any other
// that the operations' changes could have made of it.
pub type LateVerdict = safe | dangerous(LateExample) | unfinished(Obstacle)

// The two operations are in the order that they were declared, and may be the same one. The verdict
// covers both orders of saving. `fields_to_compare` is the part of the report's version checks that
// protects this pair.
pub data Pair { one: Text, other: Text, verdict: Verdict, fields_to_compare: List<Text> }

// A writer should save only if these fields still have the versions that it read. That stops every
// race of two writers that gets past the safeguards, even for an unfinished pair, and as
// `late_checks`, every such late save. Every writer can compare all of `fields`, or each can
// compare just its operation's, which refuses fewer saves. A costly field is left out where others
// were shown to do.
pub data VersionChecks {
  fields: List<Text>,
  by_operation: Map<Text, List<Text>>,

  // Whether each check was shown to be needed. It's false if a search for that was unfinished.
  is_minimal: Bool,
}

// Interpolating one, as in "{report}", gives the text that README.md shows.
pub data Report {
  pairs: List<Pair>,
  version_checks: VersionChecks,

  // A verdict for each operation, in declared order.
  late_saves: Map<Text, LateVerdict>,

  // The checks that keep the record valid however many saves come between, even if searches were
  // unfinished. They're the same as `version_checks` if every late verdict is safe.
  late_checks: VersionChecks,

  // Why the search for a valid record was unfinished, if it was. There may then be no such record.
  record_obstacle: Obstacle? = none,

  // The operations that no valid record and no arguments can get accepted, in declared order. Such
  // an operation races with nothing, so a slip in its `when` can hide a race.
  never_accepted: List<Text>,

  // The operations for which that search was unfinished, and why. They may never be accepted
  // either.
  acceptance_obstacles: Map<Text, Obstacle>,

  // Whether the schema declares any safeguard. The checks are what's needed on top of those.
  has_safeguards: Bool = false,
}

pub const default_max_steps = 10_000_000

// Examines every pair of a schema's operations. `max_steps` limits each search. There's one for a
// valid record, one for a record that accepts each operation, and one for each order of a pair and
// each bound or constraint that both of its operations touch. Late saves take one for each
// operation and each bound or constraint that it touches. Each suggested check takes more.
pub fn analyze(schema: Str, max_steps: Size = default_max_steps) -> Report
    fails NoValidRecord | scan.ParseError {
  // In all of these, a race or a late save is one that no declared safeguard refuses.

  // If a report says that all is safe, then no two writers can break a record.
  claim if succeeds and result.is_safe() and parser.parse(schema) returns model {
    every first in model.operations {
      every second in model.operations { never_races(model, first, second) }
    }
  }

  // It never says so just for want of a record. Some record is valid, unless the report says that
  // it couldn't tell.
  claim if succeeds
      and (result.is_safe() or result.record_obstacle is none)
      and parser.parse(schema) returns model {
    any record: [Int] { is_valid(model, record) }
  }

  // Nor does it say so for want of an operation that's accepted.
  claim if succeeds and result.is_safe() and parser.parse(schema) returns model {
    every operation in model.operations { is_ever_accepted(model, operation) }
  }

  // It lists just the operations that are never accepted, apart from any that it couldn't settle.
  claim if succeeds and parser.parse(schema) returns model {
    result.never_accepted == dead_names(result.acceptance_obstacles, model, model.operations)
  }

  // Every verdict is true, and no pair is left out.
  claim if succeeds and parser.parse(schema) returns model { result.has_true_pairs(model) }

  // The version checks stop every race.
  claim if succeeds and parser.parse(schema) returns model {
    result.version_checks.stop_every_race(model)
  }

  // No check is needless, unless the report says that some may be.
  claim if succeeds and result.version_checks.is_minimal and parser.parse(schema) returns model {
    result.version_checks.have_no_spare(:races, model)
  }

  // Nor is a costly field named where the others would do.
  claim if succeeds and result.version_checks.is_minimal and parser.parse(schema) returns model {
    result.version_checks.avoid_costly(:races, model)
  }

  // A pair's fields come from its operations' lists, and those come from the common one.
  claim if succeeds { result.has_nested_lists() }

  // No reported example gets past the checks. This is said of the report alone, so it doesn't rest
  // on what the other claims mean by a race.
  claim if succeeds { result.catches_its_examples() }

  // Every late verdict is true, and no operation is left out.
  claim if succeeds and parser.parse(schema) returns model {
    are_true_late_verdicts(result.late_saves, model, result.version_checks)
  }

  // The late checks stop every late save that would break a record.
  claim if succeeds and parser.parse(schema) returns model {
    result.late_checks.stop_every_late_save(model)
  }

  // So if every writer makes them, the record stays valid, with any number saving in any order.
  claim if succeeds and parser.parse(schema) returns model {
    result.late_checks.keep_every_record_valid(model)
  }

  // If a report says that all is safe, the record stays valid with just the safeguards.
  claim if succeeds and result.is_safe() and parser.parse(schema) returns model {
    every saves: [Save] {
      if is_history(model, saves) { are_all_valid(model, saves) }
    }
  }

  // No late check is needless, unless the report says that some may be.
  claim if succeeds and result.late_checks.is_minimal and parser.parse(schema) returns model {
    result.late_checks.have_no_spare(:late_saves, model)
  }

  // Nor do they name a costly field where the others would do.
  claim if succeeds and result.late_checks.is_minimal and parser.parse(schema) returns model {
    result.late_checks.avoid_costly(:late_saves, model)
  }

  // The late checks are the version checks, if those were shown to be enough.
  claim if succeeds and result.are_late_saves_safe() { result.late_checks == result.version_checks }

  // No operation is told to compare a field that it already does, even if searches were unfinished.
  claim if succeeds and parser.parse(schema) returns model {
    result.version_checks.repeat_nothing(model) and result.late_checks.repeat_nothing(model)
  }

  // No example, late or not, breaks a rule that the store enforces.
  claim if succeeds and parser.parse(schema) returns model { result.breaks_nothing_enforced(model) }

  // Following the advice ends it. With the late checks added to its `compares`, no operation can
  // do harm.
  claim if succeeds and parser.parse(schema) returns model and is_of_real_size(model) {
    every advised: Model {
      if result.late_checks.are_added(model, advised) { is_harmless(advised) }
    }
  }

  // And the report on such a schema calls nothing dangerous.
  claim if succeeds and parser.parse(schema) returns model and is_harmless(model) {
    result.has_nothing_dangerous()
  }

  // A schema that parses is refused only if no record is valid.
  claim if fails and parser.parse(schema) returns model {
    every record: [Int] { not is_valid(model, record) }
  }

  parsed = parser.parse(schema)
  report = examine(parsed, max_steps)
  proof promises_follow(report, parsed)
  report
}

// Whether a valid record was found, every pair and every late save was shown to be safe, and
// every operation was shown to be accepted somewhere.
pub fn Report.is_safe(self) -> Bool {
  @record_obstacle is none
    and @pairs.all(pair => pair.verdict is :safe)
    and @are_late_saves_safe()
    and @never_accepted.is_empty()
    and @acceptance_obstacles.is_empty()
}

fn Report.are_late_saves_safe(self) -> Bool { @late_saves.all((_, verdict) => verdict is :safe) }

// Takes the names in either order, and returns none if one isn't an operation's.
pub fn Report.verdict(self, one: Str, other: Str) -> Verdict? {
  claim (result is not none) == any pair in @pairs { pair.is_about(one, other) }
  claim if result is some(found) {
    any pair in @pairs { pair.is_about(one, other) and identical(pair.verdict, found) }
  }

  pair = try @pairs.first_where(pair => {
    (pair.one == one and pair.other == other) or (pair.one == other and pair.other == one)
  })

  pair.verdict
}
