// Boils a report down to something that a test can compare. This isn't a .tests file, since
// speed/main.stet uses it too.
import scan
import unsafe_together { Report, VersionChecks, analyze }

// Whether every search finished, and the text agrees.
pub fn is_settled(report: Report) -> Bool {
  are_pairs_settled(report)
    and are_late_saves_settled(report)
    and report.version_checks.is_minimal
    and report.late_checks.is_minimal
    and report.record_obstacle is none
    and report.acceptance_obstacles.is_empty()
    and not "{report}".contains("Unfinished")
}

fn are_pairs_settled(report: Report) -> Bool {
  not report.pairs.any(pair => pair.verdict is :unfinished(_))
}

fn are_late_saves_settled(report: Report) -> Bool {
  not report.late_saves.any((_, verdict) => verdict is :unfinished(_))
}

// Names each dangerous pair in the order that its example saves. The others have to be safe.
pub fn dangerous_pairs(report: Report) -> List<Text> {
  require are_pairs_settled(report)

  report.pairs.filter_map(pair => {
    :dangerous(found) = pair.verdict else return none
    "{found.first.operation} {found.second.operation}"
  })
}

// Names the operations that are dangerous when late. The others have to be safe.
pub fn dangerous_when_late(report: Report) -> List<Text> {
  require are_late_saves_settled(report)

  report.late_saves.keys().filter(name => report.late_saves[name] is :dangerous(_))
}

pub fn version_checks_of(report: Report) -> List<Text> {
  spelled_out(report, report.version_checks)
}

pub fn late_checks_of(report: Report) -> List<Text> { spelled_out(report, report.late_checks) }

// Lists the common checks, and then those of each operation that needs any, as in
// ["email phone", "remove_email: phone", "remove_phone: email"].
fn spelled_out(report: Report, checks: VersionChecks) -> List<Text> {
  require checks.is_minimal and checks.by_operation.keys() == report.late_saves.keys()

  [checks.fields.join(" ")] + checks.by_operation.filter_map((name, fields) => {
    if fields.is_empty() { none } else { "{name}: {fields.join(" ")}" }
  })
}

// Returns the place and the message with which a schema is refused, or else "accepted".
pub fn refusal(schema: Str) -> Text {
  _ = analyze(schema) catch scan.ParseError(e) { return "{e.line}:{e.column}: {e.message}" }
  "accepted"
}
