// The words that a declaration starts with: any marks, and then the word that says what it is.
import scan { Scanner }
import ./tokens { eat_keyword, next_offset }

pub type Declaration = field | constraint | operation

// Marks come in this order, each at most once.
pub table Mark | applies_to: List<Declaration> {
  enforced     | [:field, :constraint]
  costly       | [:field]
}

pub data Heading { marks: List<Mark>, declaration: Declaration }

pub fn read_heading(edit input: Scanner) -> Heading {
  var marks = List<Mark>()
  for (mark, offset) in read_marks(edit input) {
    if marks.last() is some(previous) and Int(mark) <= Int(previous) {
      fail input.error_at(offset, "expected {listed(allowed_after(marks))}")
    }

    marks.push(mark)
  }

  allowed = allowed_after(marks)
  for declaration in allowed {
    if eat_keyword(edit input, declaration.name) { return Heading { marks, declaration } }
  }

  fail input.error("expected {listed(allowed)}")
}

// Returns each mark with its offset. SQL puts such words last, so marks that end a line were
// probably meant for what's before them, and they're refused.
fn read_marks(edit input: Scanner) -> List<(Mark, Size)> {
  var found = List<(Mark, Size)>()
  while eat_mark(edit input) is some(placed) { found.push(placed) }

  (first, start) = found.first() else return found
  if input.skip_to_token() is none or input.text_since(start).has('\n') {
    words = listed(first.applies_to)
    fail input.error_at(
      start,
      "`{first.name}` belongs before the word {words} that it marks, on the same line",
    )
  }

  found
}

fn eat_mark(edit input: Scanner) -> (Mark, Size)? {
  offset = next_offset(edit input)
  for mark in Mark.all {
    if eat_keyword(edit input, mark.name) { return (mark, offset) }
  }

  none
}

fn allowed_after(marks: [Mark]) -> List<Declaration> {
  Declaration.all.filter(declaration => marks.all(mark => mark.applies_to.has(declaration)))
}

// Lists the words for a message, as in "`field`, `constraint` or `operation`".
fn listed(declarations: [Declaration]) -> Text {
  var words = declarations.map(declaration => "`{declaration.name}`")
  last = words.pop() else panic("every mark applies to a field")
  if words.is_empty() { last } else { "{words.join(", ")} or {last}" }
}
