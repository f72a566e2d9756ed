// The words, numbers and quoted options that a schema is made of.
import scan { Scanner }

const word_bytes = ascii_set_where(c => c is 'a'..='z' | 'A'..='Z' | '0'..='9' | '_')

const reserved: List<Text> =
  "field constraint operation and or not implies iff has true false".words().map(word => copy word)

// The signs that an expression may have or end at, apart from == and !=, start with one of these.
const sign_bytes = ascii_set("+-*<>(),:'")

const other_line_breaks: List<Text> = [
  "\r\n",
  "\r",
  "\u{b}",
  "\u{c}",
  "\u{85}",
  "\u{2028}",
  "\u{2029}",
]

// A Scanner only ends a line at a line feed, so a comment would run on past any other line break.
// The padding keeps every offset as it was.
pub fn with_line_feeds(text: Str) -> Text {
  var plain: Text = text
  for other in other_line_breaks { plain = plain.replace(other, "\n".pad_start(other.size)) }
  plain
}

pub fn scanner(text: Str) -> Scanner { scan.new(text, scan.Comments { line: "#" }) }

// Returns where the next token starts, for an error to point at.
pub fn next_offset(edit input: Scanner) -> Size {
  _ = input.skip_to_token()
  input.offset()
}

pub fn is_at_digit(edit input: Scanner) -> Bool {
  input.skip_to_token() is some(byte) and byte.is_digit()
}

// Returns the sign that comes next, if it's one that no expression can have or end at.
pub fn unknown_sign(edit input: Scanner) -> Text? {
  byte = try input.skip_to_token()
  if input.rest.starts_with("<>") { return "<>" }
  if word_bytes.has(byte) or sign_bytes.has(byte) { return none }
  if input.rest.starts_with("==") or input.rest.starts_with("!=") { return none }

  var ahead = copy input
  first = try ahead.peek()
  ahead.eat_chars_while(next => next == first)
}

pub fn eat_keyword(edit input: Scanner, keyword: Str) -> Bool {
  input.eat_keyword(keyword, word_bytes)
}

pub fn expect_keyword(edit input: Scanner, keyword: Str) {
  if not eat_keyword(edit input, keyword) { fail input.error("expected `{keyword}`") }
}

pub fn read_name(edit input: Scanner) -> Text {
  start = next_offset(edit input)
  name = input.eat_word(word_bytes)
  if name.is_empty() or name[0].is_digit() { fail input.error_at(start, "expected a name") }
  if reserved.has(name) {
    fail input.error_at(start, "expected a name, but `{name}` is reserved")
  }

  name
}

// Reads digits, which may have underscores among them. A word such as _5 is a name.
pub fn read_digits(edit input: Scanner) -> u64 {
  start = next_offset(edit input)
  if not is_at_digit(edit input) { fail input.error_at(start, "expected a whole number") }

  digits = input.eat_word(word_bytes).replace("_", "")
  digits.to_u64() else fail input.error_at(start, "expected a whole number that fits in 64 bits")
}

// Reads an option such as 'draft', if one comes next.
pub fn eat_option(edit input: Scanner) -> Text? {
  start = next_offset(edit input)
  if not input.eat("'") { return none }

  option = input.eat_until('\'')
  if option.has('\n') or not input.eat("'") {
    fail input.error_at(start, "this quote isn't closed")
  }

  option
}
