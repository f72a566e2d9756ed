// Reads an expression, checks its types, and turns it into a sum or a condition on slots.
import scan { Scanner }
import ../solver/condition { Condition, at_least, equal }
import ../solver/linear { Linear, constant, variable }
import ./field { Field, presence_slot, value_slot }
import ./tokens { eat_keyword, next_offset }

pub type Meaning =
  | number(Linear)
  | flag(Linear)
  | choice(List<Text>, Linear)
  | option(Text)
  | text
  | condition(Condition)

// `start` is its offset in the schema. Only a name by itself can be absent.
pub data Expression { start: Size, meaning: Meaning, presence: Linear = constant(1) }

// The longer symbols come first, so that <= isn't read as <.
table Comparison | symbol: Str {
  equal          | "=="
  unequal        | "!="
  at_most        | "<="
  at_least       | ">="
  below          | "<"
  above          | ">"
}

// Reads a whole condition. The scope lists what a name can refer to, in the order of their slots.
pub fn read_condition(edit input: Scanner, scope: [Field]) -> Condition {
  left = read(edit input, scope).as_condition(input)

  // An `iff` holds two copies of each side, so nesting them would double the size at every level.
  if not eat_keyword(edit input, "iff") { return left }
  right = read(edit input, scope).as_condition(input)
  :any_of([:all_of([left, right]), :all_of([left.negated(), right.negated()])])
}

pub fn read(edit input: Scanner, scope: [Field]) -> Expression {
  max_depth 65  // One call for the whole expression, and one for each level of nesting.

  premise = read_or(edit input, scope)
  if not eat_keyword(edit input, "implies") { return premise }

  unless = premise.as_condition(input).negated()
  conclusion = read(edit input, scope).as_condition(input)
  Expression { start: premise.start, meaning: :condition(:any_of([unless, conclusion])) }
}

fn read_or(edit input: Scanner, scope: [Field]) -> Expression {
  var parts: List<Expression> = [read_and(edit input, scope)]
  while eat_keyword(edit input, "or") { parts.push(read_and(edit input, scope)) }
  if parts is [only] { return only }

  conditions = parts.map(part => part.as_condition(input))
  Expression { start: parts[0].start, meaning: :condition(:any_of(conditions)) }
}

fn read_and(edit input: Scanner, scope: [Field]) -> Expression {
  var parts: List<Expression> = [read_not(edit input, scope)]
  while eat_keyword(edit input, "and") { parts.push(read_not(edit input, scope)) }
  if parts is [only] { return only }

  conditions = parts.map(part => part.as_condition(input))
  Expression { start: parts[0].start, meaning: :condition(:all_of(conditions)) }
}

fn read_not(edit input: Scanner, scope: [Field]) -> Expression {
  max_depth 65

  start = next_offset(edit input)
  if not eat_keyword(edit input, "not") { return read_comparison(edit input, scope) }

  inner = read_not(edit input, scope)
  match inner.meaning {
    :flag(bit) => Expression { start, meaning: :flag(constant(1).minus(bit)) }
    else => Expression { start, meaning: :condition(inner.as_condition(input).negated()) }
  }
}

// Comparisons chain, as in 0 <= reserved <= stock.
fn read_comparison(edit input: Scanner, scope: [Field]) -> Expression {
  var left = read_sum(edit input, scope), links = List<Condition>()
  start = left.start
  while eat_comparison(edit input) is some(comparison) {
    right = read_sum(edit input, scope)
    links.push(compare(left, comparison, right, input))
    left = right
  }

  if links.is_empty() { left } else { Expression { start, meaning: :condition(:all_of(links)) } }
}

fn eat_comparison(edit input: Scanner) -> Comparison? {
  for comparison in Comparison.all {
    if input.eat_token(comparison.symbol) { return comparison }
  }

  none
}

fn compare(
  left: Expression,
  comparison: Comparison,
  right: Expression,
  input: Scanner,
) -> Condition {
  (a, b) = match left.meaning {
    _ if comparison is not :equal | :unequal => (left.as_number(input), right.as_number(input))
    :number(sum) => (copy sum, right.as_number(input))
    :flag(bit) => (copy bit, right.as_flag(input))
    :choice(options, code) => (copy code, right.as_choice(options, input))
    :option(_) if right.meaning is :choice(options, code) =>
      (left.as_choice(options, input), copy code)
    else => fail input.error_at(left.start, "only numbers, flags and choices can be compared")
  }

  match comparison {
    :equal => equal(a, b)
    :unequal => equal(a, b).negated()
    :at_most => at_least(b, a)
    :at_least => at_least(a, b)
    :below => at_least(a, b).negated()
    :above => at_least(b, a).negated()
  }
}

fn read_sum(edit input: Scanner, scope: [Field]) -> Expression {
  var total = read_product(edit input, scope)
  loop {
    sign = if input.eat_token("+") { 1 } else if input.eat_token("-") { -1 } else { return total }
    term = read_product(edit input, scope)
    sum = total.as_number(input).plus(term.as_number(input), times: sign)
    total = Expression { start: total.start, meaning: :number(sum) }
  }
}

fn read_product(edit input: Scanner, scope: [Field]) -> Expression {
  var total = read_factor(edit input, scope)
  while input.eat_token("*") {
    a = total.as_number(input)
    b = read_factor(edit input, scope).as_number(input)

    // Of two constants, only one has to be small enough to be a factor.
    is_a_the_factor =
      a.terms.is_empty() and (not b.terms.is_empty() or linear.is_factor(a.constant))
    (fixed, other) = if is_a_the_factor { (a, b) } else { (b, a) }
    if not fixed.terms.is_empty() {
      fail input.error_at(total.start, "one side of `*` has to be a constant")
    }

    product = other.times(linear.to_factor(fixed.constant))
    total = Expression { start: total.start, meaning: :number(product) }
  }

  total
}

// An unknown sign would end the expression, and what's before it would be blamed for its type.
fn read_factor(edit input: Scanner, scope: [Field]) -> Expression {
  operand = read_operand(edit input, scope)
  if tokens.unknown_sign(edit input) is some(sign) {
    fail input.error("an expression can't have `{sign}`{hint(sign)}")
  }

  operand
}

table hint(sign: Str) -> Str {
  "="  => ", so write `==` to compare"
  "<>" => ", so write `!=` to compare"
  else => ""
}

fn read_operand(edit input: Scanner, scope: [Field]) -> Expression {
  max_depth 65

  start = next_offset(edit input)
  if input.eat_token("(") {
    inner = read(edit input, scope)
    input.expect_token(")")
    return Expression { ..inner, start }
  }

  meaning: Meaning = if input.eat_token("-") {
    :number(read_operand(edit input, scope).as_number(input).times(-1))
  } else if tokens.is_at_digit(edit input) {
    :number(constant(tokens.read_digits(edit input)))
  } else if tokens.eat_option(edit input) is some(option) {
    :option(option)
  } else if eat_keyword(edit input, "true") {
    :flag(constant(1))
  } else if eat_keyword(edit input, "false") {
    :flag(constant(0))
  } else if eat_keyword(edit input, "has") {
    :flag(variable(presence_slot(read_position(edit input, scope))))
  } else if eat_count_opening(edit input) {
    :number(read_counted(edit input, scope))
  } else {
    return reference(scope, read_position(edit input, scope), start)
  }

  Expression { start, meaning }
}

// Without a parenthesis after it, `count` is an ordinary name.
fn eat_count_opening(edit input: Scanner) -> Bool {
  var ahead = copy input
  if not (eat_keyword(edit ahead, "count") and ahead.eat_token("(")) { return false }
  input = ahead
  true
}

fn read_counted(edit input: Scanner, scope: [Field]) -> Linear {
  var total = constant(0)
  loop {
    total = total.plus(read(edit input, scope).as_flag(input))
    if not input.eat_token(",") { break }
  }

  input.expect_token(")")
  total
}

// Reads a name, and returns its position in the scope.
pub fn read_position(edit input: Scanner, scope: [Field]) -> Size {
  start = next_offset(edit input)
  name = tokens.read_name(edit input)
  scope.find_where(field => field.name == name)
    else fail input.error_at(start, "no field called `{name}` is declared above this")
}

fn reference(scope: [Field], position: Size, start: Size) -> Expression {
  value = variable(value_slot(position))
  meaning: Meaning = match scope[position].kind {
    :number(_, _) => :number(value)
    :flag => :flag(value)
    :choice(options) => :choice(options, value)
    :text => :text
  }

  Expression { start, meaning, presence: variable(presence_slot(position)) }
}

pub fn Expression.as_number(self, input: Scanner) -> Linear {
  :number(sum) = @meaning else fail input.error_at(@start, "expected a number")
  sum
}

pub fn Expression.as_flag(self, input: Scanner) -> Linear {
  :flag(bit) =
    @meaning else fail input.error_at(@start, "expected a flag, `has`, `true` or `false`")
  bit
}

pub fn Expression.as_choice(self, options: [Text], input: Scanner) -> Linear {
  match @meaning {
    :option(option) if options.find(option) is some(at) => constant(at + 1)
    :choice(own_options, code) if own_options == options => code
    else => {
      listed = options.map(option => "'{option}'").join(" | ")
      fail input.error_at(@start, "expected one of {listed}, or a choice of just those, in order")
    }
  }
}

fn Expression.as_condition(self, input: Scanner) -> Condition {
  match @meaning {
    :condition(condition) => condition
    :flag(bit) => at_least(bit, constant(1))
    else => fail input.error_at(@start, "expected a condition, such as `stock > 0` or `has email`")
  }
}
