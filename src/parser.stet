// Reads a rule, such as "tracking exactly when shipped".
//
//     rule   = "if" either "then" either
//            | either [("exactly when" | "only when") either]
//     either = both {"or" both}
//     both   = term {"and" term}
//     term   = "not" term | "(" rule ")" | name
//            | ("at least" | "at most" | "exactly") count "of" "(" rule {"," rule} ")"
import scan { ParseError, Scanner }
import ./choices { Choice }
import ./conditions { Condition, mentions }

const word_bytes = ascii_set_where(c => c.is_letter() or c.is_digit() or c == '_')

// A rule as it was read. It mentions each field that its text names. Its condition may not have
// them all, since a count such as "at most 2 of (a, b)" is read as a constant.
pub type Rule {
  pub readonly text: Text,
  pub readonly mentioned: Set<Text>,
  pub readonly condition: Condition,
  pub readonly choice: Choice?,
}
  claim is_about(@condition, @mentioned)

// A rule, or a piece of one. Only its words can say whether it's a choice, since "not (a and b)"
// has the same condition as "at most one of (a, b)". Any word around a choice makes it no choice.
type Clause { condition: Condition, choice: Choice? = none }

spec fn is_about(condition: Condition, fields: Set<Text>) -> Bool {
  every name: Text {
    if mentions(condition, name) { fields.has(name) }
  }
}

// Says that the names have only grown, and only by known fields.
spec fn have_grown(before: Set<Text>, names: Set<Text>, fields: Set<Text>) -> Bool {
  names.has_all(before) and every name in names { before.has(name) or fields.has(name) }
}

// A name that isn't in `fields` is refused, or a typo would be a field that's never on.
pub fn parse(text: Str, fields: Set<Text>) -> Rule fails ParseError {
  claim if succeeds { result.text == text and fields.has_all(result.mentioned) }

  var input = scan.new(text), names = Set<Text>()
  {
    Clause { condition, choice } = parse_rule(edit input, fields, edit names)
    input.expect_end()
    Rule { text, mentioned: names, condition, choice }
  } catch TooDeep(_) {
    fail input.error("the rule is nested too deeply")
  }
}

fn parse_rule(edit input: Scanner, fields: Set<Text>, edit names: Set<Text>) -> Clause {
  claim if succeeds {
    is_about(result.condition, names) and have_grown(old names, names, fields)
  }

  if eat_phrase(edit input, "if") {
    premise = parse_either(edit input, fields, edit names)
    expect_word(edit input, "then")
    consequence = parse_either(edit input, fields, edit names)
    return Clause { condition: conditions.implies(premise.condition, consequence.condition) }
  }

  left = parse_either(edit input, fields, edit names)
  if eat_phrase(edit input, "exactly when") {
    right = parse_either(edit input, fields, edit names)
    Clause { condition: conditions.equivalent(left.condition, right.condition) }
  } else if eat_phrase(edit input, "only when") {
    right = parse_either(edit input, fields, edit names)
    Clause { condition: conditions.implies(left.condition, right.condition) }
  } else {
    left
  }
}

fn parse_either(edit input: Scanner, fields: Set<Text>, edit names: Set<Text>) -> Clause {
  claim if succeeds {
    is_about(result.condition, names) and have_grown(old names, names, fields)
  }

  first = parse_both(edit input, fields, edit names)
  if not eat_phrase(edit input, "or") { return first }

  var parts: List<Condition> = [first.condition]
  loop {
    parts.push(parse_both(edit input, fields, edit names).condition)
    if not eat_phrase(edit input, "or") { return Clause { condition: conditions.any_of(parts) } }
  }
}

fn parse_both(edit input: Scanner, fields: Set<Text>, edit names: Set<Text>) -> Clause {
  claim if succeeds {
    is_about(result.condition, names) and have_grown(old names, names, fields)
  }

  first = parse_term(edit input, fields, edit names)
  if not eat_phrase(edit input, "and") { return first }

  var parts: List<Condition> = [first.condition]
  loop {
    parts.push(parse_term(edit input, fields, edit names).condition)
    if not eat_phrase(edit input, "and") { return Clause { condition: conditions.all_of(parts) } }
  }
}

fn parse_term(edit input: Scanner, fields: Set<Text>, edit names: Set<Text>) -> Clause {
  max_depth 500  // This keeps the parser, and all that walks a condition, within the stack.

  claim if succeeds {
    is_about(result.condition, names) and have_grown(old names, names, fields)
  }

  if eat_phrase(edit input, "not") {
    return Clause { condition: parse_term(edit input, fields, edit names).condition.negated() }
  }

  if input.eat_token("(") {
    inner = parse_rule(edit input, fields, edit names)
    input.expect_token(")")
    return inner
  }

  bound = eat_bound(edit input)
    else return Clause { condition: :field(parse_name(edit input, fields, edit names), true) }
  counted(bound, parse_count(edit input), parse_list(edit input, fields, edit names))
}

type Bound = at_least | at_most | exactly

fn eat_bound(edit input: Scanner) -> Bound? {
  if eat_phrase(edit input, "at least") { return :at_least }
  if eat_phrase(edit input, "at most") { return :at_most }
  if eat_phrase(edit input, "exactly") { return :exactly }
  none
}

fn counted(bound: Bound, count: Size, take parts: List<Condition>) -> Clause {
  choice = choice_of(bound, count, parts)
  condition = match bound {
    :at_least => conditions.at_least(count, parts)
    :at_most => conditions.at_most(count, parts)
    :exactly => conditions.exactly(count, parts)
  }

  Clause { condition, choice }
}

fn choice_of(bound: Bound, count: Size, parts: [Condition]) -> Choice? {
  if bound is :at_least or count != 1 { return none }

  var alternatives = Set<Text>()
  for part in parts {
    :field(name, true) = part else return none
    alternatives.add(name)
  }

  Choice { alternatives: alternatives.keys(), can_be_none: bound is :at_most }
}

fn parse_count(edit input: Scanner) -> Size {
  if eat_phrase(edit input, "one") { return 1 }

  start = token_start(edit input)
  if input.eat_word(word_bytes).to_int() is some(number) and Size.of(number) is some(count) {
    return count
  }

  fail input.error_at(start, "expected a count, such as one or 2")
}

fn parse_list(edit input: Scanner, fields: Set<Text>, edit names: Set<Text>) -> List<Condition> {
  claim if succeeds {
    have_grown(old names, names, fields) and every part in result { is_about(part, names) }
  }

  expect_word(edit input, "of")
  input.expect_token("(")
  var parts: List<Condition> = [parse_rule(edit input, fields, edit names).condition]
  while input.eat_token(",") {
    parts.push(parse_rule(edit input, fields, edit names).condition)
  }

  input.expect_token(")")
  parts
}

fn parse_name(edit input: Scanner, fields: Set<Text>, edit names: Set<Text>) -> Text {
  start = token_start(edit input)
  name =
    eat_quoted(edit input, "'") else eat_quoted(edit input, "\"") else input.eat_word(word_bytes)
  if name.is_empty() { fail input.error_at(start, "expected a field") }
  if not fields.has(name) { fail input.error_at(start, "there is no field named {name}") }
  names.add(name)
  name
}

fn eat_quoted(edit input: Scanner, quote: Str) -> Text? {
  if not input.eat(quote) { return none }
  text: Text = input.eat_until_text(quote)
  input.expect_token(quote)
  text
}

// Consumes all the words of a phrase or none of them, so that a field can be called "at" or "only".
fn eat_phrase(edit input: Scanner, phrase: Str) -> Bool {
  var ahead = input
  for word in phrase.words() {
    if not ahead.eat_keyword(word, word_bytes) { return false }
  }

  input = ahead
  true
}

fn expect_word(edit input: Scanner, word: Str) {
  if not input.eat_keyword(word, word_bytes) { fail input.error("expected \"{word}\"") }
}

fn token_start(edit input: Scanner) -> Size {
  _ = input.skip_to_token()
  input.offset()
}
