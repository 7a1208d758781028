// Reads a rule, such as "tracking exactly when shipped".
//
//     rule   = "if" either "then" either
//            | either [("exactly when" | "only when") either]
//     either = both {"or" both}
//     both   = term {"and" term}
//     term   = "not" term | "(" rule ")" | name
//            | ("at least" | "at most" | "exactly") count "of" "(" rule {"," rule} ")"
import scan { ParseError, Scanner }
import ./choices { Choice }
import ./conditions { Condition, mentions }

const word_bytes = ascii_set_where(c => c.is_letter() or c.is_digit() or c == '_')

pub spec fn is_about(condition: Condition, fields: Set<Text>) -> Bool {
  every name: Text {
    if mentions(condition, name) { fields.has(name) }
  }
}

// `names` has each field that the text names. The condition may not mention them all, since a count
// such as "at most 2 of (a, b)" is read as a constant.
pub data Parsed { condition: Condition, names: Set<Text>, choice: Choice? }

// A name that isn't in `fields` is refused, or a typo would be a field that's never on.
pub fn parse(text: Str, fields: Set<Text>) -> Parsed fails ParseError {
  claim if succeeds { is_about(result.condition, fields) }

  var input = scan.new(text), names = Set<Text>()
  {
    condition = parse_rule(edit input, fields, edit names)
    input.expect_end()
    Parsed { condition, names, choice: choice_in(text, fields) }
  } catch TooDeep(_) {
    fail input.error("the rule is nested too deeply")
  }
}

// This goes by the rule's words, since other rules can have the same condition. "not (a and b)" has
// that of "at most one of (a, b)".
fn choice_in(text: Str, fields: Set<Text>) -> Choice? {
  var input = scan.new(text), names = Set<Text>()
  while input.eat_token("(") {}
  can_be_none = eat_phrase(edit input, "at most")
  if not (can_be_none or eat_phrase(edit input, "exactly")) or parse_count(edit input) != 1 {
    return none
  }

  parts = parse_list(edit input, fields, edit names)
  while input.eat_token(")") {}
  is_whole_rule = token_start(edit input) == text.size
  if not is_whole_rule or parts.any(part => part is not :field(_, true)) { return none }
  Choice { alternatives: names.keys(), can_be_none }
}

fn parse_rule(edit input: Scanner, fields: Set<Text>, edit names: Set<Text>) -> Condition {
  claim if succeeds { is_about(result, fields) }

  if eat_phrase(edit input, "if") {
    premise = parse_either(edit input, fields, edit names)
    expect_word(edit input, "then")
    return conditions.implies(premise, parse_either(edit input, fields, edit names))
  }

  left = parse_either(edit input, fields, edit names)
  if eat_phrase(edit input, "exactly when") {
    conditions.equivalent(left, parse_either(edit input, fields, edit names))
  } else if eat_phrase(edit input, "only when") {
    conditions.implies(left, parse_either(edit input, fields, edit names))
  } else {
    left
  }
}

fn parse_either(edit input: Scanner, fields: Set<Text>, edit names: Set<Text>) -> Condition {
  claim if succeeds { is_about(result, fields) }

  var parts: List<Condition> = [parse_both(edit input, fields, edit names)]
  while eat_phrase(edit input, "or") { parts.push(parse_both(edit input, fields, edit names)) }
  conditions.any_of(parts)
}

fn parse_both(edit input: Scanner, fields: Set<Text>, edit names: Set<Text>) -> Condition {
  claim if succeeds { is_about(result, fields) }

  var parts: List<Condition> = [parse_term(edit input, fields, edit names)]
  while eat_phrase(edit input, "and") { parts.push(parse_term(edit input, fields, edit names)) }
  conditions.all_of(parts)
}

fn parse_term(edit input: Scanner, fields: Set<Text>, edit names: Set<Text>) -> Condition {
  max_depth 500  // This keeps the parser, and all that walks a condition, within the stack.

  claim if succeeds { is_about(result, fields) }

  if eat_phrase(edit input, "not") { return parse_term(edit input, fields, edit names).negated() }

  if input.eat_token("(") {
    inner = parse_rule(edit input, fields, edit names)
    input.expect_token(")")
    return inner
  }

  if eat_phrase(edit input, "at least") {
    conditions.at_least(parse_count(edit input), parse_list(edit input, fields, edit names))
  } else if eat_phrase(edit input, "at most") {
    conditions.at_most(parse_count(edit input), parse_list(edit input, fields, edit names))
  } else if eat_phrase(edit input, "exactly") {
    conditions.exactly(parse_count(edit input), parse_list(edit input, fields, edit names))
  } else {
    :field(parse_name(edit input, fields, edit names), true)
  }
}

fn parse_count(edit input: Scanner) -> Size {
  if eat_phrase(edit input, "one") { return 1 }

  start = token_start(edit input)
  if input.eat_word(word_bytes).to_int() is some(number) and Size.of(number) is some(count) {
    return count
  }

  fail input.error_at(start, "expected a count, such as one or 2")
}

fn parse_list(edit input: Scanner, fields: Set<Text>, edit names: Set<Text>) -> List<Condition> {
  claim if succeeds {
    every part in result { is_about(part, fields) }
  }

  expect_word(edit input, "of")
  input.expect_token("(")
  var parts: List<Condition> = [parse_rule(edit input, fields, edit names)]
  while input.eat_token(",") { parts.push(parse_rule(edit input, fields, edit names)) }
  input.expect_token(")")
  parts
}

fn parse_name(edit input: Scanner, fields: Set<Text>, edit names: Set<Text>) -> Text {
  start = token_start(edit input)
  name =
    eat_quoted(edit input, "'") else eat_quoted(edit input, "\"") else input.eat_word(word_bytes)
  if name.is_empty() { fail input.error_at(start, "expected a field") }
  if not fields.has(name) { fail input.error_at(start, "there is no field named {name}") }
  names.add(name)
  name
}

fn eat_quoted(edit input: Scanner, quote: Str) -> Text? {
  if not input.eat(quote) { return none }
  text: Text = input.eat_until_text(quote)
  input.expect_token(quote)
  text
}

// Consumes all the words of a phrase or none of them, so that a field can be called "at" or "only".
fn eat_phrase(edit input: Scanner, phrase: Str) -> Bool {
  var ahead = input
  for word in phrase.words() {
    if not ahead.eat_keyword(word, word_bytes) { return false }
  }

  input = ahead
  true
}

fn expect_word(edit input: Scanner, word: Str) {
  if not input.eat_keyword(word, word_bytes) { fail input.error("expected \"{word}\"") }
}

fn token_start(edit input: Scanner) -> Size {
  _ = input.skip_to_token()
  input.offset()
}
