// Reading a rule's text isn't proved, so it's compared with a second reader here. That one works on
// tokens, and from the outside in: it cuts a rule at its loosest word.
import random
import variants { Design, Field, flag }
import ./model_rules { Rule, every_record, random_rule, spaced }

const fields: List<Field> = [flag("a"), flag("f1"), flag("notes"), flag("not")]

// Cuts tokens in two at the first place where this phrase is outside all parentheses.
fn cut(tokens: [Text], phrase: Str) -> (List<Text>, List<Text>)? {
  for at in 0..tokens.size {
    before = copy tokens[..at]
    is_outside = before.count(token => token == "(") == before.count(token => token == ")")
    if is_outside and after(tokens[at..], phrase) is some(rest) { return (before, rest) }
  }

  none
}

fn after(tokens: [Text], phrase: Str) -> List<Text>? {
  size = phrase.words().count()
  if tokens.first_items(size).join(" ") == phrase { copy tokens[size..] } else { none }
}

fn inside_parentheses(tokens: [Text]) -> List<Text>? {
  ["(", .., ")"] = tokens else return none
  copy tokens[1..tokens.size - 1]
}

fn read_rule(tokens: [Text]) -> Rule? {
  if after(tokens, "if") is some(rest) {
    (a, b) = try cut(rest, "then")
    Rule.if_then(try read_logic(a), try read_logic(b))
  } else if cut(tokens, "only when") is some((a, b)) {
    Rule.only_when(try read_logic(a), try read_logic(b))
  } else if cut(tokens, "exactly when") is some((a, b)) {
    Rule.same(try read_logic(a), try read_logic(b))
  } else {
    read_logic(tokens)
  }
}

fn read_logic(tokens: [Text]) -> Rule? {
  if cut(tokens, "or") is some((a, b)) { return :either(try read_logic(a), try read_logic(b)) }
  if cut(tokens, "and") is some((a, b)) { return :both(try read_logic(a), try read_logic(b)) }
  if after(tokens, "not") is some(rest) { return :opposite(try read_logic(rest)) }
  if inside_parentheses(tokens) is some(inner) { return read_rule(inner) }
  if tokens is [word] {
    return :on(try fields.first_where(field => field.name == word.trim_chars(quotes))?.name)
  }

  (head, list) = try cut(tokens, "of")
  parts = try read_list(try inside_parentheses(list))
  match head {
    ["at", "least", count] => :at_least(try read_count(count), parts)
    ["at", "most", count] => :at_most(try read_count(count), parts)
    ["exactly", count] => :exactly(try read_count(count), parts)
    else => none
  }
}

const quotes = ascii_set("'\"")

fn read_count(word: Str) -> Int? {
  if word == "one" { 1 } else { word.to_int() }
}

fn read_list(tokens: [Text]) -> List<Rule>? {
  (first, rest) = cut(tokens, ",") else return [try read_rule(tokens)]
  [try read_rule(first)] + try read_list(rest)
}

// The package has to refuse what the second reader does, and give the rest the same meaning.
fn check_reading(text: Text, expected: Rule?) {
  rule = expected else {
    expect Design.new("T", fields, [text]) fails :bad_rule(_, _, _, _)
    return
  }

  records = every_record(fields)
  if not records.any(record => rule.is_true(record)) {
    expect Design.new("T", fields, [text]) fails :contradiction(_)
    return
  }

  design = Design.new("T", fields, [text])
  for record in records {
    expect design.problems(record).is_empty() == rule.is_true(record)
  }
}

test "a rule means what it says, however it's written" (seed: u64) {
  var rng = random.new(seed)
  for _ in 0..5 {
    rule = random_rule(edit rng, fields, 4)
    check_reading(rule.written(edit rng), rule)
  }
}

const phrases: List<Text> = [
  "a", "'not'", "typo", "not", "and", "or", "if", "then", "only when", "exactly when", "at least",
  "at most", "exactly", "one", "2", "of", "(", ")", ",", "and a", "or a", "only when a",
  "exactly when a", "if a then",
]

test "a rule with a slip in it is refused, unless it's still a rule" (seed: u64) {
  var rng = random.new(seed)
  for _ in 0..20 {
    rule = random_rule(edit rng, fields, 1 + rng.below(3))
    var tokens = rule.tokens(edit rng)
    at = rng.below(tokens.size + 1)
    if at < tokens.size and rng.below(2) == 0 { _ = tokens.remove(at) }
    if rng.below(4) > 0 {
      added = phrases[rng.below(phrases.size)].words().map(word => "{word}")
      tokens = tokens[..at] + added + tokens[at..]
    }

    check_reading(spaced(edit rng, tokens), read_rule(tokens))
  }
}
