// A plain model of the rules in README.md, which shares nothing with the package's parser or
// conditions. It draws rules, judges records by them, and writes them in every way that's allowed.
import random
import variants { Field, Record }

pub type Rule =
  | on(Text)
  | opposite(Rule)
  | both(Rule, Rule)
  | either(Rule, Rule)
  | if_then(Rule, Rule)
  | only_when(Rule, Rule)
  | same(Rule, Rule)
  | at_least(Int, List<Rule>)
  | at_most(Int, List<Rule>)
  | exactly(Int, List<Rule>)

pub fn Rule.is_true(self, record: Record<Text>) -> Bool {
  match self {
    :on(name) => record.flags.has(name) or record.values.has(name)
    :opposite(a) => not a.is_true(record)
    :both(a, b) => a.is_true(record) and b.is_true(record)
    :either(a, b) => a.is_true(record) or b.is_true(record)
    :if_then(a, b) | :only_when(a, b) => not a.is_true(record) or b.is_true(record)
    :same(a, b) => a.is_true(record) == b.is_true(record)
    :at_least(n, parts) => parts.count(part => part.is_true(record)) >= n
    :at_most(n, parts) => parts.count(part => part.is_true(record)) <= n
    :exactly(n, parts) => parts.count(part => part.is_true(record)) == n
  }
}

pub fn Rule.mentions(self, name: Str) -> Bool {
  match self {
    :on(own_name) => own_name == name
    :opposite(a) => a.mentions(name)
    :both(a, b) | :either(a, b) | :if_then(a, b) | :only_when(a, b) | :same(a, b) =>
      a.mentions(name) or b.mentions(name)
    :at_least(_, parts) | :at_most(_, parts) | :exactly(_, parts) =>
      parts.any(part => part.mentions(name))
  }
}

pub fn random_rule(edit rng: random.Rng, fields: [Field], depth: Int) -> Rule {
  if depth == 0 { return :on(fields[rng.below(fields.size)].name) }

  parts = List.filled_by(4, _ => random_rule(edit rng, fields, rng.below(depth)))
  counted = copy parts[..1 + rng.below(4)]

  // Most counts are in range, since the others make a rule that's always true or never.
  count = if rng.below(6) == 0 { rng.below(12) } else { 1 + rng.below(max(counted.size - 1, 1)) }
  match rng.below(11) {
    0 => :opposite(parts[0])
    1 => :both(parts[0], parts[1])
    2 => :either(parts[0], parts[1])
    3 => :at_least(count, counted)
    4 => :at_most(count, counted)
    5 => :exactly(count, counted)
    6 => :same(parts[0], parts[1])
    7 | 8 => :only_when(parts[0], parts[1])
    else => :if_then(parts[0], parts[1])
  }
}

// These need no quotes, though most are parts of a keyword or begin with one.
const bare_names: List<Text> = [
  "a", "A", "f1", "2", "at", "least", "one", "of", "only", "when", "notes", "iffy", "order",
  "android",
]

const quoted_names: List<Text> = [
  "not",
  "if",
  "then",
  "and",
  "or",
  "exactly",
  "größe",
  "driver's id",
  `12" record`,
  "a or A",
  "(a)",
  "a,A",
  " a",
]

pub fn random_names(edit rng: random.Rng, count: Int) -> List<Text> {
  var names = bare_names + quoted_names
  rng.shuffle(edit names)
  names.truncate(count)
  names
}

// Writes a rule as its tokens. Most parentheses are left out unless the meaning needs them.
pub fn Rule.tokens(self, edit rng: random.Rng) -> List<Text> {
  match self {
    :on(name) => [written_name(edit rng, name)]
    :opposite(a) => ["not"] + a.operand(edit rng, 3)
    :both(a, b) => a.operand(edit rng, 2) + ["and"] + b.operand(edit rng, 2)
    :either(a, b) => a.operand(edit rng, 1) + ["or"] + b.operand(edit rng, 1)
    :if_then(a, b) => ["if"] + a.operand(edit rng, 1) + ["then"] + b.operand(edit rng, 1)
    :only_when(a, b) => a.operand(edit rng, 1) + ["only", "when"] + b.operand(edit rng, 1)
    :same(a, b) => a.operand(edit rng, 1) + ["exactly", "when"] + b.operand(edit rng, 1)
    :at_least(n, parts) => ["at", "least"] + count_tokens(edit rng, n, parts)
    :at_most(n, parts) => ["at", "most"] + count_tokens(edit rng, n, parts)
    :exactly(n, parts) => ["exactly"] + count_tokens(edit rng, n, parts)
  }
}

// How tightly a rule's outermost word binds.
fn Rule.binding(self) -> Int {
  match self {
    :if_then(_, _) | :only_when(_, _) | :same(_, _) => 0
    :either(_, _) => 1
    :both(_, _) => 2
    else => 3
  }
}

fn Rule.operand(self, edit rng: random.Rng, least_binding: Int) -> List<Text> {
  tokens = @tokens(edit rng)
  if @binding() < least_binding or rng.below(8) == 0 { ["("] + tokens + [")"] } else { tokens }
}

fn count_tokens(edit rng: random.Rng, count: Int, parts: [Rule]) -> List<Text> {
  number = if count == 1 and rng.below(2) == 0 { "one" } else { "{count}" }
  [number, "of", "("] + parts.map(part => part.operand(edit rng, 0)).join([","]) + [")"]
}

fn written_name(edit rng: random.Rng, name: Str) -> Text {
  if not quoted_names.has(name) and rng.below(4) > 0 { return name }
  if name.has('"') or (not name.has('\'') and rng.below(2) == 0) {
    "'{name}'"
  } else {
    "\"{name}\""
  }
}

// Joins tokens with all kinds of space, and sometimes with none where that can't join two words.
pub fn spaced(edit rng: random.Rng, tokens: [Text]) -> Text {
  var text = ""
  for token in tokens {
    may_touch = text.is_empty() or "(),'\"".has(text[text.size - 1]) or "(),'\"".has(token[0])
    if not may_touch or rng.below(2) == 0 { text.add([" ", " ", "  ", "\t", "\r\n"][rng.below(5)]) }
    text.add(token)
  }

  if rng.below(4) == 0 { text + "\n" } else { text }
}

pub fn Rule.written(self, edit rng: random.Rng) -> Text {
  tokens = @operand(edit rng, 0)
  spaced(edit rng, tokens)
}

pub fn every_record(fields: [Field]) -> List<Record<Text>> {
  var all: List<Record<Text>> = [Record {}]
  for field in fields {
    var turned_on = copy all
    for edit record in turned_on {
      if field.kind is :flag {
        record.flags.add(field.name)
      } else {
        record.values[field.name] = "the {field.name}"
      }
    }

    all = if field.kind is :required { turned_on } else { all + turned_on }
  }

  all
}
