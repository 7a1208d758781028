// Checks the spec's promises on random designs, by trying every record and every value. The rules
// are judged by a plain model here, which shares nothing with the package's parser or conditions.
import random
import variants { Case, Description, Design, Field, Record, Value, flag, optional, required }

type Rule =
  | on(Text)
  | opposite(Rule)
  | both(Rule, Rule)
  | either(Rule, Rule)
  | if_then(Rule, Rule)
  | same(Rule, Rule)
  | at_most(Int, List<Rule>)
  | exactly(Int, List<Rule>)

fn Rule.is_true(self, record: Record<Text>) -> Bool {
  match self {
    :on(name) => record.flags.has(name) or record.values.has(name)
    :opposite(a) => not a.is_true(record)
    :both(a, b) => a.is_true(record) and b.is_true(record)
    :either(a, b) => a.is_true(record) or b.is_true(record)
    :if_then(a, b) => not a.is_true(record) or b.is_true(record)
    :same(a, b) => a.is_true(record) == b.is_true(record)
    :at_most(n, parts) => parts.count(part => part.is_true(record)) <= n
    :exactly(n, parts) => parts.count(part => part.is_true(record)) == n
  }
}

fn Rule.written(self) -> Text {
  match self {
    :on(name) => name
    :opposite(a) => "not {a.written()}"
    :both(a, b) => "({a.written()} and {b.written()})"
    :either(a, b) => "({a.written()} or {b.written()})"
    :if_then(a, b) => "(if {a.written()} then {b.written()})"
    :same(a, b) => "({a.written()} exactly when {b.written()})"
    :at_most(n, parts) => "at most {n} of ({parts.map(part => part.written()).join(", ")})"
    :exactly(n, parts) => "exactly {n} of ({parts.map(part => part.written()).join(", ")})"
  }
}

fn random_rule(edit rng: random.Rng, fields: [Field], depth: Int) -> Rule {
  if depth == 0 { return :on(fields[rng.below(fields.size)].name) }

  parts = List.filled_by(3, _ => random_rule(edit rng, fields, rng.below(depth)))
  match rng.below(9) {
    0 => :opposite(parts[0])
    1 => :both(parts[0], parts[1])
    2 => :either(parts[0], parts[1])
    3 => :at_most(1 + rng.below(2), parts)
    4 => :exactly(1 + rng.below(2), parts)
    5 => :same(parts[0], parts[1])
    else => :if_then(parts[0], parts[1])
  }
}

fn random_field(edit rng: random.Rng, name: Str) -> Field {
  match rng.below(9) {
    0 => required(name, "Text")
    1..=4 => flag(name)
    else => optional(name, "Text")
  }
}

fn every_record(fields: [Field]) -> List<Record<Text>> {
  var all: List<Record<Text>> = [Record {}]
  for field in fields {
    var turned_on = copy all
    for edit record in turned_on {
      if field.kind is :flag {
        record.flags.add(field.name)
      } else {
        record.values[field.name] = "the {field.name}"
      }
    }

    all = if field.kind is :required { turned_on } else { all + turned_on }
  }

  all
}

// This goes by the lists of fields alone, as someone who wrote the types out would.
fn every_value(description: Description) -> List<Value<Text>> {
  var shapes: List<(List<Text>, List<Field>)> = [([], description.shared)]
  for variant in description.variants {
    shapes = shapes.flat_map(((cases, fields)) => {
      variant.cases.map(case => (cases + [case.name], fields + case.fields))
    })
  }

  shapes.flat_map(((cases, fields)) => {
    every_record(fields).map(held => Value { cases, flags: held.flags, values: held.values })
  })
}

fn brings(legal: [Record<Text>], first: Str, second: Str) -> Bool {
  legal.all(record => Rule.if_then(:on(first), :on(second)).is_true(record))
}

// The name that README.md gives a case, worked out from the legal records.
fn model_name(case: Case, fields: [Field], legal: [Record<Text>]) -> Text {
  flags = fields.filter(field => field.kind is :flag)
  others = fields.filter(field => field.kind is not :flag)
  on = (flags + others).map(field => field.name).filter(name => case.fixed.get(name) == true)
  if on.is_empty() { return "plain" }

  var kept = List<Text>()
  for name in on {
    bringers = on.filter(other => brings(legal, other, name))
    if bringers.all(other => brings(legal, name, other)) and bringers[0] == name { kept.push(name) }
  }

  kept.join("_")
}

fn check_name(case: Case, fields: [Field], legal: [Record<Text>]) {
  // No field here has a `_` in its own name.
  words = case.name.split('_').filter(word => word != "plain")

  // The name hides nothing that the case turns on, and suggests nothing that it turns off.
  for name, is_on in case.fixed { expect is_on == words.any(word => brings(legal, word, name)) }

  // No word is needless.
  for word in words {
    expect not words.any(other => other != word and brings(legal, other, word))
  }

  expect case.name == model_name(case, fields, legal)
}

fn check_design(fields: List<Field>, rules: [Rule]) {
  texts = rules.map(rule => rule.written())
  records = every_record(fields)
  legal = records.filter(record => rules.all(rule => rule.is_true(record)))
  if legal.is_empty() {
    expect Design.new("T", fields, texts) fails :contradiction(_)
    return
  }

  design = Design.new("T", fields, texts)
  values = every_value(design.description)

  // The new type has one value for each legal record, and no others.
  expect values.size == legal.size
  for record in legal {
    value = design.to_new(record)
    expect values.has(value) and design.to_old(value) == record
  }

  for value in values {
    record = design.to_old(value)
    expect legal.has(record) and design.to_new(record) == value
  }

  reported = design.report(records).map(misfit => records[misfit.index])
  expect reported == records.filter(record => not legal.has(record))
  for record in reported { expect design.to_new(record) fails _ }

  for field in fields {
    is_mentioned = texts.any(text => text.contains(field.name))
    expect is_mentioned or design.description.shared.has(field)
  }

  for variant in design.description.variants {
    for case in variant.cases { check_name(case, fields, legal) }
  }
}

test "a design keeps the spec's promises" (seed: u64) {
  var rng = random.new(seed)
  for _ in 0..5 {
    fields = List.filled_by(1 + rng.below(8), at => random_field(edit rng, "f{at}"))
    check_design(fields, List.filled_by(rng.below(6), _ => random_rule(edit rng, fields, 2)))
  }
}

// Random rules seldom make long chains or cycles of fields that bring each other.
test "so does one whose fields mostly need each other" (seed: u64) {
  var rng = random.new(seed)
  for _ in 0..5 {
    fields = List.filled_by(2 + rng.below(6), at => random_field(edit rng, "f{at}"))
    needs = List.filled_by(1 + rng.below(8), _ => {
      Rule.if_then(random_rule(edit rng, fields, 0), random_rule(edit rng, fields, 0))
    })

    check_design(fields, needs + [random_rule(edit rng, fields, 2)])
  }
}
