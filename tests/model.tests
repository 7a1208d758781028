// Checks the spec's promises on random designs, by trying every record and every value. The rules
// are judged by the plain model in model_rules.tests.
import random
import variants { Case, Description, Design, Field, Record, Value, flag, optional, required }
import ./model_rules { Rule, every_record, random_names, random_rule }

fn random_field(edit rng: random.Rng, name: Str) -> Field {
  match rng.below(9) {
    0 => required(name, "Text")
    1..=4 => flag(name)
    else => optional(name, "Text")
  }
}

fn random_fields(edit rng: random.Rng, count: Int) -> List<Field> {
  random_names(edit rng, count).map(name => random_field(edit rng, name))
}

// This goes by the lists of fields alone, as someone who wrote the types out would.
fn every_value(description: Description) -> List<Value<Text>> {
  var shapes: List<(List<Text>, List<Field>)> = [([], description.shared)]
  for variant in description.variants {
    shapes = shapes.flat_map(((cases, fields)) => {
      variant.cases.map(case => (cases + [case.name], fields + case.fields))
    })
  }

  shapes.flat_map(((cases, fields)) => {
    every_record(fields).map(held => Value { cases, flags: held.flags, values: held.values })
  })
}

fn brings(legal: [Record<Text>], first: Str, second: Str) -> Bool {
  legal.all(record => Rule.if_then(:on(first), :on(second)).is_true(record))
}

// The name that README.md gives a case, worked out from the legal records.
fn model_name(case: Case, fields: [Field], legal: [Record<Text>]) -> Text {
  flags = fields.filter(field => field.kind is :flag)
  others = fields.filter(field => field.kind is not :flag)
  on = (flags + others).map(field => field.name).filter(name => case.fixed.get(name) == true)
  if on.is_empty() { return "plain" }

  var kept = List<Text>()
  for name in on {
    bringers = on.filter(other => brings(legal, other, name))
    if bringers.all(other => brings(legal, name, other)) and bringers[0] == name { kept.push(name) }
  }

  kept.join("_")
}

fn check_name(case: Case, fields: [Field], legal: [Record<Text>]) {
  // No field here has a `_` in its own name.
  words = case.name.split('_').filter(word => word != "plain")

  // The name hides nothing that the case turns on, and suggests nothing that it turns off.
  for name, is_on in case.fixed { expect is_on == words.any(word => brings(legal, word, name)) }

  // No word is needless.
  for word in words {
    expect not words.any(other => other != word and brings(legal, other, word))
  }

  expect case.name == model_name(case, fields, legal)
}

fn check_design(edit rng: random.Rng, fields: List<Field>, rules: [Rule]) {
  texts = rules.map(rule => rule.written(edit rng))
  records = every_record(fields)
  legal = records.filter(record => rules.all(rule => rule.is_true(record)))
  if legal.is_empty() {
    expect Design.new("T", fields, texts) fails :contradiction(_)
    return
  }

  design = Design.new("T", fields, texts)
  values = every_value(design.description)

  // The new type has one value for each legal record, and no others.
  expect values.size == legal.size
  for record in legal {
    value = design.to_new(record)
    expect values.has(value) and design.to_old(value) == record
  }

  for value in values {
    record = design.to_old(value)
    expect legal.has(record) and design.to_new(record) == value
  }

  reported = design.report(records).map(misfit => records[misfit.index])
  expect reported == records.filter(record => not legal.has(record))
  for record in reported { expect design.to_new(record) fails _ }

  for field in fields {
    is_mentioned = rules.any(rule => rule.mentions(field.name))
    expect is_mentioned or design.description.shared.has(field)
  }

  for variant in design.description.variants {
    for case in variant.cases { check_name(case, fields, legal) }
  }
}

test "a design keeps the spec's promises" (seed: u64) {
  var rng = random.new(seed)
  for _ in 0..5 {
    fields = random_fields(edit rng, 1 + rng.below(8))
    rules = List.filled_by(rng.below(6), _ => random_rule(edit rng, fields, 2))
    check_design(edit rng, fields, rules)
  }
}

// Random rules seldom make long chains or cycles of fields that bring each other.
test "so does one whose fields mostly need each other" (seed: u64) {
  var rng = random.new(seed)
  for _ in 0..5 {
    fields = random_fields(edit rng, 2 + rng.below(6))
    needs = List.filled_by(1 + rng.below(8), _ => {
      Rule.if_then(random_rule(edit rng, fields, 0), random_rule(edit rng, fields, 0))
    })

    rules = needs + [random_rule(edit rng, fields, 2)]
    check_design(edit rng, fields, rules)
  }
}
