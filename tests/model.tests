// Checks the spec's promises on random designs, by trying every record and every value. The rules
// are judged by the plain model in model_rules.tests.
import random
import variants { Case, Description, Design, Field, Problem, Record, Value, Variant, required }
import ./helpers { random_field }
import ./model_rules { Rule, every_record, random_names, random_rule }

fn random_fields(edit rng: random.Rng, count: Int) -> List<Field> {
  random_names(edit rng, count).map(name => random_field(edit rng, name))
}

// A design, what it was made from, and the records that the model calls legal.
type Trial {
  fields: List<Field>,
  rules: List<Rule>,
  texts: List<Text>,
  split_on: List<Text>,
  legal: List<Record<Text>>,
  design: Design,
}

// Makes the same design again, with another limit or list.
fn Trial.again(self, max_cases: Int?, split_on: List<Text>) -> Design {
  Design.new("T", @fields, @texts, max_cases, split_on)
}

fn Trial.mentions(self, name: Str) -> Bool { @rules.any(rule => rule.mentions(name)) }

// This goes by the lists of fields alone, as someone who wrote the types out would.
fn every_value(description: Description) -> List<Value<Text>> {
  var shapes: List<(List<Text>, List<Field>)> = [([], description.shared)]
  for variant in description.variants {
    shapes = shapes.flat_map(((cases, fields)) => {
      variant.cases.map(case => (cases + [case.name], fields + case.fields))
    })
  }

  shapes.flat_map(((cases, fields)) => {
    every_record(fields).map(held => Value { cases, flags: held.flags, values: held.values })
  })
}

// The new type has one value for each legal record, and no others.
fn check_round_trips(trial: Trial) {
  Trial { legal, design, .. } = trial
  values = every_value(design.description)
  expect values.size == legal.size
  for record in legal {
    value = design.to_new(record)
    expect values.has(value) and design.to_old(value) == record
  }

  for value in values {
    record = design.to_old(value)
    expect legal.has(record) and design.to_new(record) == value
  }
}

// Just the illegal records are reported, each with the rules that it breaks, and none converts.
fn check_report(trial: Trial) {
  Trial { fields, rules, texts, legal, design, .. } = trial
  records = every_record(fields)
  reported = design.report(records).map(misfit => records[misfit.index])
  expect reported == records.filter(record => not legal.has(record))
  for record in reported {
    broken = List.filled_by(rules.size, at => at).filter(at => not rules[at].is_true(record))
    expect design.problems(record) == broken.map(at => Problem.broken_rule(texts[at]))
    expect design.to_new(record) fails _
  }
}

fn check_unmentioned_fields_are_shared(trial: Trial) {
  for field in trial.fields {
    expect trial.mentions(field.name) or trial.design.description.shared.has(field)
  }
}

// A limit that the largest variant just meets changes nothing, and a lower one refuses the design.
fn check_limit_on_cases(trial: Trial) {
  description = trial.design.description
  most = description.variants.map(variant => variant.cases.size).max() else return
  expect trial.again(most, trial.split_on).description == description
  expect trial.again(most - 1, trial.split_on) fails :too_many_cases(_)
}

fn brings(legal: [Record<Text>], first: Str, second: Str) -> Bool {
  legal.all(record => Rule.if_then(:on(first), :on(second)).is_true(record))
}

fn flags_first(fields: [Field]) -> List<Text> {
  flags = fields.filter(field => field.kind is :flag)
  others = fields.filter(field => field.kind is not :flag)
  (flags + others).map(field => field.name)
}

// The words that README.md gives a case's name, worked out from the legal records.
fn model_words(case: Case, fields: [Field], legal: [Record<Text>]) -> List<Text> {
  on = flags_first(fields).filter(name => case.fixed.get(name) == true)
  on.filter(name => {
    bringers = on.filter(other => brings(legal, other, name))
    bringers.all(other => brings(legal, name, other)) and bringers[0] == name
  })
}

fn first_unused(wanted: Text, taken: [Text]) -> Text {
  choices = [wanted] + List.filled_by(taken.size, at => "{wanted}_{at + 2}")
  choices.first_where(choice => not taken.has(choice)) else panic("there's one choice to spare")
}

fn check_case_names(trial: Trial) {
  Trial { fields, legal, design, .. } = trial
  for variant in design.description.variants {
    var taken: List<Text> = ["none", "some"]
    for case in variant.cases {
      words = model_words(case, fields, legal)

      // The name hides nothing that the case turns on, and suggests nothing that it turns off.
      for name, is_on in case.fixed { expect is_on == words.any(word => brings(legal, word, name)) }

      // No word is needless.
      for word in words {
        expect not words.any(other => other != word and brings(legal, other, word))
      }

      wanted = if words.is_empty() { "plain" } else { words.join("_") }
      expect case.name == first_unused(wanted, taken)
      taken.push(case.name)
    }
  }
}

fn is_split_on(variant: Variant, name: Str) -> Bool {
  variant.cases.any(case => case.fixed.has(name))
}

fn check_order_and_names_of_variants(trial: Trial) {
  variants = trial.design.description.variants
  names = flags_first(trial.fields)
  firsts = variants.filter_map(variant => names.find_where(name => is_split_on(variant, name)))
  expect firsts.size == variants.size and firsts.is_sorted()

  var taken = copy names
  for at, variant in variants {
    wanted = if variants.size == 1 { "state" } else { "{names[firsts[at]]}_state" }
    expect variant.name == first_unused(wanted, taken)
    taken.push(variant.name)
  }
}

fn check_order_of_cases(trial: Trial) {
  for variant in trial.design.description.variants {
    expect variant.cases.map(case => case.fixed.count((_, is_on) => is_on)).is_sorted()
  }
}

// Says whether switching a field in any of these records gives another of them.
fn is_free(field: Field, records: [Record<Text>]) -> Bool {
  with_field = records.filter(record => Rule.on(field.name).is_true(record))
  with_field.size * 2 == records.size
    and with_field.all(record => records.has(without(record, field.name)))
}

// A field is in a variant just if it varies, and either it's listed or switching it can make a
// legal record illegal.
fn check_factoring(trial: Trial) {
  Trial { fields, split_on, legal, design, .. } = trial
  for field in fields {
    varies = 0 < legal.count(record => Rule.on(field.name).is_true(record)) < legal.size
    expect design.description.variants.count(variant => is_split_on(variant, field.name))
      == Int(varies and (split_on.has(field.name) or not is_free(field, legal)))
    expect design.description.fixed.has(field.name) == (not varies and field.kind is not :required)
  }
}

// The fields of a rule "exactly one of (a, b, c)" that lists just fields.
fn alternatives_in(rule: Rule) -> List<Text> {
  :exactly(1, parts) = rule else return []
  names = parts.filter_map(part => if part is :on(name) { some(name) } else { none })
  if names.size == parts.size { names } else { [] }
}

// A field that makes no difference to an alternative is a Bool or an optional in each record that
// has it, unless it's listed.
fn check_alternatives_keep_their_options(trial: Trial) {
  Trial { fields, rules, split_on, legal, design, .. } = trial
  for alternative in rules.flat_map(alternatives_in) {
    with_it = legal.filter(record => Rule.on(alternative).is_true(record))
    for field in fields {
      if split_on.has(field.name) or not is_free(field, with_it) { continue }
      for record in with_it { expect shape_of(design, record).1.has(field) }
    }
  }
}

// No variant has fields from two groups of rules that only share fields that are factored out.
fn check_independence(trial: Trial) {
  Trial { fields, rules, design, .. } = trial
  variants = design.description.variants
  names = flags_first(fields).filter(name => variants.any(variant => is_split_on(variant, name)))
  for variant in variants {
    own = names.filter(name => is_split_on(variant, name))
    var linked = Set.of(own[..1])
    for _ in rules {
      for rule in rules {
        mentioned = names.filter(name => rule.mentions(name))
        if mentioned.any(name => linked.has(name)) { linked.extend(mentioned) }
      }
    }

    expect own.all(name => linked.has(name))
  }
}

fn without(take record: Record<Text>, name: Str) -> Record<Text> {
  record.flags.swap_remove(name)
  _ = record.values.swap_remove(name)
  record
}

// What a record's case says of it, and which fields that leaves it to store.
fn shape_of(design: Design, record: Record<Text>) -> (Map<Text, Bool>, Set<Field>) {
  var fixed = design.description.fixed, stored = Set.of(design.description.shared)
  for at, name in design.to_new(record).cases {
    case = design.description.variants[at].cases.first_where(each => each.name == name)
      else panic("a value names a case")
    for field, is_on in case.fixed { fixed[field] = is_on }
    stored.extend(case.fields)
  }

  (fixed, stored)
}

// A record's case is the one that it has with no list, and also says whether each listed field is
// on.
fn check_only_listed_fields_change(listed: Trial, unlisted: Trial) {
  for record in listed.legal {
    (before, stored_before) = shape_of(unlisted.design, record)
    var fixed = before, stored = Set<Field>()
    for field in stored_before {
      if field.kind is :required or not listed.split_on.has(field.name) {
        stored.add(field)
        continue
      }

      fixed[field.name] = Rule.on(field.name).is_true(record)
      if record.values.has(field.name) { stored.add(required(field.name, field.type_name)) }
    }

    expect shape_of(listed.design, record) == (fixed, stored)
  }
}

fn check_order_and_repeats_are_ignored(listed: Trial) {
  expect listed.again(none, Set.of(listed.split_on).keys().sorted()).description
    == listed.design.description
}

fn Trial.can_list(self, field: Field) -> Bool { field.kind is :required or @mentions(field.name) }

fn check_unmentioned_field_is_refused(edit rng: random.Rng, listed: Trial) {
  field = rng.choice(listed.fields.filter(each => not listed.can_list(each))) else return
  expect listed.again(none, listed.split_on + [field.name]) fails :unmentioned_split(field.name)
}

// Returns the same trial with some fields listed, in any order, and some of them twice.
fn Trial.with_random_list(self, edit rng: random.Rng) -> Trial {
  allowed = @fields.filter(field => @can_list(field))
  var split_on = allowed.flat_map(field => List.filled(rng.below(3), field.name))
  rng.shuffle(edit split_on)
  Trial { ..self, design: @again(none, split_on), split_on }
}

// Runs each of the checks above, on the design with no list and with a random one.
fn run_every_check(edit rng: random.Rng, fields: List<Field>, rules: List<Rule>) {
  texts = rules.map(rule => rule.written(edit rng))
  legal = every_record(fields).filter(record => rules.all(rule => rule.is_true(record)))
  if legal.is_empty() {
    expect Design.new("T", fields, texts) fails :contradiction(_)
    return
  }

  design = Design.new("T", fields, texts)
  unlisted = Trial { fields, rules, texts, split_on: [], legal, design }
  listed = unlisted.with_random_list(edit rng)
  for trial in [unlisted, listed] {
    check_round_trips(trial)
    check_report(trial)
    check_unmentioned_fields_are_shared(trial)
    check_limit_on_cases(trial)
    check_case_names(trial)
    check_order_and_names_of_variants(trial)
    check_order_of_cases(trial)
    check_factoring(trial)
    check_alternatives_keep_their_options(trial)
    check_independence(trial)
  }

  check_only_listed_fields_change(listed, unlisted)
  check_order_and_repeats_are_ignored(listed)
  check_unmentioned_field_is_refused(edit rng, listed)
}

test "a design keeps the spec's promises" (seed: u64) {
  var rng = random.new(seed)
  for _ in 0..5 {
    fields = random_fields(edit rng, 1 + rng.below(8))
    rules = List.filled_by(rng.below(6), _ => random_rule(edit rng, fields, 2))
    run_every_check(edit rng, fields, rules)
  }
}

// Random rules seldom make long chains or cycles of fields that bring each other.
test "so does one whose fields mostly need each other" (seed: u64) {
  var rng = random.new(seed)
  for _ in 0..5 {
    fields = random_fields(edit rng, 2 + rng.below(6))
    needs = List.filled_by(1 + rng.below(8), _ => {
      Rule.if_then(random_rule(edit rng, fields, 0), random_rule(edit rng, fields, 0))
    })

    rules = needs + [random_rule(edit rng, fields, 2)]
    run_every_check(edit rng, fields, rules)
  }
}

test "so does one with several variants, whose fields have the names that those would get" (
  seed: u64,
) {
  var rng = random.new(seed)
  var names: List<Text> = [
    "a", "b", "a_b", "b_a", "plain", "plain_2", "none", "some", "state", "a_state", "b_state",
  ]
  for _ in 0..5 {
    rng.shuffle(edit names)
    fields = names[..7].map(name => random_field(edit rng, name))
    var mixed = copy fields
    rng.shuffle(edit mixed)
    rules = mixed.chunks(3 + rng.below(5)).map(group => random_rule(edit rng, group, 3))
    run_every_check(edit rng, fields, rules)
  }
}

test "so does one whose groups of rules share a field that may make no difference" (seed: u64) {
  var rng = random.new(seed)
  for _ in 0..5 {
    fields = random_fields(edit rng, 7)
    common = Rule.on(fields[0].name)
    var rules = List<Rule>()
    for group in fields[1..].chunks(2 + rng.below(2)) {
      rule = random_rule(edit rng, group, 2)
      rules.push(:if_then(common, rule))
      rules.push(match rng.below(3) {
        0 => :either(common, rule)
        1 => rule
        else => random_rule(edit rng, group, 2)
      })
    }

    run_every_check(edit rng, fields, rules)
  }
}

// Asks for some of these fields to be on or off. One alternative's rule often leaves out what
// another's has.
fn random_demand(edit rng: random.Rng, options: [Field]) -> Rule {
  var parts = options.map(field => Rule.on(field.name))
  for edit part in parts {
    if rng.below(2) == 0 { part = :opposite(part) }
  }

  rng.shuffle(edit parts)
  parts.truncate(1 + rng.below(parts.size))
  :at_least(if rng.below(2) == 0 { 1 } else { parts.size }, parts)
}

// Two lists of alternatives may share a field, and one may have a field twice.
test "so does one whose records have several alternatives, each with a rule of its own" (
  seed: u64,
) {
  var rng = random.new(seed)
  for _ in 0..10 {
    fields = random_fields(edit rng, 9)
    (alternatives, options) = (fields[..5], fields[5..])
    lists: List<[Field]> = if rng.below(3) > 0 {
      [alternatives]
    } else {
      [alternatives[..3], alternatives[2 + rng.below(2)..]]
    }

    var rules = List<Rule>()
    for listed in lists {
      var parts = listed.map(field => Rule.on(field.name))
      if rng.below(8) == 0 { parts.push(parts[0]) }
      rules.push(if rng.below(4) == 0 { :at_most(1, parts) } else { :exactly(1, parts) })
    }

    for alternative in alternatives {
      rules.push(:if_then(:on(alternative.name), random_demand(edit rng, options)))
    }

    if rng.below(4) == 0 { rules.push(random_rule(edit rng, fields, 1)) }
    rng.shuffle(edit rules)
    run_every_check(edit rng, fields, rules)
  }
}
