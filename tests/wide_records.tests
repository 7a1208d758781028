// Records with far more fields than could be handled by trying every combination.
import random
import variants { Design, Record }
import ./helpers { detail_rules, flags_and_details, numbered }

test "one alternative out of 30, each with its own detail, is 30 cases" {
  choice = "exactly one of ({numbered("f", 30).join(", ")})"
  design = Design.new("Event", flags_and_details(30), detail_rules(30) + [choice])
  expect design.description.variants.map(variant => variant.cases.size) == [30]

  record = Record<Int> { flags: Set.of<Text>(["f17"]), values: Map.of_pairs([("x17", 5)]) }
  expect design.to_new(record).cases == ["f17"] and design.to_old(design.to_new(record)) == record
}

test "100 unrelated pairs are 100 variants of two cases" {
  found = Design.new("Settings", flags_and_details(100), detail_rules(100)).description.variants
  expect found.size == 100 and found.all(variant => variant.cases.size == 2)
}

test "40 options that depend on one flag stay options" {
  rules = List.filled_by(40, i => "x{i} only when f0")
  [state] = Design.new("Profile", flags_and_details(40), rules).description.variants
    else panic("expected one variant")
  expect state.cases.map(case => case.fields.size) == [0, 40]
}

test "each case of 40 stages is named after the last stage that it turns on" {
  rules = List.filled_by(39, i => "if f{i + 1} then f{i}")
  [state] = Design.new("Pipeline", flags_and_details(40), rules).description.variants
    else panic("expected one variant")
  for case in state.cases {
    reached = case.fixed.count((_, is_on) => is_on)
    expect case.name == if reached == 0 { "plain" } else { "f{reached - 1}" }
  }
}

test "the limit stops a split that would need a billion cases" {
  rules = detail_rules(31) + List.filled_by(30, i => "f{i + 1} only when f0")
  expect Design.new("Tangle", flags_and_details(31), rules, max_cases: 100) fails :too_many_cases(
    100
  )
}

test "so it does for a count that can be met in a hundred million ways" {
  rule = "at most 15 of ({numbered("f", 30).join(", ")})"
  expect Design.new("Pick", flags_and_details(30), [rule], max_cases: 100) fails :too_many_cases(_)
}

// A rule about a count of about half of 40 things, in any wording and in any place.
fn large_count(edit rng: random.Rng) -> Text {
  form = rng.below(4)
  things = List.filled_by(40, i => ["f{i}", "not f{i}", "f{i} and x{i}", "f{i} or x{i}"][form])
  bound = ["at most", "at least", "exactly"][rng.below(3)]
  count = "{bound} {15 + rng.below(10)} of ({things.join(", ")})"
  places = [
    count,
    "not {count}",
    "if f40 then {count}",
    "if {count} then f40",
    "f40 exactly when {count}",
  ]
  places[rng.below(places.size)]
}

// These leave any count from 0 to 40 possible.
fn small_rule(edit rng: random.Rng) -> Text {
  i = 2 * rng.below(20)
  ["x{i} exactly when f{i}", "x{i} only when f{i}", "if f{i} then f{i + 1}"][rng.below(3)]
}

// There are billions of ways to meet such a count, so a search through them runs out of time.
test "the limit stops any large count, whatever small rules go with it" (seed: u64) {
  var rng = random.new(seed)
  var rules = List.filled_by(rng.below(12), _ => small_rule(edit rng))
  rules.push(large_count(edit rng))
  rng.shuffle(edit rules)
  expect Design.new("Pick", flags_and_details(41), rules, max_cases: 10) fails :too_many_cases(10)
}

test "two large counts that can't both be met are a contradiction" (seed: u64) {
  var rng = random.new(seed)
  var names = numbered("f", 36)
  limit = 12 + rng.below(12)
  upper = "{["at most", "exactly"][rng.below(2)]} {limit} of ({names.join(", ")})"
  rng.shuffle(edit names)
  lower = "at least {limit + 1 + rng.below(3)} of ({names.join(", ")})"
  expect Design.new("Pick", flags_and_details(36), [upper, lower]) fails :contradiction(_)
}
