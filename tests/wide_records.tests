// Records with far more fields than could be handled by trying every combination.
import variants { Design, Field, Record, flag, optional }

fn flags_and_details(count: Int) -> List<Field> {
  List.filled_by(count, i => flag("f{i}")) + List.filled_by(count, i => optional("x{i}", "Int"))
}

fn detail_rules(count: Int) -> List<Text> { List.filled_by(count, i => "x{i} exactly when f{i}") }

test "one kind out of 30, each with its own detail, is 30 cases" {
  one_kind = "exactly one of ({List.filled_by(30, i => "f{i}").join(", ")})"
  design = Design.new("Event", flags_and_details(30), detail_rules(30) + [one_kind])
  expect design.description.variants.map(variant => variant.cases.size) == [30]

  record = Record<Int> { flags: Set.of<Text>(["f17"]), values: Map.of_pairs([("x17", 5)]) }
  expect design.to_new(record).cases == ["f17"] and design.to_old(design.to_new(record)) == record
}

test "100 unrelated pairs are 100 variants of two cases" {
  found = Design.new("Settings", flags_and_details(100), detail_rules(100)).description.variants
  expect found.size == 100 and found.all(variant => variant.cases.size == 2)
}

test "40 options that depend on one flag stay options" {
  rules = List.filled_by(40, i => "x{i} only when f0")
  [state] = Design.new("Profile", flags_and_details(40), rules).description.variants
    else panic("expected one variant")
  expect state.cases.map(case => case.fields.size) == [0, 40]
}

test "each case of 40 stages is named after the last stage that it turns on" {
  rules = List.filled_by(39, i => "if f{i + 1} then f{i}")
  [state] = Design.new("Pipeline", flags_and_details(40), rules).description.variants
    else panic("expected one variant")
  for case in state.cases {
    reached = case.fixed.count((_, is_on) => is_on)
    expect case.name == if reached == 0 { "plain" } else { "f{reached - 1}" }
  }
}

test "the limit stops a split that would need a billion cases" {
  rules = detail_rules(31) + List.filled_by(30, i => "f{i + 1} only when f0")
  expect Design.new("Tangle", flags_and_details(31), rules, max_cases: 100) fails :too_many_cases(
    100
  )
}

test "so it does for a count that can be met in a hundred million ways" {
  rule = "at most 15 of ({List.filled_by(30, i => "f{i}").join(", ")})"
  expect Design.new("Pick", flags_and_details(30), [rule], max_cases: 100) fails :too_many_cases(_)
}
