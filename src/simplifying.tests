import random
import ./parser
import ./samples { combinations, letters, random_condition }

test "filling in a field keeps the meaning, and removes the field" (seed: u64, is_on: Bool) {
  var rng = random.new(seed)
  condition = random_condition(edit rng)
  simpler = given_one(condition, "a", is_on)
  expect not simpler.names().has("a")
  expect simpler is :constant(_) or not simpler.names().is_empty()

  for on in combinations(letters).filter(each => each.has("a") == is_on) {
    expect simpler.holds(on) == condition.holds(on)
  }
}

test "a condition means the same as its requirements, and as its reduced form" (seed: u64) {
  var rng = random.new(seed)
  condition = random_condition(edit rng)
  reduced = reduce(condition)
  expect not reduced.rest.names().any(name => reduced.fixed.has(name))

  for on in combinations(letters) {
    expect requirements(condition).all(part => part.holds(on)) == condition.holds(on)
    expect (matches(reduced.fixed, on) and reduced.rest.holds(on)) == condition.holds(on)
  }
}

test "one fixed field leads to the next" {
  rule = "a and (if a then b) and at most one of (b, c) and (c or d or e)"
  reduced = reduce(parser.parse(rule, Set.of(letters)).condition)
  expect reduced.fixed == Map.of_pairs([("a", true), ("b", true), ("c", false)])
  expect reduced.rest == parser.parse("d or e", Set.of(letters)).condition
}
