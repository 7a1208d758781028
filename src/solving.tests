import random
import ./parser
import ./samples { combinations, letters, random_condition }

fn rule(text: Str) -> Condition { parser.parse(text, Set.of(letters)).condition }

test "the searches agree with trying every record" (seed: u64) {
  var rng = random.new(seed)
  condition = all_of(List.filled_by(1 + rng.below(3), _ => random_condition(edit rng, 2)))
  other = random_condition(edit rng, 2)
  legal = combinations(letters).filter(on => condition.holds(on))

  expect is_possible(condition) == not legal.is_empty()
  expect entails(condition, other) == legal.all(on => other.holds(on))
  if legal.is_empty() { return }

  fixed = constant_fields(condition)
  for name in letters {
    is_constant = legal.all(on => on.has(name) == legal[0].has(name))
    expect fixed.get(name) == if is_constant { legal[0].has(name) } else { none }
  }
}

test "a field is left out just if it makes no difference" (seed: u64) {
  var rng = random.new(seed)
  condition = all_of(List.filled_by(1 + rng.below(3), _ => random_condition(edit rng, 2)))
  for name in letters {
    makes_no_difference = combinations(letters).all(on => {
      condition.holds(on) == condition.holds(on.union(Set.of([name])))
    })

    expect (without_field(condition, name) is not none) == makes_no_difference
  }
}

test "groups share no field, and together mean the whole" (seed: u64) {
  var rng = random.new(seed)
  condition = all_of(List.filled_by(rng.below(5), _ => random_condition(edit rng, 1)))
  groups = independent_groups(condition)
  for name in letters { expect groups.count(group => group.names().has(name)) <= 1 }
  for on in combinations(letters) {
    expect groups.all(group => group.holds(on)) == condition.holds(on)
  }
}

test "a later rule joins two groups" {
  expect independent_groups(rule("(a or b) and (c or d) and (e or f)")).size == 3
  expect independent_groups(rule("(a or b) and (c or d) and (e or f) and (b or c)")).size == 2
}

test "a contradiction isn't searched again for each combination of the other fields" {
  var parts = List<Condition>()
  for i in 0..100 {
    parts.push(:at_least(1, [:field("x{i}", true), :field("y{i}", true)]))
  }

  parts.push(rule("(a exactly when b) and (a exactly when not b)"))
  expect not is_possible(all_of(parts))
}
