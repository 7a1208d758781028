import random
import ./samples { combinations, letters, random_condition }

fn flag(name: Str) -> Condition { :field(name, true) }

test "each way to combine conditions means what it says" (seed: u64) {
  var rng = random.new(seed)
  parts = List.filled_by(rng.below(4), _ => random_condition(edit rng, 2))
  left = random_condition(edit rng)
  right = random_condition(edit rng)
  count = rng.below(5)

  for on in combinations(letters) {
    true_parts = parts.count(part => part.holds(on))
    expect at_least(count, parts).holds(on) == (true_parts >= count)
    expect at_most(count, parts).holds(on) == (true_parts <= count)
    expect exactly(count, parts).holds(on) == (true_parts == count)
    expect all_of(parts).holds(on) == (true_parts == parts.size)
    expect any_of(parts).holds(on) == (true_parts > 0)
    expect left.negated().holds(on) != left.holds(on)
    expect implies(left, right).holds(on) == (right.holds(on) or not left.holds(on))
    expect equivalent(left, right).holds(on) == (left.holds(on) == right.holds(on))
  }
}

expect flag("a").holds(Set.of(["a"])) and not flag("a").holds(Set.of(["b"]))
expect equivalent(flag("b"), any_of([flag("a"), flag("b")])).names().keys() == ["b", "a"]
