// Random conditions on a few fields, and every record that those fields can make.
import random
import ./conditions { Condition }

pub const letters: List<Text> = ["a", "b", "c", "d", "e", "f"]

// Every choice of which of these fields are on.
pub fn combinations(names: [Text]) -> List<Set<Text>> {
  var all: List<Set<Text>> = [Set()]
  for name in names { all += all.map(on => on.union(Set.of([name]))) }
  all
}

// A condition as it comes, with counts that may be out of range and nothing simplified.
pub fn random_condition(edit rng: random.Rng, depth: Int = 3) -> Condition {
  if rng.below(30) == 0 { return :constant(rng.below(2) == 0) }
  if depth == 0 or rng.below(5) == 0 {
    return :field(letters[rng.below(letters.size)], rng.below(2) == 0)
  }

  parts = List.filled_by(1 + rng.below(4), _ => random_condition(edit rng, depth - 1))
  needed = if rng.below(15) == 0 { rng.below(8) - 2 } else { 1 + rng.below(parts.size) }
  :at_least(needed, parts)
}
