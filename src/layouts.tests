import random
import ./conditions { all_of }
import ./parser
import ./samples { combinations, letters, random_condition }
import ./simplifying { matches }

const options = SplitOptions { preferred: letters, max_cases: none }

fn layout_of(rule: Str) -> Layout {
  lay_out(parser.parse(rule, Set.of(letters)).condition, options)
}

fn case_counts(rule: Str) -> List<Int> { layout_of(rule).variants.map(cases => cases.size) }

test case_counts {
  "a or not a"                                      => []
  "a and not b"                                     => []
  "(a exactly when b) and (c exactly when d) and (e exactly when f)" => [2, 2, 2]
  "exactly one of (d, e, f) and (a exactly when b)" => [2, 3]

  // The field a is always on, though no rule says so by itself, and so it doesn't join the others.
  "(a or b) and (a or not b) and (if a then (c exactly when d)) and (if a then e or f)" => [2, 2]
}

test "a layout holds just the legal records, and fixes what they all share" (seed: u64) {
  var rng = random.new(seed)
  condition = all_of(List.filled_by(1 + rng.below(4), _ => random_condition(edit rng, 2)))
  layout = lay_out(condition, options)

  for on in combinations(letters) {
    counts = layout.variants.map(cases => cases.count(case => matches(case, on)))
    expect counts.all(count => count <= 1)
    expect (matches(layout.fixed, on) and not counts.has(0)) == condition.holds(on)
  }

  if not combinations(letters).any(on => condition.holds(on)) { return }

  for name in letters {
    owners = layout.variants.filter(cases => cases.any(case => case.has(name)))
    expect owners.size + Int(layout.fixed.has(name)) <= 1
    for cases in owners {
      expect cases.any(case => case.get(name) != cases[0].get(name))
    }
  }
}
