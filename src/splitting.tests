import random
import ./parser
import ./samples { combinations, letters, random_condition }
import ./simplifying { matches }

fn cases_of(rule: Str, max_cases: Int? = none) -> List<Settings> {
  split(parser.parse(rule, Set.of(letters)).condition, SplitOptions {
    preferred: letters,
    max_cases,
  })
}

// Writes each case as its fixed fields, with a capital for one that's on.
fn written(rule: Str) -> Text {
  cases_of(rule).map(case => letters.filter_map(name => letter_in(case, name)).join("")).join(" ")
}

fn letter_in(case: Settings, name: Str) -> Text? {
  if try case.get(name) { name.upper_ascii() } else { name }
}

test written {
  "a exactly when b"                                => "AB ab"
  "b only when a"                                   => "A ab"
  "exactly one of (a, b, c)"                        => "Abc aBc abC"
  "a and not a"                                     => ""

  // The last field says the most here, and starting with any other would take more cases.
  "if a or b or c then f"                           => "F abcf"
  "(if f then a and b) and (if not f then c and d)" => "ABF CDf"

  // Both of these mention a, but it only makes a difference to the second.
  "(a and b) or (not a and b)"                      => "B"
  "(a and b) or (not a and c)"                      => "AB aC"
}

test "a case that's on both sides of a split leaves that field free" {
  both = Map.of_pairs<Text, Bool>([("b", true)])
  cases = combine("a", [both], [Map.of_pairs([("b", false)]), both])
  expect cases == [both, Map.of_pairs([("a", false), ("b", false)])]
}

test "the limit is on the number of cases" {
  rule = "exactly 3 of (a, b, c, d, e, f)"
  expect cases_of(rule, 20).size == 20
  expect cases_of(rule, 19) fails TooManyCases { max_cases: 19 }
}

fn flipped(on: Set<Text>, name: Str) -> Set<Text> {
  var other = on
  if not other.swap_remove(name) { other.add(name) }
  other
}

test "the cases cover each legal record once, and none is needless" (seed: u64) {
  var rng = random.new(seed)
  condition = random_condition(edit rng)
  cases = split(condition, SplitOptions { preferred: letters, max_cases: none })
  records = combinations(letters)
  for on in records {
    expect cases.count(case => matches(case, on)) == Int(condition.holds(on))
  }

  for name in letters {
    makes_a_difference =
      records.any(on => condition.holds(on) != condition.holds(flipped(on, name)))
    expect cases.any(case => case.has(name)) == makes_a_difference

    // No two cases differ in just this field.
    for case in cases.filter(each => each.get(name) == true) {
      expect not cases.has(with_setting(case, name, false))
    }
  }
}
