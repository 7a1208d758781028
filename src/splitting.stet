// Splits a condition into cases. A case fixes some fields, and leaves each of the others free.
import ./conditions { Condition }
import ./simplifying { Settings, given_one, merged, reduce }
import ./solving { entails }

pub data SplitOptions {
  preferred: List<Text>,  // Every field's name. Of two equally informative fields, the first wins.
  max_cases: Int?,
}

pub data TooManyCases { max_cases: Int }

// Returns cases such that a record matches one if it satisfies the condition, and none otherwise.
pub fn split(condition: Condition, options: SplitOptions) -> List<Settings> fails TooManyCases {
  reduced = reduce(condition)
  split_on_best_field(reduced.rest, options).map(case => merged(case, reduced.fixed))
}

fn split_on_best_field(condition: Condition, options: SplitOptions) -> List<Settings>
    fails TooManyCases {
  if condition is :constant(value) {
    return if value { [Settings()] } else { [] }
  }

  name = most_informative(condition, options.preferred)
  when_on = given_one(condition, name, true)
  when_off = given_one(condition, name, false)

  // A rule can mention a field that makes no difference here, which then stays an option.
  if entails(when_on, when_off) and entails(when_off, when_on) { return split(when_on, options) }

  cases = combine(name, split(when_on, options), split(when_off, options))
  if options.max_cases is some(max_cases) and cases.size > max_cases {
    fail TooManyCases { max_cases }
  }

  cases
}

// Joins the two sides of a split. A case that's on both sides leaves the field free.
fn combine(
  name: Str,
  take on_cases: List<Settings>,
  take off_cases: List<Settings>,
) -> List<Settings> {
  var cases = List<Settings>()
  for case in take on_cases {
    if off_cases.find(case) is some(twin) {
      _ = off_cases.remove(twin)
      cases.push(case)
    } else {
      cases.push(with_setting(case, name, true))
    }
  }

  for case in take off_cases { cases.push(with_setting(case, name, false)) }
  cases
}

fn with_setting(take case: Settings, name: Str, is_on: Bool) -> Settings {
  case[name] = is_on
  case
}

// Returns the field whose answer leaves the fewest combinations of the other fields open.
fn most_informative(condition: Condition, preferred: [Text]) -> Text {
  names = condition.names()
  candidates = preferred.filter(name => names.has(name))
  candidates.min_by(name => left_open(condition, name)) else panic("a condition has known fields")
}

// Counts the fields that each answer leaves open, and returns the larger count first. Such pairs
// are in the same order as the combinations that they stand for, 2^larger + 2^smaller.
fn left_open(condition: Condition, name: Str) -> (Int, Int) {
  if_on = reduce(given_one(condition, name, true)).rest.names().size
  if_off = reduce(given_one(condition, name, false)).rest.names().size
  (max(if_on, if_off), min(if_on, if_off))
}
