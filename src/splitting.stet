// Splits a condition into cases. A case fixes some fields, and leaves each of the others free.
import ./choices { Choice, alternative_before }
import ./conditions { Condition, is_true, mentions }
import ./simplifying { Settings, agrees, given_one, merged, reduce }
import ./solving { without_field }

pub data SplitOptions {
  preferred: List<Text>,  // Every field's name. Of two equally informative fields, the first wins.
  max_cases: Int?,
  choices: List<Choice> = [],
}

pub data TooManyCases { max_cases: Int }

pub spec fn match_count(cases: [Settings], on: SpecSet<Text>) -> Int {
  cases.count(case => agrees(case, on))
}

pub spec fn splits_on(cases: [Settings], name: Text) -> Bool {
  any case in cases { case.has(name) }
}

// The same as `splits_on`, for code.
pub fn is_split_on(cases: [Settings], name: Str) -> Bool { cases.any(case => case.has(name)) }

pub spec fn always_decide(cases: [Settings], name: Text) -> Bool {
  every case in cases { case.has(name) }
}

// A record matches one case if it satisfies the condition, and none otherwise. The cases only fix
// fields that the condition mentions.
pub spec fn is_split_of(cases: [Settings], condition: Condition) -> Bool {
  (every on: SpecSet<Text> { match_count(cases, on) == Int(is_true(condition, on)) })
    and every name: Text {
      if splits_on(cases, name) { mentions(condition, name) }
    }
}

// allow(may-not-terminate): each level fills in a field, so there are no more levels than fields
pub fn split(condition: Condition, options: SplitOptions) -> List<Settings> fails TooManyCases {
  claim if succeeds { is_split_of(result, condition) }
  claim if fails error { options.max_cases == error.max_cases }

  reduced = reduce(condition)
  split_reduced(reduced.rest, options).map(case => merged(case, reduced.fixed))
}

// Splits a reduced condition on one field, and then splits each side in turn.
fn split_reduced(condition: Condition, options: SplitOptions) -> List<Settings> fails TooManyCases {
  claim if succeeds { is_split_of(result, condition) }
  claim if fails error { options.max_cases == error.max_cases }

  if condition is :constant(value) {
    return if value { [Settings()] } else { [] }
  }

  best = most_informative(condition, options.preferred)
  name = alternative_before(best, condition, options.choices) else best

  // A rule can mention a field that makes no difference here, which then stays an option.
  if without_field(condition, name) is some(simpler) { return split(simpler, options) }

  when_on = given_one(condition, name, true)
  when_off = given_one(condition, name, false)
  cases = combine(name, split(when_on, options), split(when_off, options))
  if options.max_cases is some(max_cases) and cases.size > max_cases {
    fail TooManyCases { max_cases }
  }

  cases
}

// Joins the two sides of a split. A case that's on both sides leaves the field free.
fn combine(
  name: Str,
  take on_cases: List<Settings>,
  take off_cases: List<Settings>,
) -> List<Settings> {
  proved require not splits_on(on_cases, name) and not splits_on(off_cases, name)
  claim every on: SpecSet<Text> {
    match_count(result, on)
      == match_count(if on.has(name) { old on_cases } else { old off_cases }, on)
  }

  claim every other: Text {
    if splits_on(result, other) {
      other == name or splits_on(old on_cases, other) or splits_on(old off_cases, other)
    }
  }

  var cases = List<Settings>()
  for at, case in take on_cases {
    invariant every on: SpecSet<Text> {
      if on.has(name) {
        match_count(cases, on) == match_count((old on_cases)[..at], on)
      } else {
        match_count(cases, on) + match_count(off_cases, on) == match_count(old off_cases, on)
      }
    }

    invariant every other: Text {
      if splits_on(off_cases, other) { splits_on(old off_cases, other) }
    }

    invariant every other: Text {
      if splits_on(cases, other) { other == name or splits_on(old on_cases, other) }
    }

    if off_cases.find(case) is some(twin) {
      prove every on: SpecSet<Text> { agrees(off_cases[twin], on) == agrees(case, on) }
      _ = off_cases.remove(twin)
      cases.push(case)
    } else {
      cases.push(with_setting(case, name, true))
    }
  }

  cases + off_cases.map(case => with_setting(case, name, false))
}

pub fn with_setting(take case: Settings, name: Str, is_on: Bool) -> Settings {
  claim if not (old case).has(name) {
    every on: SpecSet<Text> {
      agrees(result, on) == (agrees(old case, on) and on.has(name) == is_on)
    }
  }

  claim every other: Text {
    result.has(other) == (other == name or (old case).has(other))
  }

  case[name] = is_on
  case
}

// Returns the field whose answer leaves the fewest combinations of the other fields open.
fn most_informative(condition: Condition, preferred: [Text]) -> Text {
  claim mentions(condition, result)

  names = condition.names()
  candidates = preferred.filter(name => names.has(name))
  candidates.min_by(name => left_open(condition, name)) else panic("a condition has known fields")
}

// Counts the fields that each answer leaves open, and returns the larger count first. Such pairs
// are in the same order as the combinations that they stand for, 2^larger + 2^smaller.
fn left_open(condition: Condition, name: Str) -> (Int, Int) {
  if_on = reduce(given_one(condition, name, true)).rest.names().size
  if_off = reduce(given_one(condition, name, false)).rest.names().size
  (max(if_on, if_off), min(if_on, if_off))
}
