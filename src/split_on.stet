// Follows a design's `split_on`. The layout is first worked out as if there were no list, and then
// each case that leaves a listed field free becomes two.
import ./descriptions { Description, Kind, kind_in }
import ./layouts { Layout, fits, has_no_overlap, first_position, is_in_a_variant, simplest_first }
import ./parser { Rule }
import ./refusals { DesignError }
import ./rules { is_mentioned }
import ./simplifying { Settings }
import ./splitting {
  SplitOptions, TooManyCases, always_decide, is_split_on, match_count, splits_on, with_setting,
}

// Says that the new type has this field nowhere as a Bool or an optional.
pub spec fn is_never_free(description: Description, name: Text) -> Bool {
  kind_in(description.shared, name) is none | some(:required)
    and every variant in description.variants {
      every case in variant.cases { kind_in(case.fields, name) is none | some(:required) }
    }
}

// Says that each name is that of a field that's required, or that a rule mentions.
pub spec fn can_follow(split_on: [Text], kinds: Map<Text, Kind>, rules: [Rule]) -> Bool {
  every name in split_on {
    kinds.has(name) and (kinds.get(name) is some(:required) or is_mentioned(rules, name))
  }
}

// Returns the listed fields that aren't required, once each, and in the order of `all_names`.
pub fn fields_to_split(
  split_on: [Text],
  all_names: [Text],
  kinds: Map<Text, Kind>,
  rules: [Rule],
) -> List<Text> fails DesignError {
  claim succeeds == can_follow(split_on, kinds, rules)
  claim if fails { fails :unknown_split(_) | :unmentioned_split(_) }
  claim if fails :unknown_split(name) { split_on.has(name) and not kinds.has(name) }
  claim if fails :unmentioned_split(name) {
    split_on.has(name) and kinds.has(name) and not can_follow([name], kinds, rules)
  }

  claim if succeeds {
    every name: Text {
      result.has(name)
        == (all_names.has(name) and split_on.has(name) and kinds.get(name) is not some(:required))
    }
  }

  // The names are sorted so that the list's order can't change which one is refused.
  for name in split_on.sorted() {
    kind = kinds.get(name) else fail :unknown_split(name)
    if kind is not :required and not rules.any(rule => rule.mentioned.has(name)) {
      fail :unmentioned_split(name)
    }
  }

  all_names.filter(name => split_on.has(name) and kinds.get(name) is not some(:required))
}

// Says that two layouts hold the same records and fix the same fields.
spec fn hold_the_same(first: Layout, second: Layout) -> Bool {
  identical(first.fixed, second.fixed)
    and every on: SpecSet<Text> { fits(first, on) == fits(second, on) }
}

// Splits a layout's cases until none of them leaves one of these fields free.
pub fn split_further(layout: Layout, names: [Text], options: SplitOptions) -> Layout
    fails TooManyCases {
  claim if fails error { options.max_cases == error.max_cases }
  claim if succeeds { hold_the_same(result, layout) }
  claim if succeeds and has_no_overlap(layout) { has_no_overlap(result) }
  claim if succeeds {
    every name: Text {
      is_in_a_variant(result, name)
        == (is_in_a_variant(layout, name) or (names.has(name) and not layout.fixed.has(name)))
    }
  }

  claim if succeeds {
    every cases in result.variants {
      every name in names {
        if splits_on(cases, name) { always_decide(cases, name) }
      }
    }
  }

  if names.is_empty() { return layout }

  wider = with_variants_for(layout, names)
  if options.max_cases is some(max_cases)
      and wider.variants.any(cases => would_exceed(cases, own_names(cases, names), max_cases)) {
    fail TooManyCases { max_cases }
  }

  var variants = wider.variants.map(cases => split_on_own(cases, names))
  variants.sort_by(cases => first_position(cases, options.preferred))
  Layout { fixed: wider.fixed, variants }
}

// A field that's free in every record depends on no other, so it gets a variant of its own.
fn with_variants_for(layout: Layout, names: [Text]) -> Layout {
  claim hold_the_same(result, layout)
  claim if has_no_overlap(layout) { has_no_overlap(result) }
  claim every name: Text {
    is_in_a_variant(result, name)
      == (is_in_a_variant(layout, name) or (names.has(name) and not layout.fixed.has(name)))
  }

  var wider = layout
  for at, name in names {
    invariant hold_the_same(wider, layout)
    invariant if has_no_overlap(layout) { has_no_overlap(wider) }
    invariant every each: Text {
      is_in_a_variant(wider, each)
        == (is_in_a_variant(layout, each) or (names[..at].has(each) and not layout.fixed.has(each)))
    }

    if not wider.fixed.has(name) and not wider.variants.any(cases => is_split_on(cases, name)) {
      wider.variants.push(split_on_field([Settings()], name))
    }
  }

  wider
}

fn own_names(cases: [Settings], names: [Text]) -> List<Text> {
  claim every name: Text {
    result.has(name) == (names.has(name) and splits_on(cases, name))
  }

  names.filter(name => is_split_on(cases, name))
}

// Splits a variant on each of these fields that belongs to it.
fn split_on_own(cases: [Settings], names: [Text]) -> List<Settings> {
  claim every on: SpecSet<Text> { match_count(result, on) == match_count(cases, on) }
  claim every name: Text { splits_on(result, name) == splits_on(cases, name) }
  claim every name in names {
    if splits_on(cases, name) { always_decide(result, name) }
  }

  own = own_names(cases, names)
  var finer = copy cases
  for at, name in own {
    invariant every done in own[..at] { always_decide(finer, done) }

    finer = split_on_field(finer, name)
  }

  simplest_first(finer)
}

// Replaces each case that leaves this field free by one with it on, and one with it off.
fn split_on_field(cases: [Settings], name: Str) -> List<Settings> {
  claim every on: SpecSet<Text> { match_count(result, on) == match_count(cases, on) }
  claim always_decide(result, name)
  claim every other: Text {
    splits_on(result, other) == (splits_on(cases, other) or (other == name and cases.size > 0))
  }

  claim every other: Text {
    if always_decide(cases, other) { always_decide(result, other) }
  }

  var finer = List<Settings>()
  for at, case in cases {
    invariant every on: SpecSet<Text> { match_count(finer, on) == match_count(cases[..at], on) }
    invariant every other: Text {
      splits_on(finer, other) == (splits_on(cases[..at], other) or (other == name and at > 0))
    }

    if case.has(name) {
      finer.push(case)
    } else {
      finer.push(with_setting(case, name, true))
      finer.push(with_setting(case, name, false))
    }
  }

  finer
}

// Says whether splitting on all these fields would give too many cases, without making any.
fn would_exceed(cases: [Settings], names: [Text], max_cases: Int) -> Bool {
  var room = max_cases
  for case in cases {
    needed = Int(2).checked_pow(names.count(name => not case.has(name))) else return true
    if needed > room { return true }
    room -= needed
  }

  false
}
