// Decides which fields are fixed for every record, and which go together in a variant.
import ./conditions { Condition, is_true, mentions }
import ./simplifying { Settings, agrees, given }
import ./solving { constant_fields, independent_groups, untied }
import ./splitting {
  SplitOptions, TooManyCases, always_decide, match_count, split, split_on_field, splits_on,
  would_exceed, is_split_on,
}

pub data Layout { fixed: Settings, variants: List<List<Settings>> }

pub spec fn fits(layout: Layout, on: SpecSet<Text>) -> Bool {
  agrees(layout.fixed, on) and every cases in layout.variants { match_count(cases, on) > 0 }
}

pub spec fn never_overlap(cases: [Settings]) -> Bool {
  every on: SpecSet<Text> { match_count(cases, on) <= 1 }
}

pub spec fn is_in_a_variant(layout: Layout, name: Text) -> Bool {
  any cases in layout.variants { splits_on(cases, name) }
}

pub spec fn share_no_field(variants: [List<Settings>]) -> Bool {
  every j, later in variants {
    every i in 0..j {
      every name: Text {
        not (splits_on(variants[i], name) and splits_on(later, name))
      }
    }
  }
}

// Says that no record has two cases of a variant, and that a field is decided in at most one place.
pub spec fn has_no_overlap(layout: Layout) -> Bool {
  (every cases in layout.variants { never_overlap(cases) })
    and share_no_field(layout.variants)
    and every name, _ in layout.fixed { not is_in_a_variant(layout, name) }
}

pub fn lay_out(condition: Condition, options: SplitOptions) -> Layout fails TooManyCases {
  claim if fails error { options.max_cases == error.max_cases }
  claim if succeeds {
    every on: SpecSet<Text> { fits(result, on) == is_true(condition, on) }
  }

  claim if succeeds { has_no_overlap(result) }

  // A field is only decided if the condition mentions it.
  claim if succeeds {
    every name: Text {
      if result.fixed.has(name) or is_in_a_variant(result, name) { mentions(condition, name) }
    }
  }

  // These come out first, since two groups that only share a constant field are independent.
  fixed = constant_fields(condition)

  groups = unrelated_groups(given(condition, fixed))
  var variants = List<List<Settings>>()
  for at, group in groups {
    invariant every on: SpecSet<Text> {
      (every cases in variants { match_count(cases, on) > 0 })
        == every done in groups[..at] { is_true(done, on) }
    }

    invariant every cases in variants {
      every name: Text {
        if splits_on(cases, name) {
          any done in groups[..at] { mentions(done, name) }
        }
      }
    }

    cases = split(group, options)
    allows_anything = cases is [only] and only.is_empty()
    if not allows_anything { variants.push(simplest_first(cases)) }
  }

  // The groups can't be sorted instead, since one may mention a field that it isn't split on.
  variants.sort_by(cases => first_position(cases, options.preferred))
  Layout { fixed, variants }
}

// Says that two layouts hold the same records and fix the same fields.
spec fn hold_the_same(first: Layout, second: Layout) -> Bool {
  identical(first.fixed, second.fixed)
    and every on: SpecSet<Text> { fits(first, on) == fits(second, on) }
}

// Splits a layout's cases until none of them leaves one of these fields free.
pub fn split_further(layout: Layout, names: [Text], options: SplitOptions) -> Layout
    fails TooManyCases {
  claim if fails error { options.max_cases == error.max_cases }
  claim if succeeds { hold_the_same(result, layout) }
  claim if succeeds and has_no_overlap(layout) { has_no_overlap(result) }
  claim if succeeds {
    every name: Text {
      is_in_a_variant(result, name)
        == (is_in_a_variant(layout, name) or (names.has(name) and not layout.fixed.has(name)))
    }
  }

  claim if succeeds {
    every cases in result.variants {
      every name in names {
        if splits_on(cases, name) { always_decide(cases, name) }
      }
    }
  }

  if names.is_empty() { return layout }

  wider = with_variants_for(layout, names)
  if options.max_cases is some(max_cases)
      and wider.variants.any(cases => would_exceed(cases, own_names(cases, names), max_cases)) {
    fail TooManyCases { max_cases }
  }

  var variants = wider.variants.map(cases => split_on_own(cases, names))
  variants.sort_by(cases => first_position(cases, options.preferred))
  Layout { fixed: wider.fixed, variants }
}

// A field that's free in every record depends on no other, so it gets a variant of its own.
fn with_variants_for(layout: Layout, names: [Text]) -> Layout {
  claim hold_the_same(result, layout)
  claim if has_no_overlap(layout) { has_no_overlap(result) }
  claim every name: Text {
    is_in_a_variant(result, name)
      == (is_in_a_variant(layout, name) or (names.has(name) and not layout.fixed.has(name)))
  }

  var wider = layout
  for at, name in names {
    invariant hold_the_same(wider, layout)
    invariant if has_no_overlap(layout) { has_no_overlap(wider) }
    invariant every each: Text {
      is_in_a_variant(wider, each)
        == (is_in_a_variant(layout, each) or (names[..at].has(each) and not layout.fixed.has(each)))
    }

    if not wider.fixed.has(name) and not wider.variants.any(cases => is_split_on(cases, name)) {
      wider.variants.push(split_on_field([Settings()], name))
    }
  }

  wider
}

fn own_names(cases: [Settings], names: [Text]) -> List<Text> {
  claim every name: Text {
    result.has(name) == (names.has(name) and splits_on(cases, name))
  }

  names.filter(name => is_split_on(cases, name))
}

// Splits a variant on each of these fields that belongs to it.
fn split_on_own(cases: [Settings], names: [Text]) -> List<Settings> {
  claim every on: SpecSet<Text> { match_count(result, on) == match_count(cases, on) }
  claim every name: Text { splits_on(result, name) == splits_on(cases, name) }
  claim every name in names {
    if splits_on(cases, name) { always_decide(result, name) }
  }

  own = own_names(cases, names)
  var finer = copy cases
  for at, name in own {
    invariant every done in own[..at] { always_decide(finer, done) }

    finer = split_on_field(finer, name)
  }

  simplest_first(finer)
}

// Divides a condition into groups. A field that makes no difference doesn't hold two together.
fn unrelated_groups(condition: Condition) -> List<Condition> {
  claim every on: SpecSet<Text> {
    is_true(condition, on) == every group in result { is_true(group, on) }
  }

  claim every group in result {
    every name: Text {
      if mentions(group, name) { mentions(condition, name) }
    }
  }

  claim solving.are_independent(result)

  // Such fields are looked for in one group at a time, which keeps each search small.
  simpler = independent_groups(condition).map(group => untied(group))
  independent_groups(conditions.all_of(simpler))
}

fn first_position(cases: [Settings], preferred: [Text]) -> Int {
  preferred.find_where(name => is_split_on(cases, name)) else preferred.size
}

fn simplest_first(take cases: List<Settings>) -> List<Settings> {
  claim every on: SpecSet<Text> { match_count(result, on) == match_count(old cases, on) }
  claim every name: Text { splits_on(result, name) == splits_on(old cases, name) }
  claim every name: Text {
    always_decide(result, name) == always_decide(old cases, name)
  }

  cases.sort_by(case => case.count((_, is_on) => is_on))
  cases
}
