// Decides which fields are fixed for every record, and which go together in a variant.
import ./conditions { Condition, is_true, mentions }
import ./simplifying { Settings, agrees, given }
import ./solving { constant_fields, independent_groups, untied }
import ./splitting {
  SplitOptions, TooManyCases, always_decide, is_split_on, match_count, split, splits_on,
}

pub data Layout { fixed: Settings, variants: List<List<Settings>> }

pub spec fn fits(layout: Layout, on: SpecSet<Text>) -> Bool {
  agrees(layout.fixed, on) and every cases in layout.variants { match_count(cases, on) > 0 }
}

pub spec fn never_overlap(cases: [Settings]) -> Bool {
  every on: SpecSet<Text> { match_count(cases, on) <= 1 }
}

pub spec fn is_in_a_variant(layout: Layout, name: Text) -> Bool {
  any cases in layout.variants { splits_on(cases, name) }
}

pub spec fn share_no_field(variants: [List<Settings>]) -> Bool {
  every j, later in variants {
    every i in 0..j {
      every name: Text {
        not (splits_on(variants[i], name) and splits_on(later, name))
      }
    }
  }
}

// Says that no record has two cases of a variant, and that a field is decided in at most one place.
pub spec fn has_no_overlap(layout: Layout) -> Bool {
  (every cases in layout.variants { never_overlap(cases) })
    and share_no_field(layout.variants)
    and every name, _ in layout.fixed { not is_in_a_variant(layout, name) }
}

pub fn lay_out(condition: Condition, options: SplitOptions) -> Layout fails TooManyCases {
  claim if fails error { options.max_cases == error.max_cases }
  claim if succeeds {
    every on: SpecSet<Text> { fits(result, on) == is_true(condition, on) }
  }

  claim if succeeds { has_no_overlap(result) }

  // A field is only decided if the condition mentions it.
  claim if succeeds {
    every name: Text {
      if result.fixed.has(name) or is_in_a_variant(result, name) { mentions(condition, name) }
    }
  }

  // These come out first, since two groups that only share a constant field are independent.
  fixed = constant_fields(condition)

  groups = unrelated_groups(given(condition, fixed))
  var variants = List<List<Settings>>()
  for at, group in groups {
    invariant every on: SpecSet<Text> {
      (every cases in variants { match_count(cases, on) > 0 })
        == every done in groups[..at] { is_true(done, on) }
    }

    invariant every cases in variants {
      every name: Text {
        if splits_on(cases, name) {
          any done in groups[..at] { mentions(done, name) }
        }
      }
    }

    cases = split(group, options)
    allows_anything = cases is [only] and only.is_empty()
    if not allows_anything { variants.push(simplest_first(cases)) }
  }

  // The groups can't be sorted instead, since one may mention a field that it isn't split on.
  variants.sort_by(cases => first_position(cases, options.preferred))
  Layout { fixed, variants }
}

// Divides a condition into groups. A field that makes no difference doesn't hold two together.
fn unrelated_groups(condition: Condition) -> List<Condition> {
  claim every on: SpecSet<Text> {
    is_true(condition, on) == every group in result { is_true(group, on) }
  }

  claim every group in result {
    every name: Text {
      if mentions(group, name) { mentions(condition, name) }
    }
  }

  claim solving.are_independent(result)

  // Such fields are looked for in one group at a time, which keeps each search small.
  simpler = independent_groups(condition).map(group => untied(group))
  independent_groups(conditions.all_of(simpler))
}

pub fn first_position(cases: [Settings], preferred: [Text]) -> Int {
  preferred.find_where(name => is_split_on(cases, name)) else preferred.size
}

pub fn simplest_first(take cases: List<Settings>) -> List<Settings> {
  claim every on: SpecSet<Text> { match_count(result, on) == match_count(old cases, on) }
  claim every name: Text { splits_on(result, name) == splits_on(old cases, name) }
  claim every name: Text {
    always_decide(result, name) == always_decide(old cases, name)
  }

  cases.sort_by(case => case.count((_, is_on) => is_on))
  cases
}
