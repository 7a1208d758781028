// Decides which fields are fixed for every record, and which go together in a variant.
import ./conditions { Condition }
import ./simplifying { Settings, given }
import ./solving { constant_fields, independent_groups }
import ./splitting { SplitOptions, TooManyCases, split }

// A record fits a layout if it matches what's fixed, and a case of each variant.
pub data Layout { fixed: Settings, variants: List<List<Settings>> }

pub fn lay_out(condition: Condition, options: SplitOptions) -> Layout fails TooManyCases {
  // These come out first, since two groups that only share a constant field are independent.
  fixed = constant_fields(condition)

  var groups = independent_groups(given(condition, fixed))
  groups.sort_by(group => first_position(group, options.preferred))

  var variants = List<List<Settings>>()
  for group in groups {
    cases = split(group, options)
    allows_anything = cases is [only] and only.is_empty()
    if not allows_anything { variants.push(simplest_first(cases)) }
  }

  Layout { fixed, variants }
}

fn first_position(group: Condition, preferred: [Text]) -> Int {
  names = group.names()
  preferred.find_where(name => names.has(name)) else preferred.size
}

fn simplest_first(take cases: List<Settings>) -> List<Settings> {
  cases.sort_by(case => case.count((_, is_on) => is_on))
  cases
}
