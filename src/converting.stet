// Converts between old records and values of the new type.
import ./descriptions { Description, Kind, Variant }
import ./records { Problem, Record, field_problems, listed }
import ./simplifying { Settings, matches, merged }

// A value of the new type. The shared fields and those of its cases are kept together, by name.
pub data Value<V: Owned + Copy> {
  cases: List<Text>,  // The name of a case for each of the description's variants, in order.
  flags: Set<Text> = Set(),
  values: Map<Text, V> = Map(),
}

// Why a Value isn't one that the description can express.
pub type InvalidValue =
  | wrong_case_count(expected: Size, found: Size)
  | unknown_case(variant: Text, name: Text)
  | wrong_fields(List<Problem>)

InvalidValue is Shown {
  fn text(self) -> Text {
    match self {
      :wrong_case_count(expected, found) => "the value has {found} case names, and needs {expected}"
      :unknown_case(variant, name) => "{variant} has no case named {name}"
      :wrong_fields(problems) => "the value {listed(problems)}"
    }
  }
}

// The record has to be legal.
pub fn to_value<V: Owned + Copy>(description: Description, record: Record<V>) -> Value<V> {
  on = record.on()
  cases = description.variants.map(variant => matching_case(variant, on))
  fixed = fixed_by(description, cases) catch _ { panic("the cases come from the description") }
  Value { cases, flags: record.flags.filter(name => not fixed.has(name)), values: record.values }
}

fn matching_case(variant: Variant, on: Set<Text>) -> Text {
  variant.cases.first_where(case => matches(case.fixed, on))?.name
    else panic("a legal record has a case")
}

// This never looks at the rules. A value that has the fields of its cases can't break them.
pub fn to_record<V: Owned + Copy>(
  description: Description,
  kinds: Map<Text, Kind>,
  value: Value<V>,
) -> Record<V> fails InvalidValue {
  fixed = fixed_by(description, value.cases)
  problems = field_problems(value.flags, value.values, kinds, fixed)
  if not problems.is_empty() { fail :wrong_fields(problems) }

  var flags = value.flags
  for name, is_on in fixed {
    if is_on and kinds.get(name) is some(:flag) { flags.add(name) }
  }

  Record { flags, values: value.values }
}

// Returns all the fields that are fixed in a value with these cases.
fn fixed_by(description: Description, cases: [Text]) -> Settings fails InvalidValue {
  expected = description.variants.size
  if cases.size != expected { fail :wrong_case_count(expected, cases.size) }

  var fixed = description.fixed
  for at, variant in description.variants {
    case = variant.cases.first_where(each => each.name == cases[at])
      else fail :unknown_case(variant.name, cases[at])
    fixed = merged(fixed, case.fixed)
  }

  fixed
}
