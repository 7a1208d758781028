// Converts between old records and values of the new type.
import ./conditions { are_same }
import ./descriptions {
  Description, Kind, Variant, case_count, decides, have_distinct_names, kind_in, kind_of,
  lists_what_remains,
}
import ./records { Problem, Record, field_problems, is_well_formed, listed }
import ./simplifying { Settings, agrees, matches, merged }

// A value of the new type. The shared fields and those of its cases are kept together, by name.
pub data Value<V: Owned + Copy> {
  cases: List<Text>,  // The name of a case for each of the description's variants, in order.
  flags: Set<Text> = Set(),
  values: Map<Text, V> = Map(),
}

// Why a Value isn't one that the description can express.
pub type InvalidValue =
  | wrong_case_count(expected: Size, found: Size)
  | unknown_case(variant: Text, name: Text)
  | wrong_fields(List<Problem>)

InvalidValue is Shown {
  fn text(self) -> Text {
    match self {
      :wrong_case_count(expected, found) => "the value has {found} case names, and needs {expected}"
      :unknown_case(variant, name) => "{variant} has no case named {name}"
      :wrong_fields(problems) => "the value {listed(problems)}"
    }
  }
}

// Says that a name picks out one case, and that each field is decided in at most one place.
pub spec fn is_unambiguous(description: Description) -> Bool {
  every at, variant in description.variants {
    have_distinct_names(variant.cases) and every name: Text {
      not (decides(variant.cases, name) and is_decided_before(description, at, name))
    }
  }
}

// Says that only flags and optional fields are decided.
pub spec fn suits(description: Description, kinds: Map<Text, Kind>) -> Bool {
  every name: Text {
    if is_decided_before(description, description.variants.size, name) {
      kinds.get(name) is some(:flag) | some(:optional)
    }
  }
}

spec fn is_decided_before(description: Description, at: Int, name: Text) -> Bool {
  description.fixed.has(name)
    or any i, variant in description.variants { i < at and decides(variant.cases, name) }
}

// Says that a record belongs to the case with this name.
spec fn belongs_to(variant: Variant, name: Text, on: SpecSet<Text>) -> Bool {
  any case in variant.cases { case.name == name and agrees(case.fixed, on) }
}

spec fn belongs_to_all(description: Description, cases: [Text], on: SpecSet<Text>) -> Bool {
  agrees(description.fixed, on)
    and cases.size == description.variants.size
    and every at, variant in description.variants { belongs_to(variant, cases[at], on) }
}

spec fn is_fixed_by(variant: Variant, case_name: Text, name: Text) -> Bool {
  any case in variant.cases { case.name == case_name and case.fixed.has(name) }
}

// Says that a field is fixed for every value, or by one of these first cases.
spec fn is_fixed(description: Description, cases: [Text], name: Text) -> Bool {
  description.fixed.has(name) or any at, variant in description.variants {
    at < cases.size and is_fixed_by(variant, cases[at], name)
  }
}

// Says that a value has a record's cases, its values, and those of its flags that aren't fixed.
pub spec fn stands_for<V: Owned + Copy>(
  description: Description,
  value: Value<V>,
  record: Record<V>,
  on: SpecSet<Text>,
) -> Bool {
  belongs_to_all(description, value.cases, on)
    and identical(value.values, record.values)
    and every name: Text {
      on.has(name) == (record.flags.has(name) or record.values.has(name))
        and value.flags.has(name)
          == (record.flags.has(name) and not is_fixed(description, value.cases, name))
    }
}

spec fn name_a_case_of_each(description: Description, cases: [Text]) -> Bool {
  cases.size == description.variants.size and every at, variant in description.variants {
    any case in variant.cases { case.name == cases[at] }
  }
}

// Says that `shared`, or one of these cases, lists a field of this kind.
spec fn lists(description: Description, cases: [Text], name: Text, kind: Kind) -> Bool {
  kind_in(description.shared, name) == kind or any at, variant in description.variants {
    any case in variant.cases {
      at < cases.size and case.name == cases[at] and kind_in(case.fields, name) == kind
    }
  }
}

// Says that a value is of the type that a user would write out from the description. This goes by
// the lists of fields alone, and never by what's fixed.
pub spec fn is_described<V: Owned + Copy>(description: Description, value: Value<V>) -> Bool {
  name_a_case_of_each(description, value.cases) and every name: Text {
    is_required = lists(description, value.cases, name, :required)
    (if value.flags.has(name) { lists(description, value.cases, name, :flag) })
      and (if value.values.has(name) {
        is_required or lists(description, value.cases, name, :optional)
      })
      and if is_required { value.values.has(name) }
  }
}

// The record has to be legal.
internal fn to_value<V: Owned + Copy>(description: Description, record: Record<V>) -> Value<V> {
  proved require is_unambiguous(description) and agrees(description.fixed, record.fields_on())
  proved require every variant in description.variants {
    case_count(variant.cases, record.fields_on()) > 0
  }

  claim never panics
  claim stands_for(description, result, record, record.fields_on())

  on = record.on()
  cases = description.variants.map(variant => matching_case(variant, on))
  fixed = fixed_by(description, cases) catch _ { panic("the cases come from the description") }
  Value { cases, flags: record.flags.filter(name => not fixed.has(name)), values: record.values }
}

fn matching_case(variant: Variant, on: Set<Text>) -> Text {
  claim every same: SpecSet<Text> {
    if are_same(same, on) { belongs_to(variant, result, same) }
  }

  variant.cases.first_where(case => matches(case.fixed, on))?.name
    else panic("a legal record has a case")
}

// This never looks at the rules. A value that has the fields of its cases can't break them.
internal fn to_record<V: Owned + Copy>(
  description: Description,
  kinds: Map<Text, Kind>,
  value: Value<V>,
) -> Record<V> fails InvalidValue {
  proved require is_unambiguous(description) and suits(description, kinds)
  proved require lists_what_remains(description, kinds)
  claim never panics
  claim succeeds == is_described(description, value)
  claim if succeeds {
    is_well_formed(result.flags, result.values, kinds)
      and stands_for(description, value, result, result.fields_on())
  }

  claim every record: Record<V> {
    every on: SpecSet<Text> {
      if is_well_formed(record.flags, record.values, kinds)
          and stands_for(description, value, record, on) {
        succeeds and result.flags == record.flags and identical(result.values, record.values)
      }
    }
  }

  fixed = fixed_by(description, value.cases)
  prove every name, _ in fixed { kinds.get(name) is some(:flag) | some(:optional) }
  prove every name: Text {
    every kind: Kind {
      lists(description, value.cases, name, kind) == (kind_of(name, kinds, fixed) == kind)
    }
  }

  problems = field_problems(value.flags, value.values, kinds, fixed)
  if not problems.is_empty() { fail :wrong_fields(problems) }

  record = Record { flags: value.flags.union(set_flags(kinds, fixed)), values: value.values }
  prove agrees(fixed, record.fields_on())
  record
}

fn set_flags(kinds: Map<Text, Kind>, fixed: Settings) -> Set<Text> {
  claim every name: Text {
    result.has(name) == (fixed.get(name) is some(true) and kinds.get(name) is some(:flag))
  }

  Set.of(fixed.keys().filter(name => fixed[name] and kinds.get(name) is some(:flag)))
}

// Returns all the fields that are fixed in a value with these cases.
fn fixed_by(description: Description, cases: [Text]) -> Settings fails InvalidValue {
  proved require is_unambiguous(description)
  claim every on: SpecSet<Text> {
    belongs_to_all(description, cases, on) == (succeeds and agrees(result, on))
  }

  claim if succeeds {
    every name, _ in result { is_decided_before(description, cases.size, name) }
  }

  claim if succeeds {
    every name: Text { result.has(name) == is_fixed(description, cases, name) }
  }

  claim succeeds == name_a_case_of_each(description, cases)
  claim if succeeds {
    every at, variant in description.variants {
      every case in variant.cases {
        every name: Text {
          if case.name == cases[at] and decides(variant.cases, name) {
            result.get(name) == case.fixed.get(name)
          }
        }
      }
    }
  }

  claim if succeeds {
    every name: Text {
      descriptions.is_decided_by_a_variant(description, name)
        or result.get(name) == description.fixed.get(name)
    }
  }

  expected = description.variants.size
  if cases.size != expected { fail :wrong_case_count(expected, cases.size) }

  var fixed = description.fixed
  for at, variant in description.variants {
    invariant every name, _ in fixed { is_decided_before(description, at, name) }
    invariant every on: SpecSet<Text> {
      agrees(fixed, on)
        == (agrees(description.fixed, on)
          and every i in 0..at { belongs_to(description.variants[i], cases[i], on) })
    }

    case = variant.cases.first_where(each => each.name == cases[at])
      else fail :unknown_case(variant.name, cases[at])
    fixed = merged(fixed, case.fixed)
  }

  fixed
}
