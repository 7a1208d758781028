// Describes the old record's fields, and the variants that replace them.
import ./layouts { Layout, is_in_a_variant }
import ./naming
import ./simplifying { Settings, agrees }
import ./splitting { always_decide, is_split_on, match_count, splits_on }

pub type Kind = flag | optional | required

// The package passes `type_name` on to the description, and never checks a value against it.
pub data Field { name: Text, kind: Kind, type_name: Text }

// The new type: a record with some shared fields, and one more field for each variant.
pub data Description {
  name: Text,
  shared: List<Field>,
  fixed: Settings,  // The fields that the rules turn on, or off, in every record.
  variants: List<Variant>,
}

pub data Variant { name: Text, type_name: Text, cases: List<Case> }

pub data Case {
  name: Text,
  fields: List<Field>,  // What a value of this case holds.
  fixed: Settings,      // The old fields that this case turns on, or off.
}

// The number of these cases that a record belongs to.
pub spec fn case_count(cases: [Case], on: SpecSet<Text>) -> Int {
  cases.count(case => agrees(case.fixed, on))
}

pub spec fn decides(cases: [Case], name: Text) -> Bool {
  any case in cases { case.fixed.has(name) }
}

pub spec fn have_distinct_names(cases: [Case]) -> Bool {
  every j, case in cases {
    every i in 0..j { cases[i].name != case.name }
  }
}

pub spec fn settings_of(cases: [Case]) -> [Settings] { cases.map(case => case.fixed) }

pub spec fn are_well_named(cases: [Case]) -> Bool {
  every case in cases {
    naming.is_name_for(case.name, case.fixed, settings_of(cases))
  }
}

spec fn describes(cases: [Case], settings: [Settings]) -> Bool {
  have_distinct_names(cases)
    and (every on: SpecSet<Text> { case_count(cases, on) == match_count(settings, on) })
    and (every name: Text { decides(cases, name) == splits_on(settings, name) })
    and every name: Text {
      if always_decide(settings, name) {
        every case in cases { case.fixed.has(name) }
      }
    }
}

pub spec fn is_decided_by_a_variant(description: Description, name: Text) -> Bool {
  any variant in description.variants { decides(variant.cases, name) }
}

// The kind of the field that has this name, if there is one.
pub spec fn kind_in(fields: [Field], name: Text) -> Kind? {
  fields.first_where(field => field.name == name)?.kind
}

pub spec fn have_no_repeats(fields: [Field]) -> Bool {
  every j, field in fields {
    every i in 0..j { fields[i].name != field.name }
  }
}

pub spec fn have_kinds(fields: [Field], kinds: Map<Text, Kind>) -> Bool {
  have_no_repeats(fields) and every name: Text { kind_in(fields, name) == kinds.get(name) }
}

// Says that each case lists what's left of its variant's fields, and `shared` of all the others.
pub spec fn lists_what_remains(description: Description, kinds: Map<Text, Kind>) -> Bool {
  (every variant in description.variants { cases_list_what_remains(variant.cases, kinds) })
    and every name: Text {
      kind_in(description.shared, name)
        == if is_decided_by_a_variant(description, name) {
          none
        } else {
          kind_of(name, kinds, description.fixed)
        }
    }
}

spec fn cases_list_what_remains(cases: [Case], kinds: Map<Text, Kind>) -> Bool {
  every case in cases {
    every name: Text {
      kind_in(case.fields, name)
        == if decides(cases, name) { kind_of(name, kinds, case.fixed) } else { none }
    }
  }
}

// Says that each list has some of the old fields, once each, and with the types that they had.
pub spec fn keeps_types(description: Description, fields: [Field]) -> Bool {
  come_from(description.shared, fields) and every variant in description.variants {
    every case in variant.cases { come_from(case.fields, fields) }
  }
}

spec fn come_from(fields: [Field], originals: [Field]) -> Bool {
  have_no_repeats(fields) and every field in fields {
    any original in originals {
      original.name == field.name and original.type_name == field.type_name
    }
  }
}

// Returns what's left of a field that may be fixed. A fixed flag needn't be stored, an optional
// field that's on is required, and one that's off is gone.
pub table remaining(kind: Kind, setting: Bool?) -> Kind? {
  _         | none        => kind
  :required | _           => :required
  :optional | some(true)  => :required
  :optional | some(false) => none
  :flag     | some(_)     => none
}

pub fn kind_of(name: Str, kinds: Map<Text, Kind>, fixed: Settings) -> Kind? {
  remaining(try kinds.get(name), fixed.get(name))
}

fn remaining_fields(fields: [Field], fixed: Settings) -> List<Field> {
  proved require have_no_repeats(fields)
  claim come_from(result, fields)
  claim every field in fields { fixed.has(field.name) or result.has(field) }
  claim every name: Text {
    kind_in(result, name)
      == if kind_in(fields, name) is some(kind) { remaining(kind, fixed.get(name)) } else { none }
  }

  fields.filter_map(field => field.given(fixed))
}

fn Field.given(self, fixed: Settings) -> Field? {
  Field { ..self, kind: try remaining(@kind, fixed.get(@name)) }
}

// Lists the names of the fields with the flags first, since a flag is what people name a state by.
pub fn flags_first(fields: [Field]) -> List<Text> {
  claim if have_no_repeats(fields) {
    every field in fields { result.count_of(field.name) == 1 }
  }

  fields.sorted_by(field => field.kind is not :flag).map(field => field.name)
}

internal fn describe(
  name: Str,
  fields: [Field],
  layout: Layout,
  kinds: ProofOnly<Map<Text, Kind>>,
) -> Description {
  proved require have_kinds(fields, kinds)
  proved require every each: Text {
    if is_in_a_variant(layout, each) { kinds.has(each) }
  }

  claim every variant in result.variants { are_well_named(variant.cases) }
  claim keeps_types(result, fields) and lists_what_remains(result, kinds)
  claim identical(result.fixed, layout.fixed) and result.variants.size == layout.variants.size
  claim every at, variant in result.variants { describes(variant.cases, layout.variants[at]) }
  claim every field in fields {
    layout.fixed.has(field.name) or is_in_a_variant(layout, field.name) or result.shared.has(field)
  }

  unsplit = fields.filter(field => not layout.variants.any(cases => is_split_on(cases, field.name)))
  prove every each: Text {
    kind_in(unsplit, each) == if is_in_a_variant(layout, each) { none } else { kinds.get(each) }
  }

  shared = remaining_fields(unsplit, layout.fixed)

  var taken_types = fields.flat_map(field => naming.type_words(field.type_name))
  var variants = List<Variant>()
  for cases in layout.variants {
    own_fields = fields_of(cases, fields)
    wanted = if layout.variants.size == 1 { "state" } else { "{flags_first(own_fields)[0]}_state" }
    type_name = naming.unused(name + naming.pascal_case(wanted), taken_types)
    taken_types.push(type_name)

    variants.push(Variant {
      name: naming.unused(wanted, flags_first(fields) + variants.map(other => other.name)),
      type_name,
      cases: describe_cases(own_fields, cases, kinds),
    })
  }

  description = Description { name, shared, fixed: layout.fixed, variants }
  prove every each: Text {
    is_decided_by_a_variant(description, each) == is_in_a_variant(layout, each)
  }

  description
}

// Returns the fields that these cases are split on, which are their variant's own.
pub fn fields_of(cases: [Settings], fields: [Field]) -> List<Field> {
  claim if have_no_repeats(fields) { have_no_repeats(result) }
  claim every field in result { fields.has(field) }
  claim every name: Text {
    kind_in(result, name) == if splits_on(cases, name) { kind_in(fields, name) } else { none }
  }

  fields.filter(field => is_split_on(cases, field.name))
}

fn describe_cases(
  fields: [Field],
  cases: [Settings],
  kinds: ProofOnly<Map<Text, Kind>>,
) -> List<Case> {
  proved require have_no_repeats(fields)
  proved require every name: Text {
    kind_in(fields, name) == if splits_on(cases, name) { kinds.get(name) } else { none }
  }

  proved require every name: Text {
    if splits_on(cases, name) { kinds.has(name) }
  }

  claim are_well_named(result)
  claim describes(result, cases) and cases_list_what_remains(result, kinds)
  claim every case in result { come_from(case.fields, fields) }

  names = naming.case_names(cases, flags_first(fields))
  List.filled_by(cases.size, at => Case {
    name: names[at],
    fields: remaining_fields(fields, cases[at]),
    fixed: cases[at],
  })
}

// Writes this as Stet's type declarations. The names are written as they were given, so those only
// compile if they're valid names in Stet.
pub fn Description.declarations(self) -> Text {
  members = @shared.map(field => declared(field))
    + @variants.map(variant => "{variant.name}: {variant.type_name}")
  body = if members.is_empty() { "" } else { "\n" + members.map(line => "  {line},\n").join("") }

  var text = "pub data {@name} \{{body}}\n"
  for variant in @variants { text.add("\n" + declared_variant(variant)) }
  text
}

fn declared_variant(variant: Variant) -> Text {
  cases = variant.cases.map(case => "  | {declared_case(case)}\n")
  "pub type {variant.type_name} =\n{cases.join("")}"
}

fn declared_case(case: Case) -> Text {
  if case.fields.is_empty() { return case.name }
  "{case.name}({case.fields.map(field => declared(field)).join(", ")})"
}

fn declared(field: Field) -> Text {
  type_name = if field.kind is :optional { optional_of(field.type_name) } else { field.type_name }
  "{field.name}: {type_name}"
}

// A function's type needs parentheses, or the `?` would belong to its result.
pub fn optional_of(type_name: Str) -> Text {
  is_function = type_name.cut('(').0.words().has("fn")
  if is_function { "({type_name})?" } else { "{type_name}?" }
}
