// Fields and rules that several tests build their designs from, and a view of a design's cases.
// This isn't a .tests file, since the programs that the scripts run can't import one.
import random
import variants { Design, Field, Variant, flag, optional, required }

// These take names with spaces between them.
pub fn flags(names: Str) -> List<Field> { names.words().map(name => flag(name)) }
pub fn optionals(names: Str) -> List<Field> { names.words().map(name => optional(name, "Text")) }

// Returns names such as f0, f1 and f2.
pub fn numbered(prefix: Str, count: Size) -> List<Text> {
  List.filled_by(count, i => "{prefix}{i}")
}

// Returns the flags f0, f1 and so on, and then their details, the optional fields x0, x1 and so on.
pub fn flags_and_details(count: Size) -> List<Field> {
  numbered("f", count).map(name => flag(name))
    + numbered("x", count).map(name => optional(name, "Int"))
}

// Returns the rules that each of those details is there just when its flag is set.
pub fn detail_rules(count: Size) -> List<Text> {
  List.filled_by(count, i => "x{i} exactly when f{i}")
}

pub fn random_field(edit rng: random.Rng, name: Str) -> Field {
  match rng.below(9) {
    0 => required(name, "Text")
    1..=4 => flag(name)
    else => optional(name, "Text")
  }
}

// Returns each case's name, and the fields that it holds.
pub fn cases_in(variant: Variant) -> List<(Text, List<Field>)> {
  variant.cases.map(case => (case.name, case.fields))
}

// The same for a design that has to have just one variant.
pub fn cases_of(design: Design) -> List<(Text, List<Field>)> {
  [state] = design.description.variants else panic("expected one variant")
  cases_in(state)
}
