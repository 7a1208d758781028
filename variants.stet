// Turns a record full of flags and optional fields, plus rules about their combinations, into
// variants that can express only the legal states.

pub module

import ./src/descriptions
import ./src/layouts
import ./src/rules as ruling
import ./src/splitting

pub type Kind = descriptions.Kind
pub type Field = descriptions.Field
pub type Description = descriptions.Description
pub type Variant = descriptions.Variant
pub type Case = descriptions.Case

// A field of the old record that's true or false.
pub fn flag(name: Str) -> Field { Field { name, kind: :flag, type_name: "Bool" } }

// A field of the old record that may have a value.
pub fn optional(name: Str, type_name: Str) -> Field { Field { name, kind: :optional, type_name } }

// A field of the old record that always has a value.
pub fn required(name: Str, type_name: Str) -> Field { Field { name, kind: :required, type_name } }

pub type DesignError =
  | repeated_field(Text)
  | bad_rule(rule: Text, line: Int, column: Int, message: Text)
  | contradiction(rules: List<Text>)  // No record is legal, and each of these plays a part in that.
  | too_many_cases(max_cases: Int)

DesignError is Shown {
  fn text(self) -> Text {
    match self {
      :repeated_field(name) => "there are two fields named {name}"
      :bad_rule(rule, line, column, message) => "{message}, at {line}:{column} of the rule: {rule}"
      :contradiction(rules) => "no record can satisfy these rules: {rules.join("; ")}"
      :too_many_cases(max_cases) =>
        "a variant needs more cases than max_cases, which is {max_cases}"
    }
  }
}

// The variants that replace an old record.
pub type Design {
  pub readonly description: Description,
  fields: List<Field>,
  rules: List<ruling.Rule>,
}

// Works out the variants for a record with these fields. README.md has the language of the rules.
// Some rules need a number of cases that doubles with each field, which `max_cases` guards against.
pub fn Design.new(
  name: Str,
  take fields: List<Field>,
  rules: List<Text>,
  max_cases: Int? = none,
) -> Design fails DesignError {
  var seen = Set<Text>()
  for field in fields {
    if not seen.add(field.name) { fail :repeated_field(field.name) }
  }

  parsed = ruling.parse_rules(rules, fields) catch e {
    fail :bad_rule(e.text, e.error.line, e.error.column, e.error.message)
  }

  if ruling.conflict(parsed, fields) is some(conflict) {
    fail :contradiction(conflict.map(rule => rule.text))
  }

  options = splitting.SplitOptions { preferred: descriptions.flags_first(fields), max_cases }
  layout = layouts.lay_out(ruling.combined(parsed, fields), options) catch e {
    fail :too_many_cases(e.max_cases)
  }

  Design { description: descriptions.describe(name, fields, layout), fields, rules: parsed }
}
