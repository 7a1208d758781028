// Writes the source of converters between the user's own record type and the declared one.
//
// The text goes in a module of the user's, where a local can't have a constant's name. So each of
// its locals is in camel case, with the new type's name in it, as in `oldOrder`.
import ./conditions { Condition }
import ./descriptions { Case, Description, Field, Kind, Variant, optional_of }
import ./naming
import ./parser { Rule }
import ./rules
import ./simplifying { Settings }

// Why converters can't be written for an old type with this name.
pub type BadOldType = empty | same_as_new_type(Text) | same_as_variant_type(Text)

BadOldType is Shown {
  fn text(self) -> Text {
    match self {
      :empty => "the old type's name is empty"
      :same_as_new_type(name) => "the old type can't be {name}, which is the new type's name"
      :same_as_variant_type(name) =>
        "the old type can't be {name}, which is a variant's type's name"
    }
  }
}

// The types that the text declares or converts between.
type Names { old: Text, new: Text, converter: Text, illegal: Text, misfit: Text }

type Writer {
  names: Names,
  fields: [Field],
  kinds: read Map<Text, Kind>,
  own_fields: Map<Text, List<Field>>,  // By the variant's name.
}

// `fields` has all of the old record's, even those that the description no longer stores.
pub fn converters(
  old_type: Str,
  description: Description,
  fields: [Field],
  kinds: Map<Text, Kind>,
  rules: [Rule],
) -> Text {
  own_fields = Map.of(description.variants, variant => {
    (variant.name, descriptions.fields_of(variant.cases.map(case => case.fixed), fields))
  })

  writer = Writer {
    names: choose_names(old_type, description.name, fields),
    fields,
    kinds,
    own_fields,
  }

  [
    writer.types(),
    writer.to_new(description),
    writer.to_old(description),
    writer.report(),
    writer.broken_rules(rules),
  ].join("\n")
}

// No ending is the end of another, or of a variant's type's name. So these can't clash with
// another design's three, or with a variant's type.
fn choose_names(old_type: Str, new_type: Str, fields: [Field]) -> Names {
  taken = naming.type_words(old_type) + fields.flat_map(field => naming.type_words(field.type_name))
  Names {
    old: old_type,
    new: new_type,
    converter: naming.unused("{new_type}Converter", taken),
    illegal: naming.unused("{new_type}IllegalRecord", taken),
    misfit: naming.unused("{new_type}Misfit", taken),
  }
}

// The user's module may have a Shown or a Size of its own, but not an Int, a Text or a List.
fn Writer.types(self) -> Text {
  Names { new, converter, illegal, misfit, .. } = @names
  """
    // Written by the package variants. To change it, change the design and write it again.
    pub type {converter} \{}

    pub data {illegal} \{ broken_rules: List<Text> }

    {illegal} is prelude.Shown \{
      fn text(self) -> Text \{ "the record \{{converter}.listed(@broken_rules)}" }
    }

    // A record that breaks rules. Its index is its position in the list that was checked, from 0.
    pub data {misfit} \{ index: Int, broken_rules: List<Text> }

    {misfit} is prelude.Shown \{
      fn text(self) -> Text \{ "record \{@index} \{{converter}.listed(@broken_rules)}" }
    }

    fn {converter}.listed(broken{new}: [Text]) -> Text \{
      broken{new}.map(rule{new} => "breaks \\"\{rule{new}}\\"").join(", and ")
    }

    """
}

// The locals that hold a field, as the old type has it and as the new one does.
fn Writer.old_local(self, name: Str) -> Text { "old{@names.new}_{name}" }
fn Writer.new_local(self, name: Str) -> Text { "new{@names.new}_{name}" }

// Building a record panics if a value is outside its field's range, or breaks the record's `where`.
// The package can't see those, so it leaves the user's release to prove that they're met. Unlike
// `must not panic`, this claim asks nothing of the other code in the old type's module.
const never_stops: List<Text> = ["claim never panics", ""]

// Each converter copies its whole argument, and moves the fields out of that. Copying a field by
// itself would turn a Str into a Text, and a `take` parameter gets a warning if its type is plain.
fn Writer.to_new(self, description: Description) -> Text {
  Names { old, new, converter, illegal, .. } = @names

  // This pattern has no `..`, so it doesn't compile unless the old type has just these fields.
  bindings = @fields.map(field => {
    is_stored = descriptions.remaining(field.kind, description.fixed.get(field.name)) is not none
    "{field.name}: {if is_stored { @old_local(field.name) } else { "_" }},"
  })

  shared = description.shared.map(field => {
    is_unwrapped = description.fixed.has(field.name)
    "{field.name}: {@old_local(field.name)}{if is_unwrapped { " else {@refusal()}" } else { "" }},"
  })

  checks: List<Text> = [
    "illegal{new} = {illegal} \{ broken_rules: {converter}.broken_rules(old{new}) }",
    "if not illegal{new}.broken_rules.is_empty() \{ {@refusal()} }",
    "",
  ]

  body = never_stops
    + checks
    + block(old, bindings, " = copy old{new}")
    + [""]
    + block(new, shared + description.variants.flat_map(variant => @choose_case(variant)))
  "// Converts an old record, or fails with every rule that it breaks.\n"
    + lines_of(block("pub fn {converter}.to_new(old{new}: {old}) -> {new} fails {illegal}", body))
}

// A record that obeys the rules has what's fixed, and a case of each variant, so only the first
// refusal can happen. The others aren't panics, since the user's release would then have to prove
// that again.
fn Writer.refusal(self) -> Text { "fail illegal{@names.new}" }

// Writes the new record's field for a variant, as a match with an arm for each case.
fn Writer.choose_case(self, variant: Variant) -> List<Text> {
  fields = @own_fields[variant.name]
  subjects = fields.map(field => "take {@old_local(field.name)}")
  arms = variant.cases.map(case => {
    "({fields.map(field => @old_form(field, case.fixed)).join(", ")}) => {@new_form(variant, case)}"
  })

  // A lone field has a case for on and one for off, so an `else` would get a warning.
  others: List<Text> = if fields.size == 1 { [] } else { ["else => {@refusal()}"] }
  block("{variant.name}: match ({subjects.join(", ")})", arms + others, ",")
}

// What an old field is, given what's fixed. This and the next are patterns in one converter, and
// values in the other.
fn Writer.old_form(self, field: Field, fixed: Settings) -> Text {
  match (field.kind, fixed.get(field.name)) {
    (_, none) => @new_local(field.name)
    (:flag, some(is_on)) => "{is_on}"
    (_, some(true)) => "some({@new_local(field.name)})"
    (_, some(false)) => "none"
  }
}

fn Writer.new_form(self, variant: Variant, case: Case) -> Text {
  name = "{variant.type_name}.{case.name}"  // A case can be named `_`, which can't follow a colon.
  if case.fields.is_empty() { return name }
  "{name}({case.fields.map(field => @new_local(field.name)).join(", ")})"
}

// The old record is built once, at the end, since a `where` of its own could refuse half of one.
fn Writer.to_old(self, description: Description) -> Text {
  Names { old, new, converter, .. } = @names
  members =
    description.shared.map(field => field.name) + description.variants.map(variant => variant.name)
  values = @fields.map(field => "{field.name}: {@restored(field, description)},")

  body = never_stops
    + block(new, members.map(name => "{name}: {@new_local(name)},"), " = copy new{new}")
    + [""]
    + description.variants.flat_map(variant => @restore_case(variant) + [""])
    + block(old, values)
  "// Converts a value back, and restores the fields that it doesn't store.\n"
    + lines_of(block("pub fn {converter}.to_old(new{new}: {new}) -> {old}", body))
}

fn Writer.restored(self, field: Field, description: Description) -> Text {
  is_outside_variants =
    description.fixed.has(field.name) or description.shared.any(each => each.name == field.name)
  if is_outside_variants { @old_form(field, description.fixed) } else { @old_local(field.name) }
}

// Writes a local for each of a variant's old fields, and a match that sets those that aren't off.
fn Writer.restore_case(self, variant: Variant) -> List<Text> {
  fields = @own_fields[variant.name]
  locals = fields.map(field => {
    start = if field.kind is :flag { " = false" } else { ": {optional_of(field.type_name)} = none" }
    "var {@old_local(field.name)}{start}"
  })

  arms = variant.cases.flat_map(case => {
    assignments = fields.filter_map(field => {
      if case.fixed.get(field.name) == false { return none }
      "{@old_local(field.name)} = {@old_form(field, case.fixed)}"
    })

    block("{@new_form(variant, case)} =>", assignments)
  })

  locals + block("match take {@new_local(variant.name)}", arms)
}

fn Writer.report(self) -> Text {
  Names { old, new, converter, misfit, .. } = @names
  """
    // Lists the illegal records, in order.
    pub fn {converter}.report(every{new}: [{old}]) -> List<{misfit}> \{
      var misfits{new} = List<{misfit}>()
      for index{new}, old{new} in every{new} \{
        broken{new} = {converter}.broken_rules(old{new})
        if not broken{new}.is_empty() \{
          misfits{new}.push({misfit} \{ index: index{new}, broken_rules: broken{new} })
        }
      }

      misfits{new}
    }

    """
}

fn Writer.broken_rules(self, all_rules: [Rule]) -> Text {
  Names { old, new, converter, .. } = @names
  var parts = Map<Text, Text>(), tests = List<Text>()
  for rule in all_rules {
    // This takes out the required fields, which are always on.
    breach = rules.combined([rule], @kinds).negated()
    if breach is :constant(false) { continue }
    tests.push("if {@operand(breach, edit parts)} \{ broken{new}.push({quoted(rule.text)}) }")
  }

  body = parts.map((expression, name) => "{name} = {expression}")
    + ["var broken{new} = List<Text>()"]
    + tests
    + ["broken{new}"]
  parameter = if tests.is_empty() { "_" } else { "old{new}" }  // An unused name gets a warning.
  lines_of(block("fn {converter}.broken_rules({parameter}: {old}) -> List<Text>", body))
}

// Returns a simple expression for a condition. Each compound one becomes a local in `parts`, since
// rules can nest deeper than Stet's expressions, and each "exactly" has its parts twice.
fn Writer.operand(self, condition: Condition, edit parts: Map<Text, Text>) -> Text {
  match condition {
    :constant(value) => "{value}"
    :field(name, is_on) => field_test("old{@names.new}.{name}", @kinds[name] is :flag, is_on)
    :at_least(needed, inner) => {
      expression = @at_least(needed, inner.map(part => @operand(part, edit parts)))
      parts.get_or_insert(expression, "part{@names.new}_{parts.size + 1}")
    }
  }
}

table field_test(place: Str, is_flag: Bool, is_on: Bool) -> Text {
  _ | true  | true  => place
  _ | true  | false => "not {place}"
  _ | false | true  => "{place} is not none"
  _ | false | false => "{place} is none"
}

// Stet refuses a chain of about 4,000 operators, but an array can be of any length.
const longest_chain = 1000

fn Writer.at_least(self, needed: Int, operands: [Text]) -> Text {
  if operands.size <= longest_chain {
    if needed == 1 { return operands.join(" or ") }
    if needed == operands.size { return operands.join(" and ") }
  }

  "[{operands.join(", ")}].count(is{@names.new} => is{@names.new}) >= {needed}"
}

// Writes a string literal. Stet refuses some characters in a source file, and a long run of spaces
// in a package's.
fn quoted(text: Str) -> Text {
  inside = text.char_list().map(c => escaped(c)).join("").replace("  ", ` \x20`)
  "\"{inside}\""
}

fn escaped(c: Char) -> Text {
  match c {
    '"' | '\\' | '{' => "\\{c}"
    '\n' => "\\n"
    ' '..='~' => "{c}"
    else => "\\u\{{Int(c).hex(1)}}"
  }
}

fn block(head: Str, body: [Text], tail: Str = "") -> List<Text> {
  if body.is_empty() { return ["{head} \{}{tail}"] }
  ["{head} \{"] + body.map(line => if line.is_empty() { "" } else { "  {line}" }) + ["}{tail}"]
}

fn lines_of(lines: [Text]) -> Text { lines.join("\n") + "\n" }
