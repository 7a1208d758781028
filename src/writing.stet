// Writes the source of converters between the user's own record type and the declared one.
//
// The text goes in a module of the user's, where a local can't have a constant's name. So each of
// its locals is in camel case, with the new type's name in it, as in `oldOrder`.
import ./conditions { Condition }
import ./descriptions { Description, Field, Kind }
import ./naming
import ./rules { Rule }

// The types that the text declares or converts between.
type Names { old: Text, new: Text, converter: Text, misfit: Text }

type Writer { names: Names, fields: [Field], kinds: read Map<Text, Kind> }

// `fields` has all of the old record's, even those that the description no longer stores.
pub fn converters(
  old_type: Str,
  description: Description,
  fields: [Field],
  kinds: Map<Text, Kind>,
  rules: [Rule],
) -> Text {
  writer = Writer { names: choose_names(old_type, description.name, fields), fields, kinds }
  [writer.types(), writer.report(), writer.broken_rules(rules)].join("\n")
}

// No ending is the end of another, or of a variant's type's name. So these can't clash with the
// names in any other design's text, or with a variant's type.
fn choose_names(old_type: Str, new_type: Str, fields: [Field]) -> Names {
  taken = naming.type_words(old_type) + fields.flat_map(field => naming.type_words(field.type_name))
  Names {
    old: old_type,
    new: new_type,
    converter: naming.unused("{new_type}Converter", taken),
    misfit: naming.unused("{new_type}Misfit", taken),
  }
}

// The user's module may have a Shown or a Size of its own, but not an Int, a Text or a List.
fn Writer.types(self) -> Text {
  Names { new, converter, misfit, .. } = @names
  """
    // Written by the package variants. To change it, change the design and write it again.
    pub type {converter} \{}

    // A record that breaks rules. Its index is its position in the list that was checked, from 0.
    pub data {misfit} \{ index: Int, broken_rules: List<Text> }

    {misfit} is prelude.Shown \{
      fn text(self) -> Text \{ "record \{@index} \{{converter}.listed(@broken_rules)}" }
    }

    fn {converter}.listed(broken{new}: [Text]) -> Text \{
      broken{new}.map(rule{new} => "breaks \\"\{rule{new}}\\"").join(", and ")
    }

    """
}

fn Writer.report(self) -> Text {
  Names { old, new, converter, misfit } = @names
  """
    // Lists the illegal records, in order.
    pub fn {converter}.report(every{new}: [{old}]) -> List<{misfit}> \{
      var misfits{new} = List<{misfit}>()
      for index{new}, old{new} in every{new} \{
        broken{new} = {converter}.broken_rules(old{new})
        if not broken{new}.is_empty() \{
          misfits{new}.push({misfit} \{ index: index{new}, broken_rules: broken{new} })
        }
      }

      misfits{new}
    }

    """
}

fn Writer.broken_rules(self, all_rules: [Rule]) -> Text {
  Names { old, new, converter, .. } = @names
  var parts = Map<Text, Text>(), tests = List<Text>()
  for rule in all_rules {
    // This takes out the required fields, which are always on.
    breach = rules.combined([rule], @kinds).negated()
    if breach is :constant(false) { continue }
    tests.push("if {@operand(breach, edit parts)} \{ broken{new}.push({quoted(rule.text)}) }")
  }

  body = parts.map((expression, name) => "{name} = {expression}")
    + ["var broken{new} = List<Text>()"]
    + tests
    + ["broken{new}"]
  lines_of(block("fn {converter}.broken_rules(old{new}: {old}) -> List<Text>", body))
}

// Returns a simple expression for a condition. Each compound one becomes a local in `parts`, since
// rules can nest deeper than Stet's expressions, and each "exactly" has its parts twice.
fn Writer.operand(self, condition: Condition, edit parts: Map<Text, Text>) -> Text {
  match condition {
    :constant(value) => "{value}"
    :field(name, is_on) => field_test("old{@names.new}.{name}", @kinds[name] is :flag, is_on)
    :at_least(needed, inner) => {
      expression = @at_least(needed, inner.map(part => @operand(part, edit parts)))
      parts.get_or_insert(expression, "part{@names.new}_{parts.size + 1}")
    }
  }
}

table field_test(place: Str, is_flag: Bool, is_on: Bool) -> Text {
  _ | true  | true  => place
  _ | true  | false => "not {place}"
  _ | false | true  => "{place} is not none"
  _ | false | false => "{place} is none"
}

// Stet refuses a chain of about 4,000 operators, but an array can be of any length.
const longest_chain = 1000

fn Writer.at_least(self, needed: Int, operands: [Text]) -> Text {
  if operands.size <= longest_chain {
    if needed == 1 { return operands.join(" or ") }
    if needed == operands.size { return operands.join(" and ") }
  }

  "[{operands.join(", ")}].count(is{@names.new} => is{@names.new}) >= {needed}"
}

// Writes a string literal. Stet refuses some characters in a source file, so it's all plain ASCII.
fn quoted(text: Str) -> Text { "\"{text.char_list().map(c => escaped(c)).join("")}\"" }

fn escaped(c: Char) -> Text {
  match c {
    '"' | '\\' | '{' => "\\{c}"
    '\n' => "\\n"
    ' '..='~' => "{c}"
    else => "\\u\{{Int(c).hex(1)}}"
  }
}

fn block(head: Str, body: [Text]) -> List<Text> {
  if body.is_empty() { return ["{head} \{}"] }
  ["{head} \{"] + body.map(line => "  {line}") + ["}"]
}

fn lines_of(lines: [Text]) -> Text { lines.join("\n") + "\n" }
