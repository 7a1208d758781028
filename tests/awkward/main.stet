// Prints a program for test/awkward.sh. It has the written text of designs whose names, types or
// rules could trip it, and takes a legal record of each through its converters.
import variants { Design, Field, flag, optional, required }
import ../declarations/main as declarations { keywords }

// These hide names of the prelude's, and take those that the text would be likely to use.
const surroundings = `
  import ./record

  pub type Size = small | large
  pub type Shown = old | value | index | broken
  pub data Session { user: Text, key: secret [u8; 2] }
  pub shared type Counter { counts: List<Int> }
  pub type Digit = Int where 0 <= it <= 9
  pub data JobConverter {}
  pub data JobMisfit {}
  pub data JobMisfit_2 {}
  pub const old = 0
  pub const value = record.value
  pub const index = 0
  pub const broken = 0
  pub const rule = 0
  pub const records = 0

  fn twice(n: Int) -> Int { n *% 2 }
  `

// A design, and a legal record for it. The fields that aren't `off` are true, or hold `value`.
data Trial {
  name: Text,
  fields: List<Field>,
  rules: List<Text>,
  split_on: List<Text> = [],
  off: List<Text> = [],
  value: Text = "7",
  can_compare: Bool = true,
  old_type: Text? = none,
  converter: Text? = none,
  old_where: Text = "",
}

// The word is a flag and a value that's shared, fixed for all, fixed by a case, and left free,
// and that has a variant to itself.
fn named_by(word: Str, number: Int) -> List<Trial> {
  rules: List<Text> = [
    "b",
    "'{word}'",
    "not '{word}'",
    "'{word}' exactly when b",
    "'{word}' only when b",
    "'{word}' or not '{word}'",
  ]
  var trials = List<Trial>()
  for kind, field in [flag(word), optional(word, "Int")] {
    for at, rule in rules {
      // The declarations don't compile if a case holds a field that has a sized type's name.
      if word == "u8" and at >= 3 { continue }
      off: List<Text> = if at == 2 { [word] } else { [] }
      trials.push(Trial {
        name: "N{number}_{kind}_{at}",
        fields: [field, flag("b")],
        rules: [rule],
        split_on: if at == 5 { [word] } else { [] },
        off,
      })
    }
  }

  trials
}

// Each has a type, a value of it, and whether two can be compared.
const value_types: [(Str, Str, Bool)] = [
  ("Int", "7", true),
  ("Bool", "false", true),
  ("Digit", "7", true),
  ("Size", ":small", true),
  ("Shown", ":value", true),
  ("()", "()", true),
  ("(Int, Text)", `(1, "a")`, true),
  ("Text?", "none", true),
  ("Int??", "some(none)", true),
  ("Box<Int?>", "Box<Int?>.of(none)", true),
  ("Frozen<Text>", `Frozen<Text>.of("a")`, true),
  ("Str", `"a"`, true),
  ("Str?", `some("a")`, true),
  ("[u8]", `"a"`, true),
  ("List<Text>", `["a"]`, true),
  ("fn(Int) -> Int", "twice", true),
  ("Path", `"notes.txt"`, false),
  ("secret List<u8>", "[1, 2]", false),
  ("Session", `Session { user: "a", key: [1, 2] }`, false),
  ("Counter", `Counter { counts: [] }`, false),
]

// The type is that of a field in each place where the new type can have one.
fn holding(type_name: Str, value: Str, can_compare: Bool, number: Int) -> Trial {
  fields = [required("always", type_name), flag("f")]
    + "free kept gone held loose alone".words().map(name => optional(name, type_name))
  rules: List<Text> = [
    "kept and not gone",
    "held exactly when f",
    "loose only when f",
    "alone or always",
  ]
  Trial { name: "V{number}", fields, rules, split_on: ["alone"], off: ["gone"], value, can_compare }
}

fn nested(depth: Int, wrap: fn(Text, Int) -> Text) -> Text {
  var rule = "a"
  for level in 0..depth { rule = wrap(rule, level) }
  rule
}

const spaces = "a\t\r\n\u{c}{" ".repeat(501)}or b\n"

// This has the same rule.
const spaces_check = `
  spaced = SpacedConverter.report([OldSpaced { a: false, b: false, c: false }])[0].broken_rules
  if spaced != ["a\t\r\n\u{c}{" ".repeat(501)}or b\n"] { panic("a rule's spaces changed") }
  `

fn other_trials() -> List<Trial> {
  flags = [flag("a"), flag("b"), flag("c")]
  job = [required("now", "Int"), optional("x", "JobConverter"), optional("y", "Map<Int,JobMisfit>")]
  deep = nested(400, (rule, level) => "{if level % 2 == 0 { "b or" } else { "c and" }} ({rule})")
  doubling = nested(10, (rule, _) => "exactly one of (b, c, {rule})")
  [
    Trial { name: "Empty", fields: [], rules: [] },
    Trial { name: "Unstored", fields: flags, rules: ["a and b and c"] },
    Trial { name: "Needless", fields: [required("a", "Int")], rules: ["a", "a or not a"] },
    Trial { name: "Spaced", fields: flags, rules: [spaces] },
    Trial { name: "Deep", fields: flags, rules: [deep] },
    Trial {
      name: "Long",
      fields: flags,
      rules: ["a or ".repeat(5000) + "b", "c and ".repeat(5000) + "c"],
    },
    Trial { name: "Doubling", fields: flags, rules: [doubling], off: ["b", "c"] },
    Trial {
      name: "Node",
      fields: [flag("f"), optional("next", "OldNode")],
      rules: ["next only when f"],
      off: ["next"],
    },

    // Half of a record would break the old type's own rule.
    Trial {
      name: "Strict",
      fields: flags,
      rules: ["a exactly when b"],
      old_where: " where a == b",
    },

    // The names are taken by the old type, and by fields that the new type doesn't store.
    Trial {
      name: "Job",
      fields: job + [optional("z", "JobMisfit_2")],
      rules: ["not (x or y or z)"],
      off: ["x", "y", "z"],
      old_type: "JobIllegalRecord",
      converter: "JobConverter_2",
    },

    // These would be the same in lower case.
    Trial { name: "HTTPJob", fields: flags, rules: ["a or b"] },
    Trial { name: "HttpJob", fields: flags, rules: ["a or b"] },
  ]
}

fn trials() -> List<Trial> {
  var all = other_trials()
  more_words =
    "u8 _ _b new of to_new to_old report broken_rules listed size text panic prelude oldN0"
  for number, word in "{keywords} {more_words}".words().list() { all += named_by(word, number) }
  for number, (type_name, value, can_compare) in value_types {
    all.push(holding(type_name, value, can_compare, number))
  }

  all
}

fn old_member(field: Field) -> Text {
  if field.kind is not :optional { return "{field.name}: {field.type_name}" }
  "{field.name}: {if field.type_name.starts_with("fn") { "({field.type_name})" } else { field.type_name }}?"
}

fn Trial.old_value(self, field: Field) -> Text {
  is_on = not @off.has(field.name)
  match field.kind {
    :flag => "{is_on}"
    :optional => if is_on { "some({@value})" } else { "none" }
    :required => @value
  }
}

fn Trial.print(self) {
  old_type = @old_type else "Old{@name}"
  converter = @converter else "{@name}Converter"
  design = Design.new(@name, @fields, @rules, split_on: @split_on)
  values = @fields.map(field => "{field.name}: {@old_value(field)}")
  Console.print("""
    data {old_type} \{ {@fields.map(old_member).join(", ")} }{@old_where}
    {design.description.declarations()}
    {design.converters(old_type)}
    fn comes_back_{@name}() -> Bool \{
      before = {old_type} \{ {values.join(", ")} }
      after = {converter}.to_old({converter}.to_new(before) catch _ \{ return false })
      {if @can_compare { "after == before and " } else { "" }}{converter}.report([after]).is_empty()
    }
    """)
}

fn main() {
  all = trials()
  Console.print(surroundings)
  for trial in all { trial.print() }

  Console.print("fn main() \{")
  for line in spaces_check.lines() { Console.print("  {line}") }
  for trial in all {
    Console.print("  if not comes_back_{trial.name}() \{ panic(\"{trial.name} changed\") }")
  }

  Console.print("}")
}
