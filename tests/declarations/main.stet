// Prints a module for test/declarations.sh to compile. It has the declarations of the spec's order
// and of some awkward designs, and code that builds each record and case from the fields that its
// description lists.
import variants { Description, Design, Field, flag, optional, required }
import ../orders { order_design }

// Stet's reserved words, then some that are keywords in places, and the members of every variant.
pub const keywords = """
  and or not is in if else match while loop for var fn try catch return fail break continue true
  false none some edit take copy reveal with never atomic require invariant decreases expect fails
  self type data pub readonly public key read where claim must cleanup distinct index secret
  name all from_name plain state
  """

fn several_variants() -> Design {
  fields = [
    required("id", "Int"),
    flag("gift"),
    flag("wrapped"),
    optional("card", "List<u8>"),
    optional("iban", "Text?"),
    flag("archived"),
    optional("owner", "(Int, Text)"),
    optional("refund_of", "Sale"),
    flag("refund"),
    optional("discount", "fn(Int) -> Int"),
  ]

  Design.new("Sale", fields, [
    "exactly one of (card, iban)",
    "wrapped only when gift",
    "owner and not archived",
    "refund_of exactly when refund",
  ])
}

// Two variants want the same type's name, one wants a field's name, and two cases want one name.
fn clashing_names() -> Design {
  fields = "is_paid isPaid is_paid_state x y a b c a_b".words().map(name => flag(name))
  Design.new("Clash", fields, [
    "x only when is_paid",
    "y only when isPaid",
    "a_b or exactly 2 of (a, b, c)",
    "if a_b then not (a or b or c)",
  ])
}

// The old record's fields already use the names that the variants' types would get.
const own_types = """
  pub type JobState = queued | running
  pub type JobState_2 = early | late
  pub type TripGiftState = wrapped | loose
  """

fn clashing_types() -> List<Design> {
  job = [required("now", "JobState"), optional("past", "Map<Int,JobState_2>"), flag("done")]
  trip = [flag("gift"), optional("wrapping", "TripGiftState"), flag("a"), flag("b")]
  [
    Design.new("Job", job, ["past only when done"]),
    Design.new("Trip", trip, ["wrapping exactly when gift", "a or b"]),
  ]
}

// The word names a case that holds nothing, a case with values, a case's value and a shared field.
fn named_by(word: Str, number: Int) -> List<Design> {
  with_value = [optional(word, "Int"), flag("b")]
  [
    Design.new("Bare{number}", [flag(word), flag("b")], ["exactly one of ('{word}', b)"]),
    Design.new("Held{number}", with_value, ["exactly one of ('{word}', b)"]),
    Design.new("Free{number}", with_value, ["'{word}' only when b"]),
    Design.new("Shared{number}", [flag(word), flag("a"), flag("b")], ["a or b"]),
  ]
}

fn designs() -> List<Design> {
  var all: List<Design> = [
    order_design(),
    several_variants(),
    clashing_names(),
    Design.new("Empty", [], []),
  ]
  all += clashing_types()
  for number, word in keywords.words().list() { all += named_by(word, number) }
  all
}

fn parameters(fields: [Field]) -> Text {
  List
    .filled_by(fields.size, at => {
      type_name = fields[at].type_name
      "take p{at}: {if fields[at].kind is :optional { "({type_name})?" } else { type_name }}"
    })
    .join(", ")
}

fn arguments(fields: [Field]) -> Text {
  List.filled_by(fields.size, at => "{fields[at].name}: p{at}").join(", ")
}

fn builders(description: Description) -> List<Text> {
  name = description.name
  members = description.shared
    + description.variants.map(variant => required(variant.name, variant.type_name))

  var lines: List<Text> = [
    "pub fn new_{name}({parameters(members)}) -> {name} \{ {name} \{ {arguments(members)} } }",
  ]

  for variant in description.variants {
    for at, case in variant.cases {
      values = if case.fields.is_empty() { "" } else { "({arguments(case.fields)})" }
      signature = "new_{variant.type_name}_{at}({parameters(case.fields)}) -> {variant.type_name}"
      lines.push("pub fn {signature} \{ :{case.name}{values} }")
    }
  }

  lines
}

fn main() {
  Console.print(own_types)
  for design in designs() {
    Console.print(design.description.declarations())
    for line in builders(design.description) { Console.print(line) }
  }
}
