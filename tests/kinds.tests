// Designs whose records are each of one kind, out of several that a rule lists.
import variants { Design, Field, flag, optional }

fn cases_of(design: Design) -> List<(Text, List<Field>)> {
  [state] = design.description.variants else panic("expected one variant")
  state.cases.map(case => (case.name, case.fields))
}

fn delivery(options: Str, max_cases: Int? = none, split_on: List<Text> = []) -> Design {
  fields = "courier pickup sms walk_in".words().map(name => flag(name))
    + options.words().map(name => optional(name, "Text"))
  rules: List<Text> = [
    "exactly one of (courier, pickup, sms, walk_in)",
    "if courier then address and email and not phone",
    "if pickup then phone or email",
    "if sms then phone and not address",
    "if walk_in then not email",
  ]
  Design.new("Delivery", fields, rules, max_cases, split_on)
}

test "a pickup isn't split on its address, whatever the fields' order" {
  options = each(
    "address phone email",
    "address email phone",
    "phone address email",
    "phone email address",
    "email address phone",
    "email phone address",
  )

  cases = cases_of(delivery(options))
  expect cases.map(((name, _)) => name.cut('_').0).sorted()
    == ["courier", "pickup", "pickup", "sms", "walk"]
  for (name, fields) in cases {
    if name.starts_with("pickup") { expect fields.has(optional("address", "Text")) }
  }

  expect cases_of(delivery(options, max_cases: 5)) == cases
  expect delivery(options, max_cases: 4) fails :too_many_cases(4)
  expect cases_of(delivery(options, split_on: ["address"])).size == 8
}
