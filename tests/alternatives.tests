// Designs whose records each have one alternative, out of several that a rule lists.
import random
import variants { Design, flag, optional, required }
import ./helpers { cases_of, flags, numbered, optionals }

fn delivery(options: Str, max_cases: Int? = none, split_on: List<Text> = []) -> Design {
  fields = flags("courier pickup sms walk_in") + optionals(options)
  rules: List<Text> = [
    "exactly one of (courier, pickup, sms, walk_in)",
    "if courier then address and email and not phone",
    "if pickup then phone or email",
    "if sms then phone and not address",
    "if walk_in then not email",
  ]
  Design.new("Delivery", fields, rules, max_cases, split_on)
}

test "a pickup isn't split on its address, whatever the fields' order" {
  options = each(
    "address phone email",
    "address email phone",
    "phone address email",
    "phone email address",
    "email address phone",
    "email phone address",
  )

  cases = cases_of(delivery(options))
  expect cases.map(((name, _)) => name.cut('_').0).sorted()
    == ["courier", "pickup", "pickup", "sms", "walk"]
  for (name, fields) in cases {
    if name.starts_with("pickup") { expect fields.has(optional("address", "Text")) }
  }

  expect cases_of(delivery(options, max_cases: 5)) == cases
  expect delivery(options, max_cases: 4) fails :too_many_cases(4)
  expect cases_of(delivery(options, split_on: ["address"])).size == 8
}

const wordings: List<Text> = ["exactly one", "at most one"]

// Each option is needed by one alternative, and forbidden by the next.
fn paired(wording: Str, count: Size, max_cases: Int) -> Design {
  alternatives = numbered("k", count)
  fields = alternatives.map(name => flag(name))
    + numbered("x", count / 2).map(name => optional(name, "Text"))
  rules = List.filled_by(count, i => "if k{i} then {["", "not "][i % 2]}x{i / 2}")
  Design.new("Event", fields, ["{wording} of ({alternatives.join(", ")})"] + rules, max_cases)
}

// Splitting on the options first would double the time with each, and run out of it.
test "alternatives that each need or forbid one field get a case each" {
  count = each(34, 100)
  cases = cases_of(paired("exactly one", count, 100))
  expect cases.map(((name, _)) => name).sorted() == numbered("k", count).sorted()

  for i in 0..count {
    held = numbered("x", count / 2).filter_map(name => {
      if name != "x{i / 2}" { return optional(name, "Text") }
      if i % 2 == 0 { required(name, "Text") } else { none }
    })

    expect cases.has(("k{i}", held))
  }
}

test "34 such alternatives are promptly refused by a limit of 33" {
  expect paired(wordings[each(0..2)], 34, 33) fails :too_many_cases(33)
}

test "there's at most one more case if a record can have no alternative" {
  expect cases_of(paired("at most one", 34, 100)).size <= 35
}

// Each alternative needs or forbids some of the options, in one rule or in several.
fn check_random_alternatives(
  edit rng: random.Rng,
  wording: Str,
  count: Size,
  options: Size,
  each_has: Size,
) {
  alternatives = numbered("k", count)
  var names = numbered("x", options), demands = Map<Text, Map<Text, Bool>>()
  var fields = (alternatives + names).map(name => {
    if rng.below(2) == 0 { flag(name) } else { optional(name, "Text") }
  })

  var rules: List<Text> = ["{wording} of ({alternatives.join(", ")})"]
  for alternative in alternatives {
    rng.shuffle(edit names)
    demands[alternative] = Map.of(names[..each_has], name => (name, rng.below(2) == 0))
    parts = demands[alternative].map((name, is_on) => if is_on { name } else { "not {name}" })
    for some_parts in parts.chunks(1 + rng.below(each_has)) {
      rules.push("if {alternative} then {some_parts.join(" and ")}")
    }
  }

  rng.shuffle(edit fields)
  rng.shuffle(edit rules)
  max_cases = count + Int(wording == "at most one")
  description = Design.new("Event", fields, rules, max_cases).description

  // An alternative has one case, and has no option fixed but those that it asks about.
  for alternative in alternatives {
    [case] = description.variants[0].cases.filter(each => each.fixed.get(alternative) != false)
      else panic("{alternative} is split")
    if wording == "exactly one" {
      for name in names {
        expect (case.fixed.get(name) else description.fixed.get(name))
          == demands[alternative].get(name)
      }
    }
  }
}

test "any alternatives that only need or forbid fields get a case each" (seed: u64) {
  var rng = random.new(seed)
  options = 1 + rng.below(12)
  check_random_alternatives(
    edit rng,
    wordings[rng.below(2)],
    2 + rng.below(15),
    options,
    1 + rng.below(options),
  )
}

test "so do dozens of them, promptly" {
  var rng = random.new(1)
  (count, options, each_has) = each((80, 30, 5), (40, 60, 8))
  check_random_alternatives(edit rng, wordings[each(0..2)], count, options, each_has)
}

test "the most informative field still comes first if it matters to every alternative" {
  fields = flags("morning early1 early2 late1 late2")
  rules: List<Text> = [
    "at most one of (early1, late1)",
    "at most one of (early2, late2)",
    "if morning then not (late1 or late2)",
    "if not morning then not (early1 or early2)",
  ]
  expect cases_of(Design.new("Shifts", fields, rules))
    == [("plain", [flag("late1"), flag("late2")]), ("morning", [flag("early1"), flag("early2")])]
}

fn payment(first_rule: Text) -> Design {
  fields = optionals("card iban") + flags("cash") + optionals("note")
  Design.new("Payment", fields, [first_rule, "if cash then not note"])
}

test "quotes, parentheses and a count in digits don't change the cases" {
  design = payment("exactly one of (card, iban, cash)")
  note = optional("note", "Text")
  expect cases_of(design) == [
    ("cash", []),
    ("card", [required("card", "Text"), note]),
    ("iban", [required("iban", "Text"), note]),
  ]

  expect payment("((exactly 1 of (card, 'iban', (cash))))").description.declarations()
    == design.description.declarations()
}
