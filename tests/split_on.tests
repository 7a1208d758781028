// Designs that are given fields to split on.
import variants { Design, Field, Problem, Value, flag, optional, required }
import ./helpers { cases_in, cases_of, numbered }
import ./orders { flags_for, order, values_for }

fn order_split_on(split_on: List<Text>, max_cases: Int? = none) -> Design {
  fields = [
    required("id", "Text"),
    flag("paid"),
    flag("shipped"),
    flag("refunded"),
    optional("receipt", "Text"),
  ]

  rules: List<Text> = [
    "receipt exactly when paid",
    "shipped only when paid",
    "refunded only when paid",
  ]
  Design.new("Order", fields, rules, max_cases, split_on)
}

const receipt = required("receipt", "Text")

test "a listed flag gets a case, and the other fields stay as they are" {
  design = order_split_on(["shipped"])
  held: List<Field> = [flag("refunded"), receipt]
  expect cases_of(design) == [("plain", []), ("paid", held), ("shipped", held)]

  var record = order("paid shipped refunded", "")
  record.values = Map.of_pairs([("id", "A-1"), ("receipt", "R-7")])
  value = design.to_new(record)
  expect value == Value { cases: ["shipped"], flags: flags_for("refunded"), values: record.values }
  expect design.to_old(value) == record
  expect design.problems(order("shipped", "id")) == [Problem.broken_rule("shipped only when paid")]
}

test "a value can't have a listed flag" {
  value = Value { cases: ["paid"], flags: flags_for("shipped"), values: values_for("id receipt") }
  expect order_split_on(["shipped"]).to_old(value) fails :wrong_fields([
    :unexpected_flag("shipped"),
  ])
}

test "two listed flags get a case for each combination, whatever the list's order" {
  split_on: List<Text> = each(["shipped", "refunded"], ["refunded", "shipped", "refunded"])
  expect order_split_on(split_on).description.declarations() == """
    pub data Order \{
      id: Text,
      state: OrderState,
    }

    pub type OrderState =
      | plain
      | paid(receipt: Text)
      | shipped(receipt: Text)
      | refunded(receipt: Text)
      | shipped_refunded(receipt: Text)

    """

  expect cases_of(order_split_on(split_on, max_cases: 5)).size == 5
  expect order_split_on(split_on, max_cases: 4) fails :too_many_cases(4)
}

test "a listed optional field is required where it's on" {
  fields = [optional("email", "Text"), optional("phone", "Text")]
  (email, phone) = (required("email", "Text"), required("phone", "Text"))
  expect cases_of(Design.new("Contact", fields, ["email or phone"], split_on: ["phone"]))
    == [("email", [email]), ("phone", [phone]), ("email_phone", [email, phone])]
}

test "only the listed field's variant changes" {
  fields = [flag("gift"), flag("wrapped"), optional("card", "Text"), optional("iban", "Text")]
  rules: List<Text> = ["exactly one of (card, iban)", "wrapped only when gift"]
  design = Design.new("Sale", fields, rules, split_on: ["wrapped"])
  expect design.description.variants.map(variant => variant.name) == ["gift_state", "card_state"]
  expect cases_in(design.description.variants[0]) == [("plain", []), ("gift", []), ("wrapped", [])]
  expect design.description.variants[1] == Design.new("Sale", fields, rules).description.variants[1]
}

test "a field that's required, or already decided, changes nothing" {
  expect order_split_on(each(["paid", "receipt"], ["id"])).description
    == order_split_on([]).description

  fields = [flag("active"), flag("archived"), optional("owner", "Text")]
  rules: List<Text> = ["active and owner", "not archived"]
  expect Design.new("Account", fields, rules, split_on: ["archived", "owner"]).description
    == Design.new("Account", fields, rules).description
}

const parcel: List<Field> = [required("id", "Text"), flag("gift"), flag("sent"), flag("lost")]

test "a listed field that the rules mention, but don't restrict, gets a variant of its own" {
  rule = each("gift or not gift", "if gift then id", "at most one of (gift)")
  design = Design.new("Parcel", parcel, ["lost only when sent", rule], split_on: ["gift"])
  expect design.description.shared == [required("id", "Text")]
  expect design.description.variants.map(variant => variant.name) == ["gift_state", "sent_state"]
  expect cases_in(design.description.variants[0]) == [("plain", []), ("gift", [])]
  expect cases_in(design.description.variants[1]) == [("plain", []), ("sent", [flag("lost")])]
  expect Design.new("Parcel", parcel, [rule], 1, ["gift"]) fails :too_many_cases(1)
}

test "a misspelled field is refused" {
  expect order_split_on(["shipped", "refnded"]) fails :unknown_split("refnded")
}

fn refusal(rule: Text, split_on: List<Text>) -> Text {
  _ = Design.new("Parcel", parcel, [rule], 2, split_on) catch e { return "{e}" }
  "accepted"
}

test refusal {
  "lost only when sent", ["lost", "snet"] => "can't split on snet, since there is no field named snet"
  "lost only when sent", ["gift"]         => "can't split on gift, since no rule mentions it"
  "lost only when sent", ["snet", "gift"] => "can't split on gift, since no rule mentions it"
  "lost only when sent", ["lost"]         => "a variant needs more cases than max_cases, which is 2"
  "lost only when sent", ["id", "sent"]   => "accepted"
  "not id", ["snet"]                      => "no record can satisfy these rules: not id"
}

fn options_split_on(count: Size, listed: Size, max_cases: Int? = none) -> Design {
  names = numbered("f", count)
  fields = [flag("active")] + names.map(name => flag(name))
  rules = names.map(name => "{name} only when active")
  Design.new("Profile", fields, rules, max_cases, copy names[..listed])
}

test "each listed option doubles the cases that left it free" {
  expect cases_of(options_split_on(40, 0)).size == 2
  expect cases_of(options_split_on(40, 3)).size == 9
}

// Making the cases up to the larger limits would take far more time than a test has.
test "a list that goes far over the limit is refused before any case is made" {
  (count, limit) = each((40, 100), (40, 1 << 40), (63, Int.max_value()), (70, Int.max_value()))
  expect options_split_on(count, count, limit) fails :too_many_cases(_)
}

test "README.md's example has the cases that it shows" {
  fields = [flag("paid"), flag("shipped"), flag("refunded")]
  rules: List<Text> = ["shipped only when paid", "refunded only when paid"]
  design = Design.new("Order", fields, rules, split_on: ["shipped"])
  expect design.description.declarations()
    .ends_with("=\n  | plain\n  | paid(refunded: Bool)\n  | shipped(refunded: Bool)\n")
  expect cases_of(Design.new("Order", fields, rules))
    == [("plain", []), ("paid", [flag("shipped"), flag("refunded")])]
}
