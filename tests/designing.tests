import variants { Design, Field, flag, optional, required }
import ./helpers { cases_in, flags }
import ./orders { order_design }

test "an order has five cases, and shares the fields that no rule mentions" {
  description = order_design().description
  expect description.shared == [required("id", "Int"), optional("gift_note", "Text")]

  [state] = description.variants else panic("expected one variant")
  expect state.name == "state" and state.type_name == "OrderState"
  expect cases_in(state) == [
    ("plain", []),
    ("cancelled", [optional("reason", "Text")]),
    ("paid", [required("receipt", "Text")]),
    ("paid_cancelled", [required("receipt", "Text"), optional("reason", "Text")]),
    (
      "shipped",
      [
        required("receipt", "Text"),
        required("tracking", "Text"),
        optional("delivered_at", "Moment"),
      ],
    ),
  ]
}

const fields: List<Field> = [
  required("id", "Int"),
  optional("x", "Text"),
  optional("y", "Text"),
  flag("a"),
  flag("b"),
]

test "with no rules, or none that rule anything out, the fields stay as they are" {
  rules: List<Text> = each([], ["a or not a"], ["if x then id"], ["at most 2 of (x, y)"])
  description = Design.new("T", fields, rules).description
  expect description.shared == fields and description.variants.is_empty()
}

test "a field that's the same in every record is factored out" {
  description = Design.new("T", fields, ["x or a", "x or not a", "b and not y"]).description
  expect description.shared == [required("id", "Int"), required("x", "Text"), flag("a")]
  expect description.fixed == Map.of_pairs([("x", true), ("y", false), ("b", true)])
  expect description.variants.is_empty()
}

test "rules that have nothing to do with each other get a variant each" {
  design = Design.new("T", fields, ["y exactly when b and id", "x only when a and id"])
  found = design.description.variants
  expect found.map(variant => (variant.name, variant.type_name))
    == [("a_state", "TAState"), ("b_state", "TBState")]
  expect found[0].cases.map(case => case.fields) == [[], [optional("x", "Text")]]
  expect found[1].cases.map(case => case.fields) == [[], [required("y", "Text")]]
}

test "so do rules that only share a field that makes no difference" {
  description = Design.new("T", fields + [flag("paid")], [
    "if paid then (x exactly when a)",
    "if not paid then (x exactly when a)",
    "y exactly when (b or b and paid)",
  ]).description
  expect description.shared.has(flag("paid"))
  expect description.variants.map(variant => variant.cases.size) == [2, 2]
}

test "a variant doesn't take a field's name" {
  design = Design.new("T", fields + [required("state", "Text")], ["a or b"])
  expect design.description.variants[0].name == "state_2"
}

fn state_type_beside(type_name: Str) -> Text {
  design = Design.new("T", fields + [required("status", type_name)], ["a or b"])
  design.description.variants[0].type_name
}

// A variant's type doesn't take the name of a type that a field has.
test state_type_beside {
  "TState"                  => "TState_2"
  "Map<Text, [TState?; 2]>" => "TState_2"
  "(TState_2,TState)"       => "TState_3"
  "OldTState"               => "TState"
  "TStates"                 => "TState"
  "legacy.TState"           => "TState"
}

fn refusal(rules: List<Text>, max_cases: Int? = none) -> Text {
  _ = Design.new("T", fields, rules, max_cases) catch e { return "{e}" }
  "accepted"
}

test refusal {
  ["a", "b or z"]                                   => "there is no field named z, at 1:6 of the rule: b or z"
  ["not id"]                                        => "no record can satisfy these rules: not id"
  ["a", "x or y", "if a then b", "a or b", "not b"] => "no record can satisfy these rules: a; if a then b; not b"
  ["exactly one of (a, b, x)"], 2                   => "a variant needs more cases than max_cases, which is 2"
  ["exactly one of (a, b, x)"], 3                   => "accepted"
}

expect Design.new("T", [flag("a"), optional("a", "Text")], []) fails :repeated_field("a")

test "a rule that's nested as deeply as it may be is designed" {
  rule = "a and (b or (".repeat(249) + "(x)" + "))".repeat(249)
  expect Design.new("T", fields, [rule]).description
    == Design.new("T", fields, ["a and (b or x)"]).description
  expect refusal(["({rule})"]).starts_with("the rule is nested too deeply")
}

test "a flag that makes no difference doesn't move a variant forward" {
  rules: List<Text> = ["(x or y) or (x and a)", "b exactly when z"]
  found = Design.new("T", fields + [optional("z", "Text")], rules).description.variants
  expect found.map(variant => variant.name) == ["b_state", "x_state"]
}

test "a needless rule joins two variants" {
  order = flags("paid shipped gift wrapped")
  rules: List<Text> = ["if shipped then paid", "if wrapped then gift"]
  expect Design.new("Order", order, rules).description.declarations() == """
    pub data Order \{
      paid_state: OrderPaidState,
      gift_state: OrderGiftState,
    }

    pub type OrderPaidState =
      | plain
      | paid(shipped: Bool)

    pub type OrderGiftState =
      | plain
      | gift(wrapped: Bool)

    """

  joined = Design.new("Order", order, rules + ["if shipped and wrapped then paid"])
  expect joined.description.declarations() == """
    pub data Order \{
      state: OrderState,
    }

    pub type OrderState =
      | plain
      | paid(shipped: Bool)
      | gift(wrapped: Bool)
      | paid_gift(shipped: Bool, wrapped: Bool)

    """
}

test "a limit of 0 cases only allows a design with no variant" {
  description = Design.new("T", flags("a b"), ["a"], max_cases: 0).description
  expect description.variants.is_empty() and description.shared == [flag("b")]
  expect first_refusal("a b", ["a or b"], [])
    == "a variant needs more cases than max_cases, which is 0"
}

fn first_refusal(names: Str, rules: List<Text>, split_on: List<Text>) -> Text {
  _ = Design.new("T", flags(names), rules, max_cases: 0, split_on: split_on) catch e {
    return "{e}"
  }

  "accepted"
}

// Each row mends the fault that the one before it was refused for.
test first_refusal {
  "a b a", ["a and not a", "b or z"], ["y"] => "there are two fields named a"
  "a b", ["a and not a", "b or z"], ["y"]   => "there is no field named z, at 1:6 of the rule: b or z"
  "a b", ["a and not a", "b or a"], ["y"]   => "no record can satisfy these rules: a and not a"
  "a b", ["b or a"], ["y"]                  => "can't split on y, since there is no field named y"
}

test "a variant's type doesn't take the name of another's" {
  rules: List<Text> = ["x only when is_paid", "y only when isPaid"]
  design = Design.new("Clash", flags("is_paid isPaid x y"), rules)
  expect design.description.variants.map(variant => (variant.name, variant.type_name))
    == [("is_paid_state", "ClashIsPaidState"), ("isPaid_state", "ClashIsPaidState_2")]
}
