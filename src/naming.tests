const preferred: List<Text> = [
  "paid", "shipped", "cancelled", "tracking", "paid_cancelled", "plain",
]

// Each case is given as the fields that it turns on.
fn names_of(cases: [Str]) -> Text {
  settings = cases.map(case => Map.of(preferred, name => (name, case.words().has(name))))
  case_names(settings, preferred).join(" ")
}

test names_of {
  ["", "tracking shipped"]                => "plain shipped"
  ["paid", "paid shipped tracking"]       => "paid shipped"
  ["paid", "cancelled", "paid cancelled"] => "paid cancelled paid_cancelled"
  ["", "plain"]                           => "plain plain_2"
  ["paid", "cancelled", "paid_cancelled", "paid cancelled"] => "paid cancelled paid_cancelled paid_cancelled_2"
}

expect unused("state", ["state", "state_2"]) == "state_3"

test pascal_case {
  "gift_state"       => "GiftState"
  "_isPaid__state_2" => "IsPaidState2"
  "état_state"       => "étatState"
}
