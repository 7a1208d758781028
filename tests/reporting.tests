import variants { Design, Problem, flag, required }
import ./orders { order, order_design }

fn problems(flags: Str, values: Str) -> List<Problem> {
  order_design().problems(order(flags, values))
}

test problems {
  "", "id"                    => []
  "paid shipped", "id receipt tracking gift_note" => []
  "", ""                      => [:missing_value("id")]
  "urgent", "id color"        => [:unexpected_flag("urgent"), :unexpected_value("color")]
  "gift_note", "id cancelled" => [:unexpected_flag("gift_note"), :unexpected_value("cancelled")]
  "", "id tracking"           => [:broken_rule("tracking exactly when shipped")]
}

test "a report gives each bad record's position, and all that's wrong with it" {
  existing = [order("", "id"), order("shipped", "id"), order("paid", "id receipt"), order("x", "y")]
  expect order_design().report(existing).map(misfit => "{misfit}") == [
    `record 1 breaks "tracking exactly when shipped", and breaks "if shipped then paid and not cancelled"`,
    "record 3 has an unexpected flag x, and has an unexpected value for y, and has no value for id",
  ]

  expect order_design().report(existing[..0]).is_empty()
}

test "a required field is off in a record that lacks it" {
  design = Design.new("T", [required("id", "Text"), flag("a")], ["a only when id"])
  expect design.description.variants.is_empty()
  expect design.problems(order("a", "")).map(problem => "{problem}")
    == ["has no value for id", `breaks "a only when id"`]
  expect design.problems(order("", "")) == [Problem.missing_value("id")]
}
