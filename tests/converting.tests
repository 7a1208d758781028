import variants { IllegalRecord, Value }
import ./orders { flags_for, order, order_design, values_for }

test "a shipped order loses its flags, and gets them back" {
  design = order_design()
  record = order("paid shipped", "id receipt tracking gift_note")
  value = design.to_new(record)
  expect value == Value { cases: ["shipped"], values: record.values }
  expect design.to_old(value) == record
}

test "an illegal record isn't converted" {
  design = order_design()
  expect design.to_new(order("paid", "id")) fails IllegalRecord {
    problems: [:broken_rule("receipt exactly when paid")],
  }

  // Dropping a field that the design doesn't know would lose data.
  expect design.to_new(order("", "id color")) fails IllegalRecord {
    problems: [:unexpected_value("color")],
  }
}

fn refusal(cases: List<Text>, flags: Str, values: Str) -> Text {
  value = Value { cases, flags: flags_for(flags), values: values_for(values) }
  _ = order_design().to_old(value) catch e { return "{e}" }
  "accepted"
}

test refusal {
  ["cancelled"], "", "id reason gift_note" => "accepted"
  [], "", "id"                             => "the value has 0 case names, and needs 1"
  ["plain", "plain"], "", "id"             => "the value has 2 case names, and needs 1"
  ["lost"], "", "id"                       => "state has no case named lost"
  ["shipped"], "", "id receipt"            => "the value has no value for tracking"
  ["plain"], "", ""                        => "the value has no value for id"
  ["plain"], "", "id tracking"             => "the value has an unexpected value for tracking"
  ["plain"], "shipped", "id"               => "the value has an unexpected flag shipped"
}
