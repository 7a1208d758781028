// The scripts in test/ compile and run the written text. These tests only need to look at it.
import variants { Design }
import ./helpers { detail_rules, flags_and_details }
import ./orders { order_design }

test "an old type's name can't be empty, or one that the declarations use" {
  design = order_design()
  expect design.converters("") fails :empty
  expect design.converters("Order") fails :same_as_new_type("Order")
  expect design.converters("OrderState") fails :same_as_variant_type("OrderState")
  expect design.converters("legacy.Order").contains(": [legacy.Order]")
}

fn refusal(old_type: Str) -> Text {
  order_design().converters(old_type) catch e { "{e}" }
}

test refusal {
  ""           => "the old type's name is empty"
  "Order"      => "the old type can't be Order, which is the new type's name"
  "OrderState" => "the old type can't be OrderState, which is a variant's type's name"
}

test "the same design gives the same text" {
  expect order_design().converters("OldOrder") == order_design().converters("OldOrder")
}

fn size_for_pairs(count: Size) -> Size {
  Design.new("Wide", flags_and_details(count), detail_rules(count)).converters("OldWide").size
}

test "independent variants add to the text's size" {
  expect size_for_pairs(80) < 3 * size_for_pairs(40)
}
