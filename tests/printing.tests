import variants { Design, flag, optional }
import ./orders { order_design }

test "an order's declarations" {
  expect order_design().description.declarations() == """
    pub data Order \{
      id: Int,
      gift_note: Text?,
      state: OrderState,
    }

    pub type OrderState =
      | plain
      | cancelled(reason: Text?)
      | paid(receipt: Text)
      | paid_cancelled(receipt: Text, reason: Text?)
      | shipped(receipt: Text, tracking: Text, delivered_at: Moment?)

    """
}

test "a flag that's still free is a Bool, and each variant is a field" {
  fields = [flag("gift"), flag("wrapped"), optional("card", "Text"), optional("iban", "Text")]
  design = Design.new("Sale", fields, ["exactly one of (card, iban)", "wrapped only when gift"])
  expect design.description.declarations() == """
    pub data Sale \{
      gift_state: SaleGiftState,
      card_state: SaleCardState,
    }

    pub type SaleGiftState =
      | plain
      | gift(wrapped: Bool)

    pub type SaleCardState =
      | card(card: Text)
      | iban(iban: Text)

    """
}

expect Design.new("Empty", [], []).description.declarations() == "pub data Empty \{}\n"

fn declared_optional(type_name: Str) -> Text {
  Design.new("T", [optional("x", type_name)], []).description.declarations().lines()[1].trim()
}

test declared_optional {
  "Text?"                => "x: Text??,"
  "(Int, Int)"           => "x: (Int, Int)?,"
  "fn(Int) -> Int"       => "x: (fn(Int) -> Int)?,"
  "List<fn(Int) -> Int>" => "x: List<fn(Int) -> Int>?,"
}
