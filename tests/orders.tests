// The spec's example: a record with three flags and five optional fields.
import variants { Design, flag, optional, required }

pub fn order_design() -> Design {
  Design.new(
    "Order",
    [
      required("id", "Int"),
      flag("paid"),
      flag("shipped"),
      flag("cancelled"),
      optional("receipt", "Text"),
      optional("tracking", "Text"),
      optional("delivered_at", "Moment"),
      optional("reason", "Text"),
      optional("gift_note", "Text"),
    ],
    [
      "receipt exactly when paid",
      "tracking exactly when shipped",
      "if shipped then paid and not cancelled",
      "delivered_at only when shipped",
      "reason only when cancelled",
    ],
  )
}
