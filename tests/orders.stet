// The spec's example: a record with three flags and five optional fields.
import variants { Design, Record, flag, optional, required }

pub fn order_design() -> Design {
  Design.new(
    "Order",
    [
      required("id", "Int"),
      flag("paid"),
      flag("shipped"),
      flag("cancelled"),
      optional("receipt", "Text"),
      optional("tracking", "Text"),
      optional("delivered_at", "Moment"),
      optional("reason", "Text"),
      optional("gift_note", "Text"),
    ],
    [
      "receipt exactly when paid",
      "tracking exactly when shipped",
      "if shipped then paid and not cancelled",
      "delivered_at only when shipped",
      "reason only when cancelled",
    ],
  )
}

// Gives each of these fields a value that differs from the others'.
pub fn values_for(names: Str) -> Map<Text, Text> {
  Map.of(names.words().list(), name => (name, "the {name}"))
}

pub fn flags_for(names: Str) -> Set<Text> { Set.of(names.words().map(name => "{name}")) }

pub fn order(flags: Str, values: Str) -> Record<Text> {
  Record { flags: flags_for(flags), values: values_for(values) }
}
