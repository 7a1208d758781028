// A program that uses the package. It designs a type for a shop's orders, converts the orders that
// are legal, and lists those that aren't.
import variants { Design, Record, flag, optional, required }

// An order as the shop has always kept it.
data OldOrder {
  id: Int,
  paid: Bool = false,
  shipped: Bool = false,
  cancelled: Bool = false,
  receipt: Text? = none,
  tracking: Text? = none,
  signed_by: Text? = none,
  reason: Text? = none,
  gift_note: Text? = none,
}

// The package moves values around without looking at them, so any type of yours can hold them.
type Cell = number(Int) | text(Text)

fn order_design() -> Design {
  fields = [
    required("id", "Int"),
    flag("paid"),
    flag("shipped"),
    flag("cancelled"),
    optional("receipt", "Text"),
    optional("tracking", "Text"),
    optional("signed_by", "Text"),
    optional("reason", "Text"),
    optional("gift_note", "Text"),
  ]

  Design.new("Order", fields, [
    "receipt exactly when paid",
    "tracking exactly when shipped",
    "if shipped then paid and not cancelled",
    "signed_by only when shipped",
    "reason only when cancelled",
  ])
}

fn OldOrder.record(self) -> Record<Cell> {
  var record = Record<Cell> {}
  record.values["id"] = :number(@id)
  for (name, is_set) in [("paid", @paid), ("shipped", @shipped), ("cancelled", @cancelled)] {
    if is_set { record.flags.add(name) }
  }

  for (name, value) in [
    ("receipt", @receipt),
    ("tracking", @tracking),
    ("signed_by", @signed_by),
    ("reason", @reason),
    ("gift_note", @gift_note),
  ] {
    if value is some(text) { record.values[name] = :text(text) }
  }

  record
}

fn main() {
  design = order_design()
  Console.print(design.description.declarations())

  existing = [
    OldOrder { id: 100, gift_note: "Happy birthday" },
    OldOrder { id: 101, paid: true, shipped: true, receipt: "R-7", tracking: "ZX81" },
    OldOrder { id: 102, paid: true, shipped: true, receipt: "R-8" },
    OldOrder { id: 103, cancelled: true, reason: "out of stock" },
  ].map(order => order.record())

  for misfit in design.report(existing) { Console.print("{misfit}") }

  for index, record in existing {
    if not design.problems(record).is_empty() { continue }
    value = design.to_new(record)
    is_unchanged = design.to_old(value) == record
    Console.print("record {index} is {value.cases[0]}, and converts back unchanged: {is_unchanged}")
  }
}
