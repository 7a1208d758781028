// Prints a module for test/examples.sh, with some old types, and their new types and converters.
import variants { Design, flag, optional, required }

// Order's fields are in another order than its design's.
const old_types = `
  import ./legacy

  pub data OldOrder {
    gift_note: Text? = none,
    paid: Bool = false,
    receipt: Text? = none,
    shipped: Bool = false,
    tracking: Text? = none,
    id: Text,
  }

  pub data OldSale { gift: Bool, wrapped: Bool, card: Text?, iban: Text? }
  pub data OldAccount { active: Bool, archived: Bool, owner: Text?, fax: Text? }
  pub data OldPoll { done: Bool, answer: Int??, score: fn(Int) -> Int }
  pub data OldOdd { not: Bool, state: Bool, old: Text?, result: Text?, self: Text? }
  `

fn print(design: Design, old_type: Str) {
  Console.print(design.description.declarations())
  Console.print(design.converters(old_type))
}

fn print_order() {
  fields = [
    required("id", "Text"),
    flag("paid"),
    flag("shipped"),
    optional("receipt", "Text"),
    optional("tracking", "Text"),
    optional("gift_note", "Text"),
  ]

  rules: List<Text> = [
    "receipt exactly when paid",
    "tracking exactly when shipped",
    "if shipped then paid",
  ]
  print(Design.new("Order", fields, rules), "OldOrder")
}

fn main() {
  Console.print(old_types)
  print_order()

  sale = [flag("gift"), flag("wrapped"), optional("card", "Text"), optional("iban", "Text")]
  sale_rules: List<Text> = ["exactly one of (card, iban)", "wrapped only when gift"]
  print(Design.new("Sale", sale, sale_rules), "OldSale")
  print(Design.new("SplitSale", sale, sale_rules, split_on: ["wrapped"]), "OldSale")

  account = [flag("active"), flag("archived"), optional("owner", "Text"), optional("fax", "Text")]
  print(
    Design.new("Account", account, ["active and owner", "not archived", "not fax"]),
    "OldAccount",
  )

  poll = [flag("done"), optional("answer", "Int?"), required("score", "fn(Int) -> Int")]
  print(Design.new("Poll", poll, ["answer exactly when done"]), "OldPoll")

  odd = [flag("not"), flag("state")] + ["old", "result", "self"].map(name => optional(name, "Text"))
  odd_rules: List<Text> = [
    `result exactly when "not"`,
    "old only when state",
    "if state\nthen 'not'",
  ]
  print(Design.new("Odd", odd, odd_rules), "OldOdd")

  // The old type has the new one's name, in another module.
  parcel = [flag("sent"), optional("label", "Text")]
  print(Design.new("Parcel", parcel, ["label exactly when sent"]), "legacy.Parcel")
}
