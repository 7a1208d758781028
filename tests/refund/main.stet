// Prints the module of Order or of OrderRefund, for test/modules.sh. Both take the same name.
import variants { Design, flag, optional }

fn order() -> Design {
  fields = [flag("gift"), flag("wrapped"), flag("refund"), optional("reason", "Text")]
  Design.new("Order", fields, ["wrapped only when gift", "reason exactly when refund"])
}

fn order_refund() -> Design {
  fields = [flag("approved"), optional("payout", "Text")]
  Design.new("OrderRefund", fields, ["payout exactly when approved"])
}

fn main() {
  [name] = Env.args() else panic("expected a design's name")
  design = if "{name}" == "Order" { order() } else { order_refund() }
  Console.print("import ./legacy\n")
  Console.print(design.description.declarations())
  Console.print(design.converters("legacy.{name}"))
}
