// Prints a module for test/stopping.sh, as README.md's writer does. Its arguments are the receipt's
// type, and then a name and a type for each required field.
import variants { Design, flag, optional, required }

fn main() {
  args = Env.args().map(arg => "{arg}")
  fields = args[1..].chunks(2).map(pair => required(pair[0], pair[1]))
    + [flag("paid"), optional("receipt", args[0])]

  design = Design.new("Booking", fields, ["receipt exactly when paid"])
  Console.print("import ./legacy\n")
  Console.print(design.description.declarations())
  Console.print(design.converters("legacy.Booking"))
}
