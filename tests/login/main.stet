// Prints the text of a design with a secret field, for test/secrets.sh. Its argument is the old
// type's name.
import variants { Design, flag, optional }

fn main() {
  [old_type] = Env.args() else panic("expected the old type's name")
  fields = [flag("verified"), optional("key", "secret List<u8>")]
  design = Design.new("Session", fields, ["key exactly when verified"])
  Console.print(design.description.declarations())
  Console.print(design.converters("{old_type}"))
}
