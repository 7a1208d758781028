// Prints a program for test/large.sh, with the written text of designs that have many variants or
// many cases. Each has pairs of a flag and an optional field that go together.
import variants { Design, Field, flag, optional }

// Also writes a function that makes an old record, with pair n on if bit n is set.
fn print(name: Str, count: Size, has_active: Bool) {
  var fields = List<Field>(), rules = List<Text>(), members = List<Text>(), values = List<Text>()
  if has_active {
    fields.push(flag("active"))
    members.push("active: Bool")
    values.push("active: bits >= 0")
  }

  for n in 0..count {
    fields += [flag("f{n}"), optional("x{n}", "Text")]
    rules.push("x{n} exactly when f{n}")
    if has_active { rules.push("f{n} only when active") }
    members.push("f{n}: Bool, x{n}: Text?")
    values.push("f{n}: has(bits, {n}), x{n}: if has(bits, {n}) \{ \"x{n}\" } else \{ none }")
  }

  design = Design.new(name, fields, rules)
  Console.print("""
    data Old{name} \{ {members.join(", ")} }
    {design.description.declarations()}
    {design.converters("Old{name}")}
    fn Old{name}.of_bits(bits: Int) -> Old{name} \{ Old{name} \{ {values.join(", ")} } }
    """)
}

// With -1 for its bits, a record has nothing on, not even `active`.
const checks = `
  fn has(bits: Int, n: u8) -> Bool { bits >= 0 and ((bits >> n) & 1) == 1 }

  fn main() {
    wide = OldWide.of_bits(1 << 7)
    value = WideConverter.to_new(wide)
    if value.f7_state != :f7("x7") or WideConverter.to_old(value) != wide { panic("wide") }

    for bits in -1..256 {
      joined = OldJoined.of_bits(bits)
      if JoinedConverter.to_old(JoinedConverter.to_new(joined)) != joined { panic("joined {bits}") }
    }
  }
  `

fn main() {
  print("Wide", 40, has_active: false)
  print("Joined", 8, has_active: true)
  Console.print(checks)
}
