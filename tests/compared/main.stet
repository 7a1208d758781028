// Prints a program for test/compared.sh. It has the written text of many random designs, and tests
// that expect it to do just what the package's own calls did here, for every record.
import random
import variants { Design, Field, Record }
import ../helpers { random_field }

const design_count = 150
const split_count = 75  // These come after those, and have fields to split on.

// allow(may-not-terminate): each part is shallower than its rule.
fn random_rule(edit rng: random.Rng, fields: [Field], depth: Int) -> Text {
  if depth == 0 { return fields[rng.below(fields.size)].name }

  parts = List.filled_by(4, _ => "({random_rule(edit rng, fields, rng.below(depth))})")
  counted = "{rng.below(4)} of ({parts[..2 + rng.below(3)].join(", ")})"
  match rng.below(10) {
    0 => "not {parts[0]}"
    1 => "{parts[0]} and {parts[1]}"
    2 => parts[..2 + rng.below(2)].join(" or ")
    3 => "at least {counted}"
    4 => "at most {counted}"
    5 => "exactly {counted}"
    6 | 7 => "{parts[0]} exactly when {parts[1]}"
    else => "{parts[0]} only when {parts[1]}"
  }
}

// Picks some of the fields that the rules mention. No field's name is part of another's.
fn random_list(edit rng: random.Rng, fields: [Field], rules: [Text]) -> List<Text> {
  names = fields.map(field => field.name)
  names.filter(name => rules.any(rule => rule.contains(name)) and rng.below(2) == 0)
}

// A field is on if its bit is set. Each has a value of its own, so that two can't be swapped.
fn record_of(fields: [Field], bits: Int) -> Record<Text> {
  var record = Record<Text> {}
  for at, field in fields {
    if field.kind is not :required and ((bits >> at) & 1) == 0 { continue }
    if field.kind is :flag {
      record.flags.add(field.name)
    } else {
      record.values[field.name] = "the {field.name}"
    }
  }

  record
}

// Writes the old type, with its fields in reverse, and a function that does what `record_of` does.
fn print_old_type(name: Str, fields: [Field]) {
  var members = List<Text>(), values = List<Text>()
  for at, field in reverse fields {
    is_on = "((bits >> {at}) & 1) == 1"
    (type_name, value) = match field.kind {
      :flag => ("Bool", is_on)
      :optional => ("Text?", "if {is_on} \{ \"the {field.name}\" } else \{ none }")
      :required => ("Text", "\"the {field.name}\"")
    }

    members.push("{field.name}: {type_name}")
    values.push("{field.name}: {value}")
  }

  unused = if fields.all(field => field.kind is :required) { "_ = bits; " } else { "" }
  Console.print("""
    data {name} \{ {members.join(", ")} }
    fn {name}.of_bits(bits: Int) -> {name} \{ {unused}{name} \{ {values.join(", ")} } }
    """)
}

fn labeled(fields: [Field], flags: Set<Text>, values: Map<Text, Text>) -> List<Text> {
  fields.map(field => {
    value = if values.get(field.name) is some(text) { "\"{text}\"" } else { "none" }
    "{field.name}: {if field.kind is :flag { "{flags.has(field.name)}" } else { value }}"
  })
}

// Writes what the package converts a record to, as a value of the printed type.
fn literal(design: Design, record: Record<Text>) -> Text {
  value = design.to_new(record)
  var members = labeled(design.description.shared, value.flags, value.values)
  for at, variant in design.description.variants {
    case = variant.cases.first_where(each => each.name == value.cases[at]) else panic("no case")
    held = labeled(case.fields, value.flags, value.values).join(", ")
    members.push("{variant.name}: :{case.name}{if held.is_empty() { "" } else { "({held})" }}")
  }

  "{design.description.name} \{ {members.join(", ")} }"
}

// The package's values are all that the printed type has, so this tries each of those too.
fn print_test(design: Design, fields: [Field]) {
  name = design.description.name
  records = List.filled_by(1 << fields.size, bits => record_of(fields, bits))
  misfits = design.report(records)
  legal = List
    .filled_by(records.size, bits => bits)
    .filter(bits => not misfits.any(misfit => misfit.index == bits))

  Console.print("""
    test "{name}" \{
      records = List.filled_by({records.size}, bits => Old{name}.of_bits(bits))
      legal: List<(Int, {name})> = [{legal.map(bits => "({bits}, {literal(design, records[bits])})").join(", ")}]
      for (bits, value) in legal \{
        expect {name}Converter.to_new(records[bits]) == value
        expect {name}Converter.to_old(value) == records[bits]
      }

      report = {name}Converter.report(records)
      shown: List<Text> = [{misfits.map(misfit => "`{misfit}`").join(", ")}]
      expect report.map(misfit => "\{misfit}") == shown
      for misfit in report \{
        _ = {name}Converter.to_new(records[misfit.index]) catch e \{
          expect e.broken_rules == misfit.broken_rules
          continue
        }

        panic("an illegal record was converted")
      }
    }
    """)
}

fn main() {
  var rng = random.new(1), count = 0
  while count < design_count + split_count {
    fields = List.filled_by(1 + rng.below(6), at => random_field(edit rng, "f{at}"))

    // Rules about a few of the fields make several variants.
    var groups = List.filled(rng.below(3), copy fields)
    if rng.below(2) == 0 {
      groups = fields.chunks(2 + rng.below(2)).map(group => copy group)
    }

    rules = groups.map(group => random_rule(edit rng, group, 1 + rng.below(3)))
    split_on = if count < design_count { [] } else { random_list(edit rng, fields, rules) }
    design = Design.new("T{count}", fields, rules, split_on: split_on) catch :contradiction(_) {
      continue
    }

    if design.description.variants.size < count % 3 { continue }
    if count >= design_count
        and design.description == Design.new("T{count}", fields, rules).description {
      continue
    }

    print_old_type("OldT{count}", fields)
    Console.print(design.description.declarations())
    Console.print(design.converters("OldT{count}"))
    print_test(design, fields)
    count += 1
  }

  Console.print("fn main() \{}")
}
