// A program that relies on the package's claims, for a type of its own. test/importing.sh releases
// it as a project by itself, where Stet proves those claims again.
import variants { Design, Record, flag, optional }

type Cell = amount(F64) | labels(Map<Text, Int>) | nested(List<Cell>)

fn round_trip(design: Design, record: Record<Cell>) -> Record<Cell> {
  claim succeeds == design.problems(record).is_empty()
  claim if succeeds {
    result.flags == record.flags and identical(result.values, record.values)
  }

  design.to_old(design.to_new(record))
}

fn main() {
  design = Design.new("Sale", [flag("paid"), optional("total", "F64")], ["total only when paid"])
  Console.print("{round_trip(design, Record {}).flags.size}")
}
