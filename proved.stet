// Laws about several calls. This file is only here for its proofs, and users can't import it.
import ./src/converting { is_described }
import ./variants { Design, Record, Value }

// A legal record converts, and converts back unchanged. An illegal one is refused.
pub fn round_trip(design: Design, record: Record<Text>) -> Record<Text> {
  claim succeeds == design.problems(record).is_empty()
  claim if succeeds { result == record }

  design.to_old(design.to_new(record))
}

// A value of the new type converts, and converts forward again unchanged. So no two values stand
// for the same record. Anything else is refused.
pub fn reverse_round_trip(design: Design, value: Value<Text>) -> Value<Text> {
  claim succeeds == is_described(design.description, value)
  claim if succeeds { result == value }

  design.to_new(design.to_old(value))
}
