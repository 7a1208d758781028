// Laws about several calls. This file is only here for its proofs, and users can't import it.
import ./src/converting { is_described }
import ./variants { Design, Field, Problem, Record, Value }

// A legal record converts, and converts back unchanged. An illegal one is refused.
pub fn round_trip(design: Design, record: Record<Text>) -> Record<Text> {
  claim succeeds == design.problems(record).is_empty()
  claim if succeeds { result == record }

  design.to_old(design.to_new(record))
}

// A value of the new type converts, and converts forward again unchanged. So no two values stand
// for the same record. Anything else is refused.
pub fn reverse_round_trip(design: Design, value: Value<Text>) -> Value<Text> {
  claim succeeds == is_described(design.description, value)
  claim if succeeds { result == value }

  design.to_new(design.to_old(value))
}

// A list of fields to split on never changes what's wrong with a record, and so whether it's legal.
pub fn problems_with_and_without(
  fields: List<Field>,
  rules: List<Text>,
  split_on: List<Text>,
  record: Record<Text>,
) -> (List<Problem>, List<Problem>) {
  claim if succeeds { result.0 == result.1 }

  listed = Design.new("T", fields, rules, split_on: split_on)
  (listed.problems(record), Design.new("T", fields, rules).problems(record))
}
