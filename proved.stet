// Laws about several calls. This file is only here for its proofs, and users can't import it.
import ./variants { Design, Record }

// A legal record converts, and converts back unchanged. An illegal one is refused.
pub fn round_trip(design: Design, record: Record<Text>) -> Record<Text> {
  claim succeeds == design.problems(record).is_empty()
  claim if succeeds { result == record }

  design.to_old(design.to_new(record))
}
