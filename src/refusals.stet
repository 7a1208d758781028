// Why a design can be refused.
import ./descriptions { Kind }
import ./parser { Rule }
import ./rules { allow_a_record, conflict }
import ./split_on { can_follow }

pub type DesignError =
  | repeated_field(Text)
  | bad_rule(rule: Text, line: Int, column: Int, message: Text)
  | contradiction(rules: List<Text>)  // No record is legal, and each of these plays a part in that.
  | too_many_cases(max_cases: Int)
  | unknown_split(Text)      // `split_on` has a name that's no field's.
  | unmentioned_split(Text)  // It has a field that no rule mentions.

DesignError is Shown {
  fn text(self) -> Text {
    match self {
      :repeated_field(name) => "there are two fields named {name}"
      :bad_rule(rule, line, column, message) => "{message}, at {line}:{column} of the rule: {rule}"
      :contradiction(rules) => "no record can satisfy these rules: {rules.join("; ")}"
      :too_many_cases(max_cases) =>
        "a variant needs more cases than max_cases, which is {max_cases}"
      :unknown_split(name) => "can't split on {name}, since there is no field named {name}"
      :unmentioned_split(name) => "can't split on {name}, since no rule mentions it"
    }
  }
}

// Says that a design whose fields and rules could be read has this fault, and no earlier one.
pub spec fn is_first_fault(
  error: DesignError,
  kinds: Map<Text, Kind>,
  rules: [Rule],
  max_cases: Int?,
  split_on: [Text],
) -> Bool {
  has_records = allow_a_record(rules, kinds)
  match error {
    :repeated_field(_) | :bad_rule(_, _, _, _) => false
    :contradiction(texts) => not has_records
      and conflict(rules, kinds) is some(named)
      and texts == named.map(rule => rule.text)
    :unknown_split(name) => has_records and split_on.has(name) and not kinds.has(name)
    :unmentioned_split(name) => has_records
      and split_on.has(name)
      and kinds.has(name)
      and not can_follow([name], kinds, rules)
    :too_many_cases(limit) =>
      has_records and can_follow(split_on, kinds, rules) and max_cases == limit
  }
}
