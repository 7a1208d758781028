// Why a design can be refused.

pub type DesignError =
  | repeated_field(Text)
  | bad_rule(rule: Text, line: Int, column: Int, message: Text)
  | contradiction(rules: List<Text>)  // No record is legal, and each of these plays a part in that.
  | too_many_cases(max_cases: Int)
  | unknown_split(Text)      // `split_on` has a name that's no field's.
  | unmentioned_split(Text)  // It has a field that no rule mentions.

DesignError is Shown {
  fn text(self) -> Text {
    match self {
      :repeated_field(name) => "there are two fields named {name}"
      :bad_rule(rule, line, column, message) => "{message}, at {line}:{column} of the rule: {rule}"
      :contradiction(rules) => "no record can satisfy these rules: {rules.join("; ")}"
      :too_many_cases(max_cases) =>
        "a variant needs more cases than max_cases, which is {max_cases}"
      :unknown_split(name) => "can't split on {name}, since there is no field named {name}"
      :unmentioned_split(name) => "can't split on {name}, since no rule mentions it"
    }
  }
}
