// Reads the user's rules, and finds those that can't all hold.
import scan
import ./conditions { Condition, all_of }
import ./descriptions { Field }
import ./parser
import ./simplifying { Settings, given }
import ./solving { is_possible }

pub data Rule { text: Text, condition: Condition }

pub data BadRule { text: Text, error: scan.ParseError }

pub fn parse_rules(texts: [Text], fields: [Field]) -> List<Rule> fails BadRule {
  names = Set.of(fields.map(field => field.name))
  texts.map(text => {
    condition = parser.parse(text, names) catch error { fail BadRule { text, error } }
    Rule { text, condition }
  })
}

// Returns all the rules as one condition on the flags and optional fields.
pub fn combined(rules: [Rule], fields: [Field]) -> Condition {
  var always_on = Settings()
  for field in fields {
    if field.kind is :required { always_on[field.name] = true }
  }

  given(all_of(rules.map(rule => rule.condition)), always_on)
}

// Returns some rules that no record satisfies, though one would if any of them were left out.
pub fn conflict(rules: [Rule], fields: [Field]) -> List<Rule>? {
  if is_possible(combined(rules, fields)) { return none }

  var needed = copy rules
  for at in reverse 0..rules.size {
    rule = needed.remove(at)
    if is_possible(combined(needed, fields)) { needed.insert(at, rule) }
  }

  needed
}
