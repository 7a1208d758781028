// Reads the user's rules, and finds those that can't all hold.
import scan
import ./conditions { Condition, all_of, is_true, mentions }
import ./descriptions { Kind }
import ./parser
import ./simplifying { Settings, given }
import ./solving { is_possible }

pub data Rule { text: Text, condition: Condition }

pub data BadRule { text: Text, error: scan.ParseError }

pub spec fn obeys(rules: [Rule], on: SpecSet<Text>) -> Bool {
  every rule in rules { is_true(rule.condition, on) }
}

pub spec fn is_mentioned(rules: [Rule], name: Text) -> Bool {
  any rule in rules { mentions(rule.condition, name) }
}

pub spec fn has_required(kinds: Map<Text, Kind>, on: SpecSet<Text>) -> Bool {
  every name, kind in kinds {
    if kind is :required { on.has(name) }
  }
}

pub fn parse_rules(texts: [Text], kinds: Map<Text, Kind>) -> List<Rule> fails BadRule {
  claim if succeeds { result.map(rule => rule.text) == texts }
  claim if succeeds {
    every name: Text {
      if is_mentioned(result, name) { kinds.has(name) }
    }
  }

  names = Set.of(kinds.keys())
  texts.map(text => {
    condition = parser.parse(text, names) catch error { fail BadRule { text, error } }
    Rule { text, condition }
  })
}

// Returns all the rules as one condition on the flags and optional fields.
pub fn combined(rules: [Rule], kinds: Map<Text, Kind>) -> Condition {
  claim every on: SpecSet<Text> {
    if has_required(kinds, on) { is_true(result, on) == obeys(rules, on) }
  }

  claim every name: Text {
    if mentions(result, name) {
      is_mentioned(rules, name) and kinds.get(name) is not some(:required)
    }
  }

  var always_on = Settings()
  for name, kind in kinds {
    invariant every other: Text {
      always_on.get(other)
        == if kinds.get(other) is some(:required) and not _rest.has(other) {
          some(true)
        } else {
          none
        }
    }

    if kind is :required { always_on[name] = true }
  }

  given(all_of(rules.map(rule => rule.condition)), always_on)
}

// Returns some rules that no record satisfies, though one would if any of them were left out.
pub fn conflict(rules: [Rule], kinds: Map<Text, Kind>) -> List<Rule>? {
  claim every on: SpecSet<Text> {
    if has_required(kinds, on) and obeys(rules, on) { result is none }
  }

  if is_possible(combined(rules, kinds)) { return none }

  var needed = copy rules
  for at in reverse 0..rules.size {
    rule = needed.remove(at)
    if is_possible(combined(needed, kinds)) { needed.insert(at, rule) }
  }

  needed
}
