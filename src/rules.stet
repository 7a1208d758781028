// Reads the user's rules, and finds those that can't all hold.
import scan
import ./conditions { Condition, all_of, is_true, mentions, only_mentioned_fields_matter }
import ./descriptions { Kind }
import ./parser { Rule }
import ./simplifying { Settings, given }
import ./solving { is_possible }

pub data BadRule { text: Text, error: scan.ParseError }

pub spec fn obeys(rules: [Rule], on: SpecSet<Text>) -> Bool {
  every rule in rules { is_true(rule.condition, on) }
}

// Says that a rule's text has this field's name.
pub spec fn is_mentioned(rules: [Rule], name: Text) -> Bool {
  any rule in rules { rule.mentioned.has(name) }
}

// Says that the rules mention this field, and not just in a count that's read as a constant.
pub spec fn is_in_a_condition(rules: [Rule], name: Text) -> Bool {
  any rule in rules { mentions(rule.condition, name) }
}

pub spec fn has_required(kinds: Map<Text, Kind>, on: SpecSet<Text>) -> Bool {
  every name, kind in kinds {
    if kind is :required { on.has(name) }
  }
}

// Says that a record with just these fields on is legal.
pub spec fn is_legal(rules: [Rule], kinds: Map<Text, Kind>, on: SpecSet<Text>) -> Bool {
  (every name: Text {
    if on.has(name) { kinds.has(name) }
  })
    and has_required(kinds, on)
    and obeys(rules, on)
}

pub spec fn allow_a_record(rules: [Rule], kinds: Map<Text, Kind>) -> Bool {
  any on: SpecSet<Text> { is_legal(rules, kinds, on) }
}

pub spec fn are_about(rules: [Rule], kinds: Map<Text, Kind>) -> Bool {
  every name: Text {
    if is_mentioned(rules, name) { kinds.has(name) }
  }
}

// Says that no record satisfies these rules, though one would if any of them were left out.
pub spec fn is_smallest_conflict(rules: [Rule], kinds: Map<Text, Kind>) -> Bool {
  not allow_a_record(rules, kinds)
    and every at in 0..rules.size { allow_a_record(rules.without(at), kinds) }
}

pub fn parse_rules(texts: [Text], kinds: Map<Text, Kind>) -> List<Rule> fails BadRule {
  claim if succeeds { result.map(rule => rule.text) == texts }
  claim if succeeds { are_about(result, kinds) }

  names = Set.of(kinds.keys())
  texts.map(text => parser.parse(text, names) catch error { fail BadRule { text, error } })
}

// Returns all the rules as one condition on the flags and optional fields.
pub fn combined(rules: [Rule], kinds: Map<Text, Kind>) -> Condition {
  claim every on: SpecSet<Text> {
    if has_required(kinds, on) { is_true(result, on) == obeys(rules, on) }
  }

  claim every name: Text {
    if mentions(result, name) {
      is_in_a_condition(rules, name) and kinds.get(name) is not some(:required)
    }
  }

  var always_on = Settings()
  for name, kind in kinds {
    invariant every other: Text {
      always_on.get(other)
        == if kinds.get(other) is some(:required) and not _rest.has(other) {
          some(true)
        } else {
          none
        }
    }

    if kind is :required { always_on[name] = true }
  }

  given(all_of(rules.map(rule => rule.condition)), always_on)
}

fn can_be_obeyed(rules: [Rule], kinds: Map<Text, Kind>) -> Bool {
  proved require are_about(rules, kinds)
  claim result == allow_a_record(rules, kinds)

  condition = combined(rules, kinds)
  prove every on: SpecSet<Text> {
    if is_true(condition, on) { is_legal(rules, kinds, as_record(on, kinds)) }
  } by {
    only_mentioned_fields_matter(condition, on, as_record(on, kinds))
  }

  is_possible(condition)
}

// Turns the required fields on, and drops any that weren't declared.
pub spec fn as_record(on: SpecSet<Text>, kinds: Map<Text, Kind>) -> SpecSet<Text> {
  claim every name: Text {
    result.has(name) == (kinds.has(name) and (on.has(name) or kinds.get(name) is some(:required)))
  }

  SpecSet.of(kinds.keys()).filter(name => on.has(name) or kinds.get(name) is some(:required))
}

// Returns some of the rules that conflict, if no record satisfies them all.
internal fn conflict(rules: [Rule], kinds: Map<Text, Kind>) -> List<Rule>? {
  proved require are_about(rules, kinds)
  claim (result is none) == allow_a_record(rules, kinds)
  claim if result is some(needed) {
    is_smallest_conflict(needed, kinds) and every rule in needed { rules.has(rule) }
  }

  if can_be_obeyed(rules, kinds) { return none }

  var needed = copy rules
  for at in reverse 0..rules.size {
    invariant at <= needed.size and are_about(needed, kinds) and not allow_a_record(needed, kinds)
    invariant every kept in at..needed.size { allow_a_record(needed.without(kept), kinds) }

    spec before = needed
    rule = needed.remove(at)
    if can_be_obeyed(needed, kinds) {
      needed.insert(at, rule)
      prove identical(needed, before)
    } else {
      prove every kept in at..needed.size { allow_a_record(needed.without(kept), kinds) } by {
        fewer_rules_allow_more(before.without(kept + 1), at, kinds)
      }
    }
  }

  needed
}

proof fn fewer_rules_allow_more(rules: [Rule], at: Int, kinds: Map<Text, Kind>) {
  require 0 <= at < rules.size and allow_a_record(rules, kinds)
  claim allow_a_record(rules.without(at), kinds)
}
