// Conditions on which fields of a record are on. A flag is on if it's set, and any other field is
// on if it has a value.

// Negation is always pushed down to the fields, and `at_least` stands for both "and" and "or". That
// leaves one kind of branch to simplify, and keeps "at most one of 50" as short as it's written.
pub type Condition =
  | constant(Bool)
  | field(name: Text, is_on: Bool)
  | at_least(needed: Int, parts: List<Condition>)

// Says whether a condition is true of a record whose fields in `on` are on, and whose others are
// off.
pub spec fn is_true(condition: Condition, on: SpecSet<Text>) -> Bool {
  match condition {
    :constant(value) => value
    :field(name, is_on) => on.has(name) == is_on
    :at_least(needed, parts) => parts.count(part => is_true(part, on)) >= needed
  }
}

pub spec fn can_be_true(condition: Condition) -> Bool {
  any on: SpecSet<Text> { is_true(condition, on) }
}

pub spec fn mentions(condition: Condition, name: Text) -> Bool {
  match condition {
    :constant(_) => false
    :field(own_name, _) => own_name == name
    :at_least(_, parts) => any part in parts { mentions(part, name) }
  }
}

pub spec fn any_mentions(parts: [Condition], name: Text) -> Bool {
  any part in parts { mentions(part, name) }
}

pub proof fn only_mentioned_fields_matter(
  condition: Condition,
  first: SpecSet<Text>,
  second: SpecSet<Text>,
) {
  require every name: Text {
    if mentions(condition, name) { first.has(name) == second.has(name) }
  }

  claim is_true(condition, first) == is_true(condition, second)

  if condition is :at_least(_, parts) {
    prove every part in parts { is_true(part, first) == is_true(part, second) } by {
      only_mentioned_fields_matter(part, first, second)
    }
  }
}

// Says whether any part of a condition asks for this field to be on, or to be off.
pub fn Condition.asks_for(self, name: Str, is_on: Bool) -> Bool {
  // If none does, then a record can't break the condition by switching the field the other way.
  claim every before: SpecSet<Text> {
    every after: SpecSet<Text> {
      if not result and is_switched(before, after, name, not is_on) and is_true(self, before) {
        is_true(self, after)
      }
    }
  }

  match self {
    :constant(_) => false
    :field(own_name, wanted) => own_name == name and wanted == is_on
    :at_least(_, parts) => parts.any(part => part.asks_for(name, is_on))
  }
}

// Says that the second record is the first, with one field set to on or to off.
pub spec fn is_switched(
  before: SpecSet<Text>,
  after: SpecSet<Text>,
  name: Text,
  is_on: Bool,
) -> Bool {
  every each: Text {
    after.has(each) == if each == name { is_on } else { before.has(each) }
  }
}

// Code keeps the fields that are on in a Set. Claims use a SpecSet, since a proof can't build a
// Set.
pub spec fn are_same(in_claims: SpecSet<Text>, in_code: Set<Text>) -> Bool {
  every name: Text { in_claims.has(name) == in_code.has(name) }
}

pub fn Condition.holds(self, on: Set<Text>) -> Bool {
  claim result == is_true(self, SpecSet.of(on.keys()))
  claim every same: SpecSet<Text> {
    if are_same(same, on) { result == is_true(self, same) }
  } by {
    only_mentioned_fields_matter(self, same, SpecSet.of(on.keys()))
  }

  match self {
    :constant(value) => value
    :field(name, is_on) => on.has(name) == is_on
    :at_least(needed, parts) => parts.count(part => part.holds(on)) >= needed
  }
}

// Returns the names of the fields that this mentions, in the order that they first appear.
pub fn Condition.names(self) -> Set<Text> {
  claim every name: Text { result.has(name) == mentions(self, name) }

  var names = Set<Text>()
  @add_names(edit names)
  names
}

fn Condition.add_names(self, edit names: Set<Text>) {
  claim every name: Text {
    names.has(name) == ((old names).has(name) or mentions(self, name))
  }

  match self {
    :constant(_) => {}
    :field(name, _) => names.add(name)
    :at_least(_, parts) => for part in parts { part.add_names(edit names) }
  }
}

pub fn Condition.negated(self) -> Condition {
  claim every on: SpecSet<Text> { is_true(result, on) != is_true(self, on) }
  claim every name: Text {
    if mentions(result, name) { mentions(self, name) }
  }

  match self {
    :constant(value) => :constant(not value)
    :field(name, is_on) => :field(name, not is_on)
    :at_least(needed, parts) => {
      if needed <= 0 { return :constant(false) }
      at_least(parts.size - needed + 1, parts.map(part => part.negated()))
    }
  }
}

pub fn at_least(needed: Int, take parts: List<Condition>) -> Condition {
  claim every on: SpecSet<Text> {
    is_true(result, on) == ((old parts).count(part => is_true(part, on)) >= needed)
  }

  claim every name: Text {
    if mentions(result, name) { any_mentions(old parts, name) }
  }

  if needed <= 0 { return :constant(true) }
  if needed > parts.size { return :constant(false) }
  if parts.size == 1 { return parts.remove(0) }
  :at_least(needed, parts)
}

pub fn at_most(allowed: Size, parts: [Condition]) -> Condition {
  claim every on: SpecSet<Text> {
    is_true(result, on) == (parts.count(part => is_true(part, on)) <= allowed)
  }

  claim every name: Text {
    if mentions(result, name) { any_mentions(parts, name) }
  }

  at_least(parts.size - allowed, parts.map(part => part.negated()))
}

pub fn exactly(count: Size, parts: [Condition]) -> Condition {
  claim every on: SpecSet<Text> {
    is_true(result, on) == (parts.count(part => is_true(part, on)) == count)
  }

  claim every name: Text {
    if mentions(result, name) { any_mentions(parts, name) }
  }

  all_of([at_least(count, parts), at_most(count, parts)])
}

pub fn all_of(take parts: List<Condition>) -> Condition {
  claim every on: SpecSet<Text> {
    is_true(result, on) == every part in old parts { is_true(part, on) }
  }

  claim every name: Text {
    if mentions(result, name) { any_mentions(old parts, name) }
  }

  at_least(parts.size, parts)
}

pub fn any_of(take parts: List<Condition>) -> Condition {
  claim every on: SpecSet<Text> {
    is_true(result, on) == any part in old parts { is_true(part, on) }
  }

  claim every name: Text {
    if mentions(result, name) { any_mentions(old parts, name) }
  }

  at_least(1, parts)
}

pub fn implies(premise: Condition, consequence: Condition) -> Condition {
  claim every on: SpecSet<Text> {
    is_true(result, on) == (is_true(consequence, on) or not is_true(premise, on))
  }

  claim every name: Text {
    if mentions(result, name) { any_mentions([premise, consequence], name) }
  }

  any_of([premise.negated(), consequence])
}

pub fn equivalent(left: Condition, right: Condition) -> Condition {
  claim every on: SpecSet<Text> {
    is_true(result, on) == (is_true(left, on) == is_true(right, on))
  }

  claim every name: Text {
    if mentions(result, name) { any_mentions([left, right], name) }
  }

  all_of([implies(left, right), implies(right, left)])
}
