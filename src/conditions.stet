// Conditions on which fields of a record are on. A flag is on if it's set, and any other field is
// on if it has a value.

// Negation is always pushed down to the fields, and `at_least` stands for both "and" and "or". That
// leaves one kind of branch to simplify, and keeps "at most one of 50" as short as it's written.
pub type Condition =
  | constant(Bool)
  | field(name: Text, is_on: Bool)
  | at_least(needed: Int, parts: List<Condition>)

// Says whether this is true of a record whose fields in `on` are on, and whose others are off.
pub fn Condition.holds(self, on: Set<Text>) -> Bool {
  match self {
    :constant(value) => value
    :field(name, is_on) => on.has(name) == is_on
    :at_least(needed, parts) => parts.count(part => part.holds(on)) >= needed
  }
}

// Returns the names of the fields that this mentions, in the order that they first appear.
pub fn Condition.names(self) -> Set<Text> {
  var names = Set<Text>()
  @add_names(edit names)
  names
}

fn Condition.add_names(self, edit names: Set<Text>) {
  match self {
    :constant(_) => {}
    :field(name, _) => names.add(name)
    :at_least(_, parts) => for part in parts { part.add_names(edit names) }
  }
}

pub fn Condition.negated(self) -> Condition {
  match self {
    :constant(value) => :constant(not value)
    :field(name, is_on) => :field(name, not is_on)
    :at_least(needed, parts) => {
      if needed <= 0 { return :constant(false) }
      at_least(parts.size - needed + 1, parts.map(part => part.negated()))
    }
  }
}

pub fn at_least(needed: Int, take parts: List<Condition>) -> Condition {
  if needed <= 0 { return :constant(true) }
  if needed > parts.size { return :constant(false) }
  if parts.size == 1 { return parts.remove(0) }
  :at_least(needed, parts)
}

pub fn at_most(allowed: Size, parts: [Condition]) -> Condition {
  at_least(parts.size - allowed, parts.map(part => part.negated()))
}

pub fn exactly(count: Size, parts: [Condition]) -> Condition {
  all_of([at_least(count, parts), at_most(count, parts)])
}

pub fn all_of(take parts: List<Condition>) -> Condition { at_least(parts.size, parts) }

pub fn any_of(take parts: List<Condition>) -> Condition { at_least(1, parts) }

pub fn implies(premise: Condition, consequence: Condition) -> Condition {
  any_of([premise.negated(), consequence])
}

pub fn equivalent(left: Condition, right: Condition) -> Condition {
  all_of([implies(left, right), implies(right, left)])
}
