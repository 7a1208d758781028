// Answers questions about a condition exactly, by searching for a record that satisfies it.
import ./conditions {
  Condition, all_of, can_be_true, is_switched, is_true, mentions, only_mentioned_fields_matter,
}
import ./ordering
import ./simplifying { Settings, agrees, given, given_one, overridden, reduce, requirements }

part proofs/solving

type Group { names: Set<Text>, parts: List<Condition> }
  claim every part in @parts {
    every name: Text {
      if mentions(part, name) { @names.has(name) }
    }
  }

spec fn is_met(group: Group, on: SpecSet<Text>) -> Bool {
  every part in group.parts { is_true(part, on) }
}

spec fn are_apart(groups: [Group]) -> Bool {
  every i, first in groups {
    every j, second in groups {
      every name in first.names { i == j or not second.names.has(name) }
    }
  }
}

// Says that no field is mentioned by two of these conditions.
pub spec fn are_independent(groups: [Condition]) -> Bool {
  every i, first in groups {
    every j, second in groups {
      every name: Text {
        i == j or not (mentions(first, name) and mentions(second, name))
      }
    }
  }
}

// Divides a condition into as many conditions as it can that share no field.
pub fn independent_groups(condition: Condition) -> List<Condition> {
  claim every on: SpecSet<Text> {
    is_true(condition, on) == every group in result { is_true(group, on) }
  }

  claim every group in result {
    every name: Text {
      if mentions(group, name) { mentions(condition, name) }
    }
  }

  claim are_independent(result)

  parts = requirements(condition)
  var groups = List<Group>()
  for at, part in parts {
    invariant are_apart(groups)
    invariant every group in groups {
      every name in group.names { mentions(condition, name) }
    }

    invariant every on: SpecSet<Text> {
      (every each in parts[..at] { is_true(each, on) })
        == every group in groups { is_met(group, on) }
    }

    groups = with_group(groups, Group { names: part.names(), parts: [part] })
  }

  groups.map(group => all_of(group.parts))
}

// Adds a group, joining it with each of the others that it shares a field with.
fn with_group(take groups: List<Group>, take added: Group) -> List<Group> {
  proved require are_apart(groups)
  claim are_apart(result)
  claim every group in result {
    every name in group.names {
      (old added).names.has(name) or any earlier in old groups { earlier.names.has(name) }
    }
  }

  claim every on: SpecSet<Text> {
    (every group in result { is_met(group, on) })
      == (is_met(old added, on) and every group in old groups { is_met(group, on) })
  }

  var apart = List<Group>(), joined = added
  for at, group in take groups {
    invariant are_apart(apart)
    invariant every each in apart { (old groups)[..at].has(each) }
    invariant every each in apart {
      every name in each.names { not joined.names.has(name) }
    }

    invariant every name in joined.names {
      (old added).names.has(name) or any earlier in (old groups)[..at] { earlier.names.has(name) }
    }

    invariant every on: SpecSet<Text> {
      (is_met(joined, on) and every each in apart { is_met(each, on) })
        == (is_met(old added, on) and every each in (old groups)[..at] { is_met(each, on) })
    }

    if joined.names.has_any(group.names) { joined = join(group, joined) } else { apart.push(group) }
  }

  apart.push(joined)
  apart
}

fn join(take first: Group, take second: Group) -> Group {
  claim every name: Text {
    result.names.has(name) == ((old first).names.has(name) or (old second).names.has(name))
  }

  claim every on: SpecSet<Text> {
    is_met(result, on) == (is_met(old first, on) and is_met(old second, on))
  }

  first.names.add_all(second.names)
  first.parts.append(second.parts)
  first
}

// Says whether any record satisfies a condition.
pub fn is_possible(condition: Condition) -> Bool {
  claim result == can_be_true(condition)

  var search = Search.new(condition)
  search.is_possible(condition)
}

// A search remembers what it has found impossible. What's left of a count is the same whichever of
// the earlier fields were on, so it would otherwise be tried again for every choice of them.
//
// `begun` is a stack of clusters of fields. The first has all the fields, and there's another for
// each field that's being tried. It only steers which field is next, as ordering.stet explains.
type Search { dead_ends: Set<Condition>, begun: List<Set<Text>> }
  claim every condition in @dead_ends { not can_be_true(condition) }

fn Search.new(condition: Condition) -> Search {
  Search { dead_ends: Set(), begun: [condition.names()] }
}

// A count of half of 200 fields needs about this many. The limit only keeps a long search's memory
// from growing without end, and changes no answer.
const max_dead_ends = 10_000

// Each group is searched by itself, since a dead end in one would otherwise be tried again for
// every combination of the others.
// allow(may-not-terminate): each level fills in a field, so there are no more levels than fields
fn Search.is_possible(edit self, condition: Condition) -> Bool {
  claim result == can_be_true(condition)

  reduced = reduce(condition)
  groups = independent_groups(reduced.rest)
  prove if every group in groups { can_be_true(group) } { can_be_true(condition) } by {
    independent_groups_fit_together(groups)
    prove every on: SpecSet<Text> {
      if is_true(reduced.rest, on) { can_be_true(condition) }
    } by {
      only_mentioned_fields_matter(reduced.rest, on, overridden(on, reduced.fixed))
    }
  }

  groups.all(group => @is_group_possible(group))
}

fn Search.is_group_possible(edit self, group: Condition) -> Bool {
  claim result == can_be_true(group)

  if group is :constant(value) {
    prove is_true(group, SpecSet<Text>()) == value
    return value
  }

  if @dead_ends.has(group) { return false }

  ordering.Step { name, is_on, cluster } = ordering.next_step(group, @begun)
  @begun.push(cluster)

  // The other setting can't do better unless some part of the group asks for it.
  found = @is_possible_with(group, name, is_on)
    or (group.asks_for(name, not is_on) and @is_possible_with(group, name, not is_on))
  prove every on: SpecSet<Text> {
    if is_true(group, on) { found }
  } by {
    prove is_switched(on, if is_on { on.with_key(name) } else { on.without(name) }, name, is_on)
  }

  _ = @begun.pop()
  if not found { @remember(group) }
  found
}

fn Search.remember(edit self, dead_end: Condition) {
  proved require not can_be_true(dead_end)

  if @dead_ends.size >= max_dead_ends { @dead_ends.clear() }
  @dead_ends.add(dead_end)
}

fn Search.is_possible_with(edit self, condition: Condition, name: Str, is_on: Bool) -> Bool {
  claim result == any on: SpecSet<Text> { on.has(name) == is_on and is_true(condition, on) }

  rest = given_one(condition, name, is_on)
  prove every on: SpecSet<Text> {
    is_true(rest, on)
      == is_true(condition, if is_on { on.with_key(name) } else { on.without(name) })
  } by {
    only_mentioned_fields_matter(rest, on, if is_on { on.with_key(name) } else { on.without(name) })
  }

  @is_possible(rest)
}

// Says whether every record that satisfies the premise satisfies the consequence too.
pub fn entails(premise: Condition, consequence: Condition) -> Bool {
  claim every on: SpecSet<Text> {
    if result and is_true(premise, on) { is_true(consequence, on) }
  }

  // Filling in what the premise fixes often leaves a requirement that it states word for word.
  reduced = reduce(premise)
  stated = requirements(reduced.rest)
  requirements(given(consequence, reduced.fixed)).all(part => {
    stated.has(part) or not is_possible(all_of([copy reduced.rest, part.negated()]))
  })
}

// Returns the same condition, without any field that ties its requirements together and yet makes
// no difference to it.
pub fn untied(condition: Condition) -> Condition {
  claim every on: SpecSet<Text> { is_true(result, on) == is_true(condition, on) }
  claim every name: Text {
    if mentions(result, name) { mentions(condition, name) }
  }

  // Each set has the fields of some requirements that are known to belong together.
  var tied = requirements(condition).map(part => part.names()), rest = condition
  for name in condition.names() {
    if tied.count(names => names.has(name)) < 2 { continue }

    if without_field(rest, name) is some(simpler) {
      rest = simpler
    } else {
      joined = Set.of(tied.filter(names => names.has(name)).flat_map(names => names.keys()))
      tied.retain(names => not names.has(name))
      tied.push(joined)
    }
  }

  rest
}

// Returns the same condition without this field, if the field makes no difference to it.
pub fn without_field(condition: Condition, name: Str) -> Condition? {
  claim if result is some(simpler) {
    (every on: SpecSet<Text> { is_true(simpler, on) == is_true(condition, on) })
      and every other: Text {
        if mentions(simpler, other) { mentions(condition, other) and other != name }
      }
  }

  if not can_always_switch(condition, name, true) or not can_always_switch(condition, name, false) {
    return none
  }

  rest = given_one(condition, name, true)
  prove every on: SpecSet<Text> { is_true(rest, on) == is_true(condition, on) } by {
    only_mentioned_fields_matter(rest, on, on.with_key(name))
  }

  rest
}

// Says whether every record that satisfies a condition still does once this field is set.
fn can_always_switch(condition: Condition, name: Str, is_on: Bool) -> Bool {
  claim every before: SpecSet<Text> {
    every after: SpecSet<Text> {
      if result and is_switched(before, after, name, is_on) and is_true(condition, before) {
        is_true(condition, after)
      }
    }
  }

  // The other requirements can't break. A search would show that for "at most 15 of" only by
  // trying every choice of 15.
  at_risk = all_of(requirements(condition).filter(part => part.asks_for(name, not is_on)))
  switched = given_one(at_risk, name, is_on)
  prove every before: SpecSet<Text> {
    every after: SpecSet<Text> {
      if is_switched(before, after, name, is_on) and is_true(condition, before) {
        if before.has(name) == is_on or is_true(switched, before) { is_true(condition, after) }
      }
    }
  } by {
    only_mentioned_fields_matter(switched, before, after)
  }

  entails(given_one(condition, name, not is_on), switched)
}

// Returns the fields that are the same in every record that satisfies a condition.
pub fn constant_fields(condition: Condition) -> Settings {
  claim every on: SpecSet<Text> {
    if is_true(condition, on) { agrees(result, on) }
  }

  claim every name, _ in result { mentions(condition, name) }

  reduced = reduce(condition)
  var fixed = reduced.fixed
  for group in independent_groups(reduced.rest) {
    var search = Search.new(group)
    for name in group.names() {
      if not search.is_possible_with(group, name, true) {
        fixed[name] = false
      } else if not search.is_possible_with(group, name, false) {
        fixed[name] = true
      }
    }
  }

  fixed
}
