// Answers questions about a condition exactly, by searching for a record that satisfies it.
import ./conditions { Condition, all_of }
import ./simplifying { Settings, given_one, reduce, requirements }

type Group { names: Set<Text>, parts: List<Condition> }

// Divides a condition into as many conditions as it can that share no field.
pub fn independent_groups(condition: Condition) -> List<Condition> {
  var groups = List<Group>()
  for part in take requirements(condition) {
    groups = with_group(groups, Group { names: part.names(), parts: [part] })
  }

  groups.map(group => all_of(group.parts))
}

// Adds a group, joining it with each of the others that it shares a field with.
fn with_group(take groups: List<Group>, take added: Group) -> List<Group> {
  var apart = List<Group>(), joined = added
  for group in take groups {
    if joined.names.has_any(group.names) { joined = join(group, joined) } else { apart.push(group) }
  }

  apart.push(joined)
  apart
}

fn join(take first: Group, take second: Group) -> Group {
  first.names.add_all(second.names)
  first.parts.append(second.parts)
  first
}

// Says whether any record satisfies a condition. Each group is searched by itself, since a dead end
// in one would otherwise be tried again for every combination of the others.
pub fn is_possible(condition: Condition) -> Bool {
  independent_groups(reduce(condition).rest).all(group => is_group_possible(group))
}

fn is_group_possible(group: Condition) -> Bool {
  if group is :constant(value) { return value }

  name = most_mentioned(group)
  is_possible(given_one(group, name, true)) or is_possible(given_one(group, name, false))
}

fn most_mentioned(condition: Condition) -> Text {
  var counts = Map<Text, Int>()
  count_mentions(condition, edit counts)
  counts.entry_list().max_by(entry => entry.value)?.key else panic("a simplified group has a field")
}

fn count_mentions(condition: Condition, edit counts: Map<Text, Int>) {
  match condition {
    :constant(_) => {}
    :field(name, _) => counts.increment(name)
    :at_least(_, parts) => for part in parts { count_mentions(part, edit counts) }
  }
}

// Says whether every record that satisfies the premise satisfies the consequence too.
pub fn entails(premise: Condition, consequence: Condition) -> Bool {
  stated = requirements(premise)
  requirements(consequence).all(part => {
    stated.has(part) or not is_possible(all_of([premise, part.negated()]))
  })
}

// Returns the fields that are the same in every record that satisfies a condition.
pub fn constant_fields(condition: Condition) -> Settings {
  reduced = reduce(condition)
  var fixed = reduced.fixed
  for group in independent_groups(reduced.rest) {
    for name in group.names() {
      if not is_possible(given_one(group, name, true)) {
        fixed[name] = false
      } else if not is_possible(given_one(group, name, false)) {
        fixed[name] = true
      }
    }
  }

  fixed
}
