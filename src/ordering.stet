// Chooses what a search tries next. That only changes how long the search takes.
//
// Say that a count spans many members, who each have rules of their own. Once a member's fields are
// all filled in, they leave nothing but the number so far, so the search soon meets a dead end that
// it remembers. But each member that's left half done doubles the number of different dead ends. So
// the search keeps the clusters of fields that it has begun, and finishes the latest one first.
import ./conditions { Condition }

// A field to fill in, the setting to try first, and the cluster that this begins.
pub data Step { name: Text, is_on: Bool, cluster: Set<Text> }

// The first of the clusters has to have all of the condition's fields.
pub fn next_step(condition: Condition, begun: [Set<Text>]) -> Step {
  name = most_mentioned_field(condition, begun)
  widest = widest_count(condition)
  if widest == 0 { return Step { name, is_on: true, cluster: Set() } }

  // A member's own rule may be a count too, but is much narrower than the one that spans them all.
  cluster = linked_to(name, links(condition, widest / 4))
  Step { name, is_on: condition.asks_for(name, true), cluster }
}

// Returns the most mentioned field of the latest cluster that's unfinished. A tie goes by the
// cluster's order, since the condition's own changes as it's simplified.
fn most_mentioned_field(condition: Condition, begun: [Set<Text>]) -> Text {
  var counts = Map<Text, Int>()
  count_mentions(condition, edit counts)
  cluster = begun.last_where(each => each.any(name => counts.has(name)))
    else panic("a simplified group has a field")
  cluster.keys().max_by(name => counts.get(name) else 0) else panic("that cluster has a field")
}

fn count_mentions(condition: Condition, edit counts: Map<Text, Int>) {
  match condition {
    :constant(_) => {}
    :field(name, _) => counts.increment(name)
    :at_least(_, parts) => for part in parts { count_mentions(part, edit counts) }
  }
}

// Returns the most parts that any count in a condition has, or 0. An "and", an "or" and an "at most
// one" don't matter here, since they leave no number to keep track of.
fn widest_count(condition: Condition) -> Size {
  :at_least(needed, parts) = condition else return 0
  var widest = if 1 < needed < parts.size - 1 { parts.size } else { 0 }
  for part in parts { widest = max(widest, widest_count(part)) }
  widest
}

// Takes a condition apart until no piece has a count wider than this, and returns each one's
// fields.
fn links(condition: Condition, max_width: Int) -> List<Set<Text>> {
  :at_least(_, parts) = condition else return []  // A field by itself links nothing.
  if widest_count(condition) <= max_width { return [condition.names()] }
  parts.flat_map(part => links(part, max_width))
}

fn linked_to(name: Str, take unused: List<Set<Text>>) -> Set<Text> {
  var cluster = Set.of<Text>([name])
  while unused.find_where(link => link.has_any(cluster)) is some(at) {
    cluster.add_all(unused.swap_remove(at))
  }

  cluster
}
