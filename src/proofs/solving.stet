// Lemmas that build a record, to show that a search which succeeds has found one.
part of solving

spec fn are_true(groups: [Condition], on: SpecSet<Text>) -> Bool {
  every group in groups { is_true(group, on) }
}

spec fn can_all_be_true(groups: [Condition]) -> Bool {
  any on: SpecSet<Text> { are_true(groups, on) }
}

proof fn independent_groups_fit_together(groups: [Condition]) {
  require are_independent(groups) and every group in groups { can_be_true(group) }
  claim can_all_be_true(groups)

  if groups.last() is some(last) {
    earlier = groups[..groups.size - 1]
    independent_groups_fit_together(earlier)
    prove every first: SpecSet<Text> {
      every second: SpecSet<Text> {
        if are_true(earlier, first) and is_true(last, second) { can_all_be_true(groups) }
      }
    } by {
      splice(groups, first, second)
    }
  } else {
    prove are_true(groups, SpecSet<Text>())
  }
}

// Takes the last group's fields from the second record, and all the others from the first.
proof fn splice(groups: [Condition], first: SpecSet<Text>, second: SpecSet<Text>) {
  require are_independent(groups) and groups.size > 0
  require are_true(groups[..groups.size - 1], first) and is_true(groups[groups.size - 1], second)
  claim can_all_be_true(groups)

  last = groups[groups.size - 1]
  spliced = first
    .filter(name => not mentions(last, name))
    .union(second.filter(name => mentions(last, name)))
  prove every at, group in groups { is_true(group, spliced) } by {
    only_mentioned_fields_matter(group, spliced, if at == groups.size - 1 { second } else { first })
  }

  // This is the record that the claim says exists.
  prove are_true(groups, spliced)
}
