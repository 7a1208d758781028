// Designs that count the votes of many members, each of whom has rules of their own.
import variants { Design, flag }

fn design(names: [Text], rules: List<Text>) -> Design {
  Design.new("Ballot", names.map(name => flag(name)), rules, max_cases: 100)
}

fn votes(choice: Str, members: Size) -> List<Text> { List.filled_by(members, i => "{choice}{i}") }

fn yes_and_no(members: Size) -> List<Text> { votes("yes", members) + votes("no", members) }

fn rules_asking_for(needed: Int, members: Size) -> List<Text> {
  List.filled_by(members, i => "not (yes{i} and no{i})")
    + ["at least {needed} of ({yes_and_no(members).join(", ")})"]
}

// A search through every way to vote runs out of time.
test "a count that's one too high is a contradiction of all the rules" {
  members = each(24, 40)
  rules = rules_asking_for(members + 1, members)
  expect design(yes_and_no(members), rules) fails :contradiction(rules)
}

test "one that can just be met has too many cases" {
  expect design(yes_and_no(24), rules_asking_for(24, 24)) fails :too_many_cases(100)
}
