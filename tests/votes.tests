// Designs that count the votes of many members, each of whom has rules of their own.
import random
import variants { Design, flag }
import ./helpers { numbered }

fn design(names: [Text], rules: List<Text>) -> Design {
  Design.new("Ballot", names.map(name => flag(name)), rules, max_cases: 100)
}

fn yes_and_no(members: Size) -> List<Text> { numbered("yes", members) + numbered("no", members) }

fn rules_asking_for(needed: Int, members: Size) -> List<Text> {
  List.filled_by(members, i => "not (yes{i} and no{i})")
    + ["at least {needed} of ({yes_and_no(members).join(", ")})"]
}

// A search through every way to vote runs out of time.
test "a count that's one too high is a contradiction of all the rules" {
  members = each(24, 40)
  rules = rules_asking_for(members + 1, members)
  expect design(yes_and_no(members), rules) fails :contradiction(rules)
}

test "one that can just be met has too many cases" {
  expect design(yes_and_no(24), rules_asking_for(24, 24)) fails :too_many_cases(100)
}

// Says in one of several ways that a member casts at most one of these votes.
fn one_vote(wording: Int, own: [Text]) -> List<Text> {
  if wording == 0 { return ["at most one of ({own.join(", ")})"] }

  var rules = List<Text>()
  for at, first in own {
    for second in own[..at] {
      rules.push(
        if wording == 1 { "not ({first} and {second})" } else { "if {first} then not ({second})" }
      )
    }
  }

  rules
}

// Asks in one of several ways for one more vote than there are members.
fn too_many_votes(wording: Int, cast: [Text], members: Size) -> List<Text> {
  count = "{members + 1} of ({cast.join(", ")})"
  match wording {
    0 => ["at least {count}"]
    1 => ["exactly {count}"]
    2 => ["is_open", "if is_open then at least {count}"]
    else => {
      half = members / 2
      [
        "at least {half} of ({cast.filter(vote => vote.contains("yes")).join(", ")})",
        "at least {members + 1 - half} of ({cast.filter(vote => not vote.contains("yes")).join(", ")})",
      ]
    }
  }
}

// A vote may be a flag that's off, which makes the slip a count that's one too low.
test "so is any such slip, whatever its wording and order" {
  (count_wording, member_wording) = (each(0..4), each(0..3))
  var rng = random.new(u64(3 * count_wording + member_wording))
  members = 20
  choices = ["yes", "no", "blank"][..2 + rng.below(2)].map(choice => "{choice}")
  names = choices.flat_map(choice => numbered(choice, members))
  sign = ["", "not "][rng.below(2)]

  var cast = names.map(name => sign + name)
  rng.shuffle(edit cast)
  var needed = too_many_votes(count_wording, cast, members), needless = List<Text>()
  for i in 0..members {
    needed += one_vote(member_wording, choices.map(choice => "{sign}{choice}{i}"))
    if rng.below(3) == 0 { needless.push("if {sign}yes{i} then is_counted") }
  }

  var rules = needed + needless
  rng.shuffle(edit rules)
  conflict = rules.filter(rule => needed.has(rule))
  expect design(names + ["is_open", "is_counted"], rules) fails :contradiction(conflict)
}
