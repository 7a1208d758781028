import ./samples { combinations }

const abc: List<Text> = ["a", "b", "c"]

// The records that a rule allows, each written as the fields that are on, or "-" for none.
fn allowed(rule: Str) -> Text {
  condition = parse(rule, Set.of(abc)).condition
  combinations(abc)
    .filter(on => condition.holds(on))
    .map(on => if on.is_empty() { "-" } else { on.keys().join("") })
    .join(" ")
}

test allowed {
  "a"                                    => "a ab ac abc"
  "not a"                                => "- b c bc"
  "not not a"                            => "a ab ac abc"
  "a and b and c"                        => "abc"
  "a or b and c"                         => "a ab ac bc abc"
  "(a or b) and c"                       => "ac bc abc"
  "not a and b"                          => "b bc"
  "not (a and b)"                        => "- a b c ac bc"
  "if a then b"                          => "- b ab c bc abc"
  "a only when b"                        => "- b ab c bc abc"
  "if a or b then c"                     => "- c ac bc abc"
  "a exactly when b"                     => "- ab c abc"
  "a exactly when b or c"                => "- ab ac abc"
  "if a then (b exactly when c)"         => "- a b c bc abc"
  "at most one of (a, b, c)"             => "- a b c"
  "exactly one of (a, b, c)"             => "a b c"
  "at least 2 of (a, b, c)"              => "ab ac bc abc"
  "exactly 0 of (a, b)"                  => "- c"
  "exactly 4 of (a, b, c)"               => ""
  "exactly one of (a and b, not c)"      => "- a b abc"
  "a exactly when exactly one of (b, c)" => "- ab ac bc"
  "\n'a'\tand \"b\" "                    => "ab abc"
}

fn complaint(rule: Str) -> Text {
  _ = parse(rule, Set.of(abc)) catch e { return "{e.column}: {e.message}" }
  "accepted"
}

test complaint {
  ""                                    => "1: expected a field"
  "a and"                               => "6: expected a field"
  "a and  typo"                         => "8: there is no field named typo"
  "at least 0 of (typo)"                => "16: there is no field named typo"
  "if a b"                              => "6: expected \"then\""
  "at most many of (a)"                 => "9: expected a count, such as one or 2"
  "at most 99999999999999999999 of (a)" => "9: expected a count, such as one or 2"
  "at most one (a)"                     => "13: expected \"of\""
}

test "a rule that's unfinished, or could be read in two ways, is refused" {
  rule = each("(a", "a)", "'a", "a b", "a only when b only when c", "if a then b exactly when c")
  expect parse(rule, Set.of(abc)) fails ParseError { .. }
}

test "a name may start like a keyword, and any other can be quoted" {
  names: List<Text> = ["notes", "at", "only", "not", "größe", "driver's id"]
  rule = `notes and at and only and 'not' and 'größe' and "driver's id"`
  expect parse(rule, Set.of(names)).condition.names().keys() == names
}

test "deep nesting is read until it would threaten the stack" {
  expect allowed("(".repeat(400) + "a" + ")".repeat(400)) == allowed("a")
  expect complaint(each("(", "not ").repeat(100_000)).ends_with("the rule is nested too deeply")
}

fn names_in(rule: Str) -> Text { parse(rule, Set.of(abc)).mentioned.keys().join(" ") }

// A name counts even where it makes no difference.
test names_in {
  "b or not b"                    => "b"
  `if 'c' then "a"`               => "c a"
  "at most 2 of (a, b)"           => "a b"
  "c and not at least 2 of ((a))" => "c a"
}

fn alternatives_in(rule: Str) -> Text {
  choice = parse(rule, Set.of(abc)).choice else return "no choice"
  choice.alternatives.join(" ") + if choice.can_be_none { " or none" } else { "" }
}

test alternatives_in {
  "exactly one of (b, a, c)"                      => "b a c"
  "((exactly 1 of ((a), 'b', a)))\n"              => "a b"
  "at most one of (a, b)"                         => "a b or none"
  "exactly one of (not not a, at least 1 of (b))" => "a b"
  "not (a and b)"                                 => "no choice"
  "not not exactly one of (a, b)"                 => "no choice"
  "at least 1 of (exactly one of (a, b))"         => "no choice"
  "c and exactly one of (a, b)"                   => "no choice"
  "exactly one of (a, b) only when c"             => "no choice"
  "exactly one of (a, b) exactly when c"          => "no choice"
  "at least one of (a, b)"                        => "no choice"
  "at most 2 of (a, b, c)"                        => "no choice"
  "exactly one of (a, not b)"                     => "no choice"
  "exactly one of (a, b and c)"                   => "no choice"
  "(exactly one of (a, b)) or c"                  => "no choice"
  "if c then exactly one of (a, b)"               => "no choice"
}
