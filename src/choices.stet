// Rules that list the alternatives that a record chooses from, and when to split on those first.
//
// Say that a field makes no difference to one alternative. If that field is split on first, the
// alternative is worked out on both sides of the split. That doubles the time, and it may come out
// in two ways that can't be joined again. So the alternatives are split off first, one at a time.
import ./conditions { Condition, mentions }
import ./simplifying { given, given_one }
import ./solving { without_field }

// A whole rule that's "exactly one of" or "at most one of" some fields, which are its alternatives.
pub data Choice { alternatives: List<Text>, can_be_none: Bool }

// Returns the alternative to split on in place of this field, or none if the field needn't wait.
pub fn alternative_before(name: Str, condition: Condition, choices: [Choice]) -> Text? {
  claim if result is some(alternative) { mentions(condition, alternative) }

  open = open_choices(condition, choices)
  if not has_to_wait(name, condition, open) { return none }

  // This is from the first choice, whichever one the field waits for. An alternative of "at most
  // one of" may itself make no difference to another choice's, and would then split it needlessly.
  // One of "exactly one of" always makes a difference, since switching it alone breaks its rule.
  open[0].alternatives[0]
}

// Returns the choices that have two or more alternatives left, with "exactly one of" first.
fn open_choices(condition: Condition, choices: [Choice]) -> List<Choice> {
  claim every choice in result {
    every alternative in choice.alternatives { mentions(condition, alternative) }
  }

  names = condition.names()
  choices
    .map(choice => Choice {
      ..choice,
      alternatives: choice.alternatives.filter(each => names.has(each)),
    })
    .filter(choice => choice.alternatives.size > 1)
    .sorted_by(choice => choice.can_be_none)
}

// A field that's an alternative itself only waits for the choices that come before its own.
fn has_to_wait(name: Str, condition: Condition, open: [Choice]) -> Bool {
  for choice in open {
    if choice.alternatives.has(name) { return false }
    if is_free_in_an_alternative(name, condition, choice) { return true }
  }

  false
}

// Says whether a field makes no difference to one of the alternatives, or to having none of them.
fn is_free_in_an_alternative(name: Str, condition: Condition, choice: Choice) -> Bool {
  all_off = Map.of(choice.alternatives, each => (each, false))
  choice.alternatives.any(each => without_field(given_one(condition, each, true), name) is not none)
    or (choice.can_be_none and without_field(given(condition, all_off), name) is not none)
}
