// Chooses names for cases and variants.
import ./simplifying { Settings }

// Says that every record of these cases that has the first field on has the second on too.
spec fn brings(cases: [Settings], first: Text, second: Text) -> Bool {
  every case in cases { brings_in(case, first, second) }
}

// The same for one case. The claim says how to tell that from its settings.
spec fn brings_in(case: Settings, first: Text, second: Text) -> Bool {
  opaque

  claim result == (first == second or case.get(first) == false or case.get(second) == true)

  // Of the case's records with the first field on, this has the fewest others on.
  spec fewest = SpecSet.of(case.keys()).filter(name => case.get(name) == true).with_key(first)
  prove if case.get(first) != false {
    fewest.has(first) and every name, is_on in case { fewest.has(name) == is_on }
  }

  every on: SpecSet<Text> {
    if on.has(first) and every name, is_on in case { on.has(name) == is_on } { on.has(second) }
  }
}

// Says that a table has just which of these fields brings which.
spec fn are_companions(
  companions: Map<Text, Set<Text>>,
  cases: [Settings],
  fields: [Text],
) -> Bool {
  every first in fields {
    companions.has(first) and every second in fields {
      companions[first].has(second) == brings(cases, first, second)
    }
  }
}

// Names each case after the fields that it turns on, such as "paid_cancelled". A field that another
// of them brings is left out, so "shipped" stands for "shipped, paid and tracked". Of two fields
// that bring each other, the name has the one that's earlier in `preferred`.
pub fn case_names(cases: [Settings], preferred: [Text]) -> List<Text> {
  claim result.size == cases.size
  claim every j, name in result { not result[..j].has(name) }

  turned_on = preferred.filter(name => cases.any(case => case.get(name) == true))
  companions = companions_in(cases, turned_on)
  var names = List<Text>()
  for case in cases {
    on = turned_on.filter(name => case.get(name) == true)
    words = name_words(on, companions, proof_only(cases))
    names.push(unused(if words.is_empty() { "plain" } else { words.join("_") }, names))
  }

  names
}

// Leaves out each field that another brings. Of two that bring each other, the earlier one stays.
fn name_words(
  on: [Text],
  companions: Map<Text, Set<Text>>,
  cases: ProofOnly<[Settings]>,
) -> List<Text> {
  proved require are_companions(companions, cases, on)
  claim every word in result { on.has(word) }

  // A name hides nothing.
  claim every name in on {
    any word in result { brings(cases, word, name) }
  }

  // No field in a name is brought by another that's in it.
  claim every word in result {
    every other in result { other == word or not brings(cases, other, word) }
  }

  var words = copy on
  for at, word in reverse on {
    invariant every each in words { on.has(each) }
    invariant every done in on[at..] {
      every other in words {
        other == done or not (words.has(done) and brings(cases, other, done))
      }
    }

    if words.any(other => other != word and companions[other].has(word)) {
      words.retain(other => other != word)
    }
  }

  words
}

// Returns, for each field, those that it brings.
fn companions_in(cases: [Settings], fields: [Text]) -> Map<Text, Set<Text>> {
  claim are_companions(result, cases, fields)

  var companions = Map<Text, Set<Text>>()
  for name in fields {
    var brought = Set.of(fields)
    for at, case in cases {
      invariant every other in fields { brought.has(other) == brings(cases[..at], name, other) }

      // A case that leaves the field free has records with it on, too.
      if case.get(name) != false {
        brought.retain(other => other == name or case.get(other) == true)
      }
    }

    companions[name] = brought
  }

  companions
}

// In Stet, these can name a field but not a case.
const reserved: List<Text> = ["none", "some"]

// Returns the wanted name, with a number after it if it's taken or reserved.
pub fn unused(wanted: Str, taken: [Text]) -> Text {
  claim not taken.has(result) and not reserved.has(result)

  var name: Text = wanted, number = 1
  while taken.has(name) or reserved.has(name) {
    number += 1
    name = "{wanted}_{number}"
  }

  name
}

const type_punctuation = ascii_set_where(c => not (c.is_letter() or c.is_digit() or "_.".has(c)))

// Lists the names in a type, such as "Map", "Text" and "Job" in "Map<Text, Job?>". A name that has
// a module's before it stays in one piece, since it can't clash.
pub fn type_words(type_name: Str) -> List<Text> {
  type_name.split_in(type_punctuation).filter(word => not word.is_empty()).map(word => "{word}")
}

// Turns "gift_state" into "GiftState".
pub fn pascal_case(name: Str) -> Text { name.split('_').map(word => capitalized(word)).join("") }

fn capitalized(word: Str) -> Text {
  initial = word.first_bytes(1)
  initial.upper_ascii() + word[initial.size..]
}
