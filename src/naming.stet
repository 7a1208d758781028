// Chooses names for cases and variants.
import ./simplifying { Settings }
import ./splitting { splits_on }

// Says that every record of these cases that has the first field on has the second on too.
pub spec fn brings(cases: [Settings], first: Text, second: Text) -> Bool {
  every case in cases { brings_in(case, first, second) }
}

// The same for one case. The claim says how to tell that from its settings.
spec fn brings_in(case: Settings, first: Text, second: Text) -> Bool {
  opaque

  // Stet infers this limit here, but not when it proves the claim again in an importer's project.
  require first.size <= Size.max_items()
  claim result == (first == second or case.get(first) == false or case.get(second) == true)

  // Of the case's records with the first field on, this has the fewest others on.
  spec fewest = SpecSet.of(case.keys()).filter(name => case.get(name) == true).with_key(first)
  prove if case.get(first) != false {
    fewest.has(first) and every name, is_on in case { fewest.has(name) == is_on }
  }

  every on: SpecSet<Text> {
    if on.has(first) and every name, is_on in case { on.has(name) == is_on } { on.has(second) }
  }
}

// Says that a table has just which of these fields brings which.
spec fn are_companions(
  companions: Map<Text, Set<Text>>,
  cases: [Settings],
  fields: [Text],
) -> Bool {
  every first in fields {
    companions.has(first) and every second in fields {
      companions[first].has(second) == brings(cases, first, second)
    }
  }
}

// Says that a name is these words joined with `_`, or is "plain" if there are none.
pub spec fn spells(name: Text, words: [Text]) -> Bool {
  is_form_of(name, if words.is_empty() { "plain" } else { words.join("_") })
}

// Says that a name is the wanted one, with or without a number after it.
spec fn is_form_of(name: [u8], wanted: [u8]) -> Bool {
  name == wanted or any number: Int {
    number >= 2 and name == wanted + "_" + signed_decimal(number)
  }
}

// Says that these words hide nothing that the case turns on, and that none of them is needless.
pub spec fn are_words_for(words: [Text], case: Settings, cases: [Settings]) -> Bool {
  (every word in words { case.get(word) == true and words.count_of(word) == 1 })
    and (every name, is_on in case {
      if is_on {
        any word in words { brings(cases, word, name) }
      }
    })
    and every word in words {
      every other in words { other == word or not brings(cases, other, word) }
    }
}

pub spec fn is_name_for(name: Text, case: Settings, cases: [Settings]) -> Bool {
  any words: List<Text> { spells(name, words) and are_words_for(words, case, cases) }
}

// Names each case after the fields that it turns on, such as "paid_cancelled". A field that another
// of them brings is left out, so "shipped" stands for "shipped, paid and tracked". Of two fields
// that bring each other, the name has the one that's earlier in `preferred`.
internal fn case_names(cases: [Settings], preferred: [Text]) -> List<Text> {
  proved require every name: Text {
    if splits_on(cases, name) { preferred.count_of(name) == 1 }
  }

  claim result.size == cases.size
  claim every at, name in result { is_name_for(name, cases[at], cases) }
  claim every j, name in result { not result[..j].has(name) }

  turned_on = preferred.filter(name => cases.any(case => case.get(name) == true))
  companions = companions_in(cases, turned_on)
  var names = List<Text>()
  for case in cases {
    on = turned_on.filter(field => case.get(field) == true)
    words = name_words(on, companions, proof_only(cases))
    name = unused(if words.is_empty() { "plain" } else { words.join("_") }, names)
    prove are_words_for(words, case, cases)
    names.push(name)
  }

  names
}

// Leaves out each field that another brings. Of two that bring each other, the earlier one stays.
fn name_words(
  on: [Text],
  companions: Map<Text, Set<Text>>,
  cases: ProofOnly<[Settings]>,
) -> List<Text> {
  proved require are_companions(companions, cases, on)
  claim every word in result { on.has(word) and result.count_of(word) <= on.count_of(word) }

  // A name hides nothing.
  claim every name in on {
    any word in result { brings(cases, word, name) }
  }

  // No field in a name is brought by another that's in it.
  claim every word in result {
    every other in result { other == word or not brings(cases, other, word) }
  }

  var words = copy on
  for at, word in reverse on {
    invariant every each in words { on.has(each) }
    invariant every done in on[at..] {
      every other in words {
        other == done or not (words.has(done) and brings(cases, other, done))
      }
    }

    if words.any(other => other != word and companions[other].has(word)) {
      words.retain(other => other != word)
    }
  }

  words
}

// Returns, for each field, those that it brings.
fn companions_in(cases: [Settings], fields: [Text]) -> Map<Text, Set<Text>> {
  claim are_companions(result, cases, fields)

  var companions = Map<Text, Set<Text>>()
  for name in fields {
    var brought = Set.of(fields)
    for at, case in cases {
      invariant every other in fields { brought.has(other) == brings(cases[..at], name, other) }

      // A case that leaves the field free has records with it on, too.
      if case.get(name) != false {
        brought.retain(other => other == name or case.get(other) == true)
      }
    }

    companions[name] = brought
  }

  companions
}

// In Stet, these can name a field but not a case.
const reserved: List<Text> = ["none", "some"]

// Returns the wanted name, with a number after it if it's taken or reserved.
pub fn unused(wanted: Str, taken: [Text]) -> Text {
  claim not taken.has(result) and not reserved.has(result)
  claim is_form_of(result, wanted)

  var name: Text = wanted, number = 1
  while taken.has(name) or reserved.has(name) {
    number += 1
    name = "{wanted}_{number}"
  }

  name
}

const type_punctuation = ascii_set_where(c => not (c.is_letter() or c.is_digit() or "_.".has(c)))

// Lists the names in a type, such as "Map", "Text" and "Job" in "Map<Text, Job?>". A name that has
// a module's before it stays in one piece, since it can't clash.
pub fn type_words(type_name: Str) -> List<Text> {
  type_name.split_in(type_punctuation).filter(word => not word.is_empty()).map(word => "{word}")
}

// Turns "gift_state" into "GiftState".
pub fn pascal_case(name: Str) -> Text { name.split('_').map(word => capitalized(word)).join("") }

fn capitalized(word: Str) -> Text {
  initial = word.first_bytes(1)
  initial.upper_ascii() + word[initial.size..]
}
