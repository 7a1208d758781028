// Chooses names for cases and variants.
import ./simplifying { Settings }

// Names each case after the fields that it turns on, such as "paid_cancelled". A field that always
// comes with another of them is left out, so "shipped" stands for "shipped, paid and tracked". Of
// two fields that always come together, the name has the one that's earlier in `preferred`.
pub fn case_names(cases: [Settings], preferred: [Text]) -> List<Text> {
  claim result.size == cases.size
  claim every j, name in result { not result[..j].has(name) }

  companions = companions_in(cases)
  var names = List<Text>()
  for case in cases {
    var words = preferred.filter(name => case.get(name) == true)
    for word in words.reversed() {
      if words.any(other => other != word and companions[other].has(word)) {
        words.retain(other => other != word)
      }
    }

    names.push(unused(if words.is_empty() { "plain" } else { words.join("_") }, names))
  }

  names
}

// Returns, for each field, those that are on in all of the cases that turn it on.
fn companions_in(cases: [Settings]) -> Map<Text, Set<Text>> {
  var companions = Map<Text, Set<Text>>()
  for case in cases {
    on = Set.of(case.filter((_, is_on) => is_on).keys())
    for name in on { companions.get_or_insert_by(name, () => on).retain_all(on) }
  }

  companions
}

// Returns the wanted name, with a number after it if it's taken.
pub fn unused(wanted: Str, taken: [Text]) -> Text {
  claim not taken.has(result)

  var name: Text = wanted, number = 1
  while taken.has(name) {
    number += 1
    name = "{wanted}_{number}"
  }

  name
}

// Turns "gift_state" into "GiftState".
pub fn pascal_case(name: Str) -> Text { name.split('_').map(word => capitalized(word)).join("") }

fn capitalized(word: Str) -> Text {
  initial = word.first_bytes(1)
  initial.upper_ascii() + word[initial.size..]
}
