// The terms in which Design.new makes its claims.
part of designing

// Says that every legal record that has the first field on has the second on too.
spec fn Design.brings(self, first: Text, second: Text) -> Bool {
  every on: SpecSet<Text> {
    if is_legal(@rules, @kinds, on) and on.has(first) { on.has(second) }
  }
}

// Says that these words are fields that the case turns on, that they bring all the others and none
// that it turns off, and that none of them brings another.
spec fn Design.are_words_for(self, words: [Text], case: Case) -> Bool {
  (every word in words { case.fixed.get(word) == true and words.count_of(word) == 1 })
    and (every name, is_on in case.fixed {
      is_on == any word in words { @brings(word, name) }
    })
    and every word in words {
      every other in words { other == word or not @brings(other, word) }
    }
}

spec fn Design.names_well(self, case: Case) -> Bool {
  any words: List<Text> {
    naming.spells(case.name, words) and @are_words_for(words, case)
  }
}
