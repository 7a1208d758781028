// The terms in which Design.new makes its claims.
part of designing

spec fn Design.is_made_of(self, fields: [Field], rules: [Text]) -> Bool {
  @rules.map(rule => rule.text) == rules
    and @kinds.size == fields.size
    and every field in fields { @kinds.get(field.name) == field.kind }
}

// Says that a field that no rule mentions is shared by all the cases, just as it was declared.
spec fn Design.shares_unmentioned_fields(self, fields: [Field]) -> Bool {
  every field in fields {
    is_mentioned(@rules, field.name) or @description.shared.has(field)
  }
}

// Says the same of one that's only in counts such as "at most 2 of (a, b)", unless it's listed.
spec fn Design.shares_fields_in_no_condition(self, fields: [Field], split_on: [Text]) -> Bool {
  every field in fields {
    is_in_a_condition(@rules, field.name)
      or split_on.has(field.name)
      or @description.shared.has(field)
  }
}

// Says that no case's name hides anything, or has a needless field.
spec fn Design.names_cases_well(self) -> Bool {
  every variant in @description.variants {
    every case in variant.cases { @names_well(case) }
  }
}

// Says that every legal record that has the first field on has the second on too.
spec fn Design.brings(self, first: Text, second: Text) -> Bool {
  every on: SpecSet<Text> {
    if is_legal(@rules, @kinds, on) and on.has(first) { on.has(second) }
  }
}

// Says that these words are fields that the case turns on, that they bring all the others and none
// that it turns off, and that none of them brings another.
spec fn Design.are_words_for(self, words: [Text], case: Case) -> Bool {
  (every word in words { case.fixed.get(word) == true and words.count_of(word) == 1 })
    and (every name, is_on in case.fixed {
      is_on == any word in words { @brings(word, name) }
    })
    and every word in words {
      every other in words { other == word or not @brings(other, word) }
    }
}

spec fn Design.names_well(self, case: Case) -> Bool {
  any words: List<Text> {
    naming.spells(case.name, words) and @are_words_for(words, case)
  }
}
