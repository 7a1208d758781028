// Names are chosen by looking at one variant's cases. These lemmas show that the legal records say
// the same about which of its fields brings which.
part of designing

proof fn names_follow_the_rules(design: Design, at: Int) {
  require 0 <= at < design.description.variants.size
  claim every case in design.description.variants[at].cases { design.names_well(case) }

  cases = design.description.variants[at].cases
  settings = descriptions.settings_of(cases)
  prove every first: Text {
    every second: Text {
      if decides(cases, first) and decides(cases, second) {
        design.brings(first, second) == naming.brings(settings, first, second)
      }
    }
  } by {
    brings_alike(design, at, first, second)
  }

  prove every case in cases {
    every words: List<Text> {
      if naming.are_words_for(words, case.fixed, settings) { design.are_words_for(words, case) }
    }
  }
}

proof fn brings_alike(design: Design, at: Int, first: Text, second: Text) {
  require 0 <= at < design.description.variants.size

  spec cases = design.description.variants[at].cases

  require decides(cases, first) and decides(cases, second)

  claim design.brings(first, second)
    == naming.brings(descriptions.settings_of(cases), first, second)

  // A legal record is in one of the cases. These steps keep the search short enough to pass in an
  // importer's project too.
  prove every on: SpecSet<Text> {
    if naming.brings(descriptions.settings_of(cases), first, second)
        and is_legal(design.rules, design.kinds, on)
        and on.has(first) {
      on.has(second)
    }
  } by {
    prove case_count(cases, on) == 1
    prove every i, case in cases {
      if agrees(case.fixed, on) { on.has(second) }
    } by {
      prove identical(descriptions.settings_of(cases)[i], case.fixed)
    }
  }

  prove every legal: SpecSet<Text> {
    every on: SpecSet<Text> {
      if design.brings(first, second)
          and is_legal(design.rules, design.kinds, legal)
          and case_count(cases, on) > 0
          and on.has(first) {
        on.has(second)
      }
    }
  } by {
    splice_is_legal(design, at, on, legal)
  }
}

// Takes the fields that these cases decide from one record, and all the others from another.
spec fn spliced(cases: [Case], inside: SpecSet<Text>, outside: SpecSet<Text>) -> SpecSet<Text> {
  claim every name: Text {
    result.has(name) == if decides(cases, name) { inside.has(name) } else { outside.has(name) }
  }

  inside
    .filter(name => decides(cases, name))
    .union(outside.filter(name => not decides(cases, name)))
}

// A legal record stays legal if it's moved to any case of one variant.
proof fn splice_is_legal(design: Design, at: Int, inside: SpecSet<Text>, legal: SpecSet<Text>) {
  require 0 <= at < design.description.variants.size

  spec cases = design.description.variants[at].cases

  require case_count(cases, inside) > 0 and is_legal(design.rules, design.kinds, legal)

  claim is_legal(design.rules, design.kinds, spliced(cases, inside, legal))

  on = spliced(cases, inside, legal)
  prove has_required(design.kinds, on) and agrees(design.description.fixed, on)
  prove every i, variant in design.description.variants {
    every case in variant.cases {
      agrees(case.fixed, on) == agrees(case.fixed, if i == at { inside } else { legal })
    }
  }
}
