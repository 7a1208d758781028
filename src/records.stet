// Records as data, and what can be wrong with one.
import ./conditions { are_same }
import ./descriptions { Kind, kind_of }
import ./simplifying { Settings }

// A record of the old type. V is whatever the caller keeps a field's value in.
pub data Record<V: Owned + Copy> {
  flags: Set<Text> = Set(),      // The flags that are true.
  values: Map<Text, V> = Map(),  // The other fields that have a value.
}

pub type Problem =
  | unexpected_flag(Text)
  | unexpected_value(Text)
  | missing_value(Text)
  | broken_rule(Text)

Problem is Shown {
  fn text(self) -> Text {
    match self {
      :unexpected_flag(name) => "has an unexpected flag {name}"
      :unexpected_value(name) => "has an unexpected value for {name}"
      :missing_value(name) => "has no value for {name}"
      :broken_rule(rule) => "breaks \"{rule}\""
    }
  }
}

// A record that fits no case. Its index is its position in the list that was checked, from 0.
pub data Misfit { index: Size, problems: List<Problem> }

Misfit is Shown {
  fn text(self) -> Text { "record {@index} {listed(@problems)}" }
}

pub data IllegalRecord { problems: List<Problem> }

IllegalRecord is Shown {
  fn text(self) -> Text { "the record {listed(@problems)}" }
}

pub fn listed(problems: [Problem]) -> Text { problems.map(problem => "{problem}").join(", and ") }

// The names of the fields that are on.
pub spec fn Record.fields_on(self) -> SpecSet<Text> {
  claim every name: Text { result.has(name) == (@flags.has(name) or @values.has(name)) }

  SpecSet.of(@flags.keys()).union(SpecSet.of(@values.keys()))
}

// The same, for code.
pub fn Record.on(self) -> Set<Text> {
  claim are_same(@fields_on(), result)

  var on = @flags
  for name, _ in @values { on.add(name) }
  on
}

// Says that each flag and value is for a field of that kind, and that no required one is missing.
pub spec fn is_well_formed<V: Owned + Copy>(
  flags: Set<Text>,
  values: Map<Text, V>,
  kinds: Map<Text, Kind>,
) -> Bool {
  (every name in flags { kinds.get(name) is some(:flag) })
    and (every name, _ in values { kinds.get(name) is some(:optional) | some(:required) })
    and every name, kind in kinds {
      if kind is :required { values.has(name) }
    }
}

// Says that no fixed flag is stored, and that each fixed optional field has a value just if it's
// on.
pub spec fn respects<V: Owned + Copy>(
  flags: Set<Text>,
  values: Map<Text, V>,
  kinds: Map<Text, Kind>,
  fixed: Settings,
) -> Bool {
  every name, is_on in fixed {
    not flags.has(name) and if kinds.get(name) is some(:optional) { values.has(name) == is_on }
  }
}

// Compares some flags and values with the fields that remain once `fixed` is known.
pub fn field_problems<V: Owned + Copy>(
  flags: Set<Text>,
  values: Map<Text, V>,
  kinds: Map<Text, Kind>,
  fixed: Settings,
) -> List<Problem> {
  claim result.is_empty()
    == (is_well_formed(flags, values, kinds) and respects(flags, values, kinds, fixed))

  stray_flags = flags.keys().filter(name => kind_of(name, kinds, fixed) is not some(:flag))
  stray_values = values.keys().filter(name => kind_of(name, kinds, fixed) is none | some(:flag))
  missing = kinds.keys()
    .filter(name => kind_of(name, kinds, fixed) is some(:required) and not values.has(name))

  stray_flags.map(name => Problem.unexpected_flag(name))
    + stray_values.map(name => Problem.unexpected_value(name))
    + missing.map(name => Problem.missing_value(name))
}
