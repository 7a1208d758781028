// Records as data, and what can be wrong with one.
import ./descriptions { Kind, remaining }
import ./simplifying { Settings }

// A record of the old type. V is whatever the caller keeps a field's value in.
pub data Record<V: Owned + Copy> {
  flags: Set<Text> = Set(),      // The flags that are true.
  values: Map<Text, V> = Map(),  // The other fields that have a value.
}

pub type Problem =
  | unexpected_flag(Text)
  | unexpected_value(Text)
  | missing_value(Text)
  | broken_rule(Text)

Problem is Shown {
  fn text(self) -> Text {
    match self {
      :unexpected_flag(name) => "has an unexpected flag {name}"
      :unexpected_value(name) => "has an unexpected value for {name}"
      :missing_value(name) => "has no value for {name}"
      :broken_rule(rule) => "breaks \"{rule}\""
    }
  }
}

pub fn listed(problems: [Problem]) -> Text { problems.map(problem => "{problem}").join(", and ") }

// Returns the names of the fields that are on.
pub fn Record.on(self) -> Set<Text> {
  var on = @flags
  for name, _ in @values { on.add(name) }
  on
}

// Compares some flags and values with the fields that remain once `fixed` is known.
pub fn field_problems<V: Owned + Copy>(
  flags: Set<Text>,
  values: Map<Text, V>,
  kinds: Map<Text, Kind>,
  fixed: Settings,
) -> List<Problem> {
  var problems = List<Problem>()
  for name in flags {
    if kind_of(name, kinds, fixed) is not some(:flag) { problems.push(:unexpected_flag(name)) }
  }

  for name, _ in values {
    if kind_of(name, kinds, fixed) is none | some(:flag) { problems.push(:unexpected_value(name)) }
  }

  for name, kind in kinds {
    if remaining(kind, fixed.get(name)) is some(:required) and not values.has(name) {
      problems.push(:missing_value(name))
    }
  }

  problems
}

fn kind_of(name: Str, kinds: Map<Text, Kind>, fixed: Settings) -> Kind? {
  remaining(try kinds.get(name), fixed.get(name))
}
