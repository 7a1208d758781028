// Works out what's left of a condition once some of its fields are known.
import ./conditions { Condition }

// Says of each of some fields whether it's on.
pub type Settings = Map<Text, Bool>

// A condition, as the fields that it plainly fixes and what it asks of the others.
pub data Reduced { fixed: Settings, rest: Condition }

pub fn matches(settings: Settings, on: Set<Text>) -> Bool {
  settings.all((name, is_on) => on.has(name) == is_on)
}

pub fn merged(take settings: Settings, more: Settings) -> Settings {
  for name, is_on in more { settings[name] = is_on }
  settings
}

// Fills in these settings. The result is either a constant or has no constants in it.
pub fn given(condition: Condition, settings: Settings) -> Condition {
  match condition {
    :constant(_) => condition
    :field(name, is_on) => {
      setting = settings.get(name) else return condition
      :constant(setting == is_on)
    }
    :at_least(needed, parts) => {
      var open = List<Condition>(), met = 0
      for part in parts {
        simpler = given(part, settings)
        if simpler is :constant(value) { met += Int(value) } else { open.push(simpler) }
      }

      if met >= needed { :constant(true) } else { conditions.at_least(needed - met, open) }
    }
  }
}

pub fn given_one(condition: Condition, name: Str, is_on: Bool) -> Condition {
  var settings = Settings()
  settings[name] = is_on
  given(condition, settings)
}

// Takes a condition apart at each outer "and".
pub fn requirements(condition: Condition) -> List<Condition> {
  if condition is :at_least(needed, parts) and needed == parts.size {
    parts.flat_map(part => requirements(part))
  } else {
    [condition]
  }
}

// Fills in each field that's a requirement by itself, until there are none. A field that's only
// fixed by several requirements together stays in the rest.
pub fn reduce(condition: Condition) -> Reduced {
  var fixed = Settings(), rest = given(condition, fixed)
  loop {
    var found = Settings()
    add_required_fields(rest, edit found)
    if found.is_empty() { return Reduced { fixed, rest } }

    rest = given(rest, found)
    fixed = merged(fixed, found)
  }
}

// If a field is required both ways, either setting will do, since filling it in gives false.
fn add_required_fields(condition: Condition, edit found: Settings) {
  match condition {
    :constant(_) => {}
    :field(name, is_on) => found[name] = is_on
    :at_least(needed, parts) => if needed == parts.size {
      for part in parts { add_required_fields(part, edit found) }
    }
  }
}
