// Works out what's left of a condition once some of its fields are known.
import ./conditions { Condition, are_same, is_true, mentions }

// Says of each of some fields whether it's on.
pub type Settings = Map<Text, Bool>

// A condition, as the fields that it plainly fixes and what it asks of the others.
pub data Reduced { fixed: Settings, rest: Condition }

pub spec fn agrees(settings: Settings, on: SpecSet<Text>) -> Bool {
  every name, is_on in settings { on.has(name) == is_on }
}

// The record that agrees with these settings, and is otherwise the same as this one.
pub spec fn overridden(on: SpecSet<Text>, settings: Settings) -> SpecSet<Text> {
  claim every name: Text { result.has(name) == (settings.get(name) else on.has(name)) }

  on.union(SpecSet.of(settings.keys())).filter(name => settings.get(name) != false)
}

pub fn matches(settings: Settings, on: Set<Text>) -> Bool {
  claim every same: SpecSet<Text> {
    if are_same(same, on) { result == agrees(settings, same) }
  }

  settings.all((name, is_on) => on.has(name) == is_on)
}

pub fn merged(take settings: Settings, more: Settings) -> Settings {
  claim every name: Text {
    result.get(name) == if more.has(name) { more.get(name) } else { (old settings).get(name) }
  }

  claim if every name, _ in more { not (old settings).has(name) } {
    every on: SpecSet<Text> {
      agrees(result, on) == (agrees(old settings, on) and agrees(more, on))
    }
  }

  for name, is_on in more { settings[name] = is_on }
  settings
}

// Fills in these settings. The result is either a constant or has no constants in it.
pub fn given(condition: Condition, settings: Settings) -> Condition {
  claim every on: SpecSet<Text> {
    if agrees(settings, on) { is_true(result, on) == is_true(condition, on) }
  }

  claim every name: Text {
    if mentions(result, name) { mentions(condition, name) and not settings.has(name) }
  }

  match condition {
    :constant(_) => condition
    :field(name, is_on) => {
      setting = settings.get(name) else return condition
      :constant(setting == is_on)
    }
    :at_least(needed, parts) => {
      var open = List<Condition>(), met = 0
      for at, part in parts {
        invariant every on: SpecSet<Text> {
          if agrees(settings, on) {
            met + open.count(each => is_true(each, on))
              == parts[..at].count(each => is_true(each, on))
          }
        }

        invariant every name: Text {
          every each in open {
            if mentions(each, name) { mentions(condition, name) and not settings.has(name) }
          }
        }

        simpler = given(part, settings)
        if simpler is :constant(value) { met += Int(value) } else { open.push(simpler) }
      }

      if met >= needed { :constant(true) } else { conditions.at_least(needed - met, open) }
    }
  }
}

pub fn given_one(condition: Condition, name: Str, is_on: Bool) -> Condition {
  claim every on: SpecSet<Text> {
    if on.has(name) == is_on { is_true(result, on) == is_true(condition, on) }
  }

  claim every other: Text {
    if mentions(result, other) { mentions(condition, other) and other != name }
  }

  var settings = Settings()
  settings[name] = is_on
  given(condition, settings)
}

// Takes a condition apart at each outer "and".
pub fn requirements(condition: Condition) -> List<Condition> {
  claim every on: SpecSet<Text> {
    is_true(condition, on) == every part in result { is_true(part, on) }
  }

  claim every name: Text {
    every part in result {
      if mentions(part, name) { mentions(condition, name) }
    }
  }

  :at_least(needed, parts) = condition else return [condition]
  if needed != parts.size { return [condition] }

  var found = List<Condition>()
  for at, part in parts {
    invariant every on: SpecSet<Text> {
      (every each in parts[..at] { is_true(each, on) }) == every each in found { is_true(each, on) }
    }

    found.append(requirements(part))
  }

  found
}

pub spec fn reduces_to(condition: Condition, fixed: Settings, rest: Condition) -> Bool {
  (every on: SpecSet<Text> {
    is_true(condition, on) == (agrees(fixed, on) and is_true(rest, on))
  })
    and (every name, _ in fixed { mentions(condition, name) and not mentions(rest, name) })
    and every name: Text {
      if mentions(rest, name) { mentions(condition, name) }
    }
}

// Fills in each field that's a requirement by itself, until there are none. A field that's only
// fixed by several requirements together stays in the rest.
pub fn reduce(condition: Condition) -> Reduced {
  claim reduces_to(condition, result.fixed, result.rest)

  var fixed = Settings(), rest = given(condition, fixed)
  loop {
    invariant reduces_to(condition, fixed, rest)

    var found = Settings()
    add_required_fields(rest, edit found)
    if found.is_empty() { return Reduced { fixed, rest } }

    rest = given(rest, found)
    fixed = merged(fixed, found)
  }
}

// If a field is required both ways, either setting will do, since filling it in gives false.
fn add_required_fields(condition: Condition, edit found: Settings) {
  claim every on: SpecSet<Text> {
    if is_true(condition, on) and agrees(old found, on) { agrees(found, on) }
  }

  claim every name, _ in found { (old found).has(name) or mentions(condition, name) }

  match condition {
    :constant(_) => {}
    :field(name, is_on) => found[name] = is_on
    :at_least(needed, parts) => if needed == parts.size {
      for part in parts { add_required_fields(part, edit found) }
    }
  }
}
