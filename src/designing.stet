// A Design, and all the calls that users make on one.
import ./converting { InvalidValue, Value, is_described, is_unambiguous, stands_for, suits }
import ./descriptions {
  Case, Description, Field, Kind, case_count, decides, have_kinds, have_no_repeats, keeps_types,
  lists_what_remains,
}
import ./layouts
import ./naming
import ./parser { Rule }
import ./records { IllegalRecord, Misfit, Problem, Record, field_problems, is_well_formed }
import ./refusals { DesignError, is_first_fault }
import ./rules as ruling {
  allow_a_record, has_required, is_in_a_condition, is_legal, is_mentioned, obeys, parse_rules,
}
import ./simplifying { agrees }
import ./split_on { can_follow, fields_to_split, is_never_free, split_further }
import ./splitting
import ./writing { BadOldType }

part promises, proofs/designing

// The variants that replace an old record.
pub type Design {
  pub readonly description: Description,
  fields: List<Field>,
  kinds: Map<Text, Kind>,
  rules: List<Rule>,
}
  // A record obeys the rules exactly when it has what's fixed, and belongs to a case of each
  // variant.
  claim every on: SpecSet<Text> {
    if has_required(@kinds, on) {
      obeys(@rules, on)
        == (agrees(@description.fixed, on)
          and every variant in @description.variants { case_count(variant.cases, on) == 1 })
    }
  }
  // No record belongs to two cases of a variant.
  claim every variant in @description.variants {
    every on: SpecSet<Text> { case_count(variant.cases, on) <= 1 }
  }
  // A field that no rule mentions never causes a split.
  claim every variant in @description.variants {
    every name: Text {
      if decides(variant.cases, name) { is_mentioned(@rules, name) }
    }
  }
  claim is_unambiguous(@description) and suits(@description, @kinds)
  claim lists_what_remains(@description, @kinds)
  // Some record is legal, so the claims about the legal ones aren't empty.
  claim allow_a_record(@rules, @kinds)
  // This judges a name by its variant's cases. Design.new claims the same of the legal records.
  claim every variant in @description.variants { descriptions.are_well_named(variant.cases) }

// Works out the variants for a record with these fields. README.md has the language of the rules.
// Some rules need a number of cases that doubles with each field, which `max_cases` guards against.
// The cases say whether each field in `split_on` is on, so it's never a Bool or an optional.
pub fn Design.new(
  name: Str,
  fields: List<Field>,
  rules: List<Text>,
  max_cases: Int? = none,
  split_on: List<Text> = [],
) -> Design fails DesignError {
  claim if succeeds { result.is_made_of(fields, rules) }
  claim if succeeds { keeps_types(result.description, fields) }
  claim if succeeds { result.shares_unmentioned_fields(fields) }
  claim if succeeds { result.shares_fields_in_no_condition(fields, split_on) }
  claim if succeeds { result.names_cases_well() }
  claim if succeeds {
    every each in split_on { is_never_free(result.description, each) }
  }

  // A design is refused for the first fault that it has, and is otherwise made of these rules.
  claim (fails :repeated_field(_)) == not have_no_repeats(fields)
  claim if kinds_of(fields) returns kinds {
    (fails :bad_rule(_, _, _, _)) == (parse_rules(rules, kinds) fails _)
  }

  claim if kinds_of(fields) returns kinds and parse_rules(rules, kinds) returns parsed {
    if fails error { is_first_fault(error, kinds, parsed, max_cases, split_on) }
  }

  claim if succeeds
      and kinds_of(fields) returns kinds
      and parse_rules(rules, kinds) returns parsed {
    identical(result.kinds, kinds)
      and identical(result.rules, parsed)
      and can_follow(split_on, kinds, parsed)
  }

  kinds = kinds_of(fields)
  parsed = parse_rules(rules, kinds) catch e {
    fail :bad_rule(e.text, e.error.line, e.error.column, e.error.message)
  }

  prove every each: Text {
    if is_in_a_condition(parsed, each) { is_mentioned(parsed, each) }
  }

  if ruling.conflict(parsed, kinds) is some(conflict) {
    fail :contradiction(conflict.map(rule => rule.text))
  }

  options = splitting.SplitOptions {
    preferred: descriptions.flags_first(fields),
    max_cases,
    choices: parsed.filter_map(rule => rule.choice),
  }

  wanted = fields_to_split(split_on, options.preferred, kinds, parsed)
  layout = {
    split_further(layouts.lay_out(ruling.combined(parsed, kinds), options), wanted, options)
  } catch e {
    fail :too_many_cases(e.max_cases)
  }

  description = descriptions.describe(name, fields, layout, proof_only(kinds))
  design = Design { description, fields, kinds, rules: parsed }
  prove every at, variant in design.description.variants {
    every case in variant.cases { design.names_well(case) }
  } by {
    names_follow_the_rules(design, at)
  }

  design
}

fn kinds_of(fields: [Field]) -> Map<Text, Kind> fails DesignError {
  claim if have_no_repeats(fields) {
    succeeds and have_kinds(fields, result) and result.size == fields.size
  } else {
    fails :repeated_field(_)
  }

  var kinds = Map<Text, Kind>()
  for at, field in fields {
    invariant have_kinds(fields[..at], kinds)

    if kinds.put(field.name, field.kind) is not none { fail :repeated_field(field.name) }
  }

  kinds
}

// Returns all that's wrong with an old record, which is nothing if it's legal.
pub fn Design.problems<V: Owned + Copy>(self, record: Record<V>) -> List<Problem> {
  claim result.is_empty()
    == (is_well_formed(record.flags, record.values, @kinds) and obeys(@rules, record.fields_on()))

  on = record.on()
  broken = @rules.filter(rule => not rule.condition.holds(on))
  field_problems(record.flags, record.values, @kinds, Map())
    + broken.map(rule => Problem.broken_rule(rule.text))
}

// Lists the records that fit no case, in order.
pub fn Design.report<V: Owned + Copy>(self, existing: [Record<V>]) -> List<Misfit> {
  claim every index, record in existing {
    result.count(misfit => misfit.index == index)
      == if @problems(record).is_empty() { 0 } else { 1 }
  }

  claim every misfit in result {
    misfit.index < existing.size and misfit.problems == @problems(existing[misfit.index])
  }

  var misfits = List<Misfit>()
  for index, record in existing {
    problems = @problems(record)
    if not problems.is_empty() { misfits.push(Misfit { index, problems }) }
  }

  misfits
}

// Converts an old record to a value of the new type.
pub fn Design.to_new<V: Owned + Copy>(self, record: Record<V>) -> Value<V> fails IllegalRecord {
  claim succeeds == @problems(record).is_empty()
  claim if succeeds { stands_for(@description, result, record, record.fields_on()) }

  problems = @problems(record)
  if not problems.is_empty() { fail IllegalRecord { problems } }
  converting.to_value(@description, record)
}

// Converts a value of the new type to an old record. It only fails if the value doesn't have the
// cases and fields that the description gives it.
pub fn Design.to_old<V: Owned + Copy>(self, value: Value<V>) -> Record<V> fails InvalidValue {
  // Every value of the new type is accepted, and satisfies the original rules.
  claim succeeds == is_described(@description, value)
  claim if succeeds {
    is_well_formed(result.flags, result.values, @kinds) and obeys(@rules, result.fields_on())
  }

  claim if succeeds { stands_for(@description, value, result, result.fields_on()) }

  converting.to_record(@description, @kinds, value)
}

// Writes source to put beside the declarations, with converters between the user's old record type
// and the new one, and a report. The old type's name may include its module, as in "legacy.Order".
pub fn Design.converters(self, old_type: Str) -> Text fails BadOldType {
  claim succeeds
    == (not old_type.is_empty()
      and old_type != @description.name
      and every variant in @description.variants { variant.type_name != old_type })

  if old_type.is_empty() { fail :empty }
  if old_type == @description.name { fail :same_as_new_type(old_type) }
  if @description.variants.any(variant => variant.type_name == old_type) {
    fail :same_as_variant_type(old_type)
  }

  writing.converters(old_type, @description, @fields, @kinds, @rules)
}
