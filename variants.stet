// Turns a record full of flags and optional fields, plus rules about their combinations, into
// variants that can express only the legal states.

pub module

import ./src/converting
import ./src/descriptions
import ./src/designing
import ./src/records
import ./src/refusals
import ./src/writing

pub type Design = designing.Design
pub type DesignError = refusals.DesignError
pub type Misfit = records.Misfit
pub type IllegalRecord = records.IllegalRecord
pub type BadOldType = writing.BadOldType
pub type Kind = descriptions.Kind
pub type Field = descriptions.Field
pub type Description = descriptions.Description
pub type Variant = descriptions.Variant
pub type Case = descriptions.Case
pub type Record<V: Owned + Copy> = records.Record<V>
pub type Problem = records.Problem
pub type Value<V: Owned + Copy> = converting.Value<V>
pub type InvalidValue = converting.InvalidValue

// A field of the old record that's true or false.
pub fn flag(name: Str) -> Field { Field { name, kind: :flag, type_name: "Bool" } }

// A field of the old record that may have a value.
pub fn optional(name: Str, type_name: Str) -> Field { Field { name, kind: :optional, type_name } }

// A field of the old record that always has a value.
pub fn required(name: Str, type_name: Str) -> Field { Field { name, kind: :required, type_name } }
