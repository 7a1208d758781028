# Notes

## Open questions about the spec
- **One variant type, or several?** The spec says that independent options stay options. Two
  groups of rules that have nothing to do with each other are independent too, and one list of
  cases would have to multiply them out. So each group gets a variant type of its own, and
  "exactly one variant" means exactly one case of each. Rules that all hang together give one type.
- **What can a rule say?** The spec's example is about flags and presence, so a rule only sees
  whether a flag is set and whether a field has a value. It can't look at the value.
- **What is "most informative"?** The field whose answer leaves the fewest combinations of the other
  fields open. That is a greedy choice, so the cases are few but not always the fewest possible.
- **What is a converter?** A function of this package that works on records as data, for any
  description. No converter's source code is generated.

## Rules that must always hold
1. Every legal record belongs to exactly one case of each variant.
2. A legal record that is converted, and converted back, is unchanged.
3. Every value of the new description satisfies the original rules.
4. A field that no rule mentions never causes a split.
5. The report lists every record that fits no case, and no other.
6. A case's name hides nothing: each field that the case turns on is in its name, or is brought by a
   field that is. README.md says what "brings" means.
7. No field in a name is brought by another field in that name.
8. `to_old` accepts just the values that the `shared` fields and the cases' `fields` describe.
9. A contradiction is reported exactly when no record is legal.

## Other rules
- Of two equally informative fields, a flag is split on before an optional field, and then the one
  that was declared first.
- A variant's cases are in order of how many fields they turn on. The variants are in the order of
  their first flags, and those with no flag come last.
- A variant's name that would clash with a field's or another variant's gets `_2`, `_3` and so on.
  So does its type's name, if another variant has it or it's part of a field's type.
- A rule may mention a required field, which is always on.
- A flag that a record doesn't list is false. A flag's name among its values, or the reverse, is a
  problem in the report.
- A lone variant is the field `state`, and each of several is named after its first flag, or else its
  first field, as in `gift_state`.
