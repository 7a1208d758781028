# Notes

## Rules that must always hold
1. Every legal record belongs to exactly one case of each variant.
2. A legal record that is converted, and converted back, is unchanged.
3. Every value of the new description satisfies the original rules.
4. A field that no rule mentions never causes a split, so listing it in `split_on` is refused.
5. The report lists every record that fits no case, and no other.
6. A case's name hides nothing: each field that the case turns on is in its name, or is brought by a
   field that is. README.md says what "brings" means.
7. No field in a name is brought by another field in that name.
8. `to_old` accepts just the values that the `shared` fields and the cases' `fields` describe.
9. A contradiction is reported exactly when no record is legal.
10. The written converter and report accept and refuse just the records that the package's own do,
    with the same cases and the same broken rules.
11. Through the written converters, a legal record comes back unchanged. No field is ever dropped
    silently, so the text doesn't compile for an old type with a field too many or too few.
12. Every value of the printed type converts to a record that satisfies the rules, and from that to
    the same value again. The printed type doesn't have the old type's `where`, or any range that the
    design left out, so this only holds of a released program: a release is refused if either written
    converter could stop. A `where` that follows from the rules is no reason to refuse it.
13. A field in `split_on` is never a Bool or an optional in the new type. Other fields stay as they
    would be with no list.
14. `split_on` never changes which records are legal, or what a report says. An empty list changes
    no answer, and nor does a list's order or a repeat in it.
15. A field that makes no difference to a kind never splits that kind, unless it's in `split_on`. A
    kind is a field in a whole rule `exactly one of (a, b, c)` that lists just fields.

## Other rules
- Groups of rules that have nothing to do with each other get a variant each, so the spec's "exactly
  one variant" means exactly one case of each.
- A rule only sees whether a field is on, and never its value.
- The most informative field is the one whose answer leaves the fewest combinations of the other
  fields open. A field is open if what's left of the rules still mentions it, so one that has become
  free isn't. That is a greedy choice, so the cases are few but not always the fewest possible.
- That field gives way while two or more kinds of a rule are open, and it makes no difference to one of
  them. The first open kind is split on instead, in the order that the rules list them. For this, the
  fields of a whole rule `at most one of (a, b, c)` are kinds too, as is having none of them, but they
  come after those of `exactly one of`. The count may be written as `1`, and the rule in parentheses.
- Of two equally informative fields, a flag is split on before an optional field, and then the one
  that was declared first.
- A variant's cases are in order of how many fields they turn on. The variants are in the order of
  their first flags, and those with no flag come last.
- Of two cases that `split_on` makes from one, and that turn on equally many fields, the one with the
  earlier field on comes first. Flags are earlier than optional fields, and then it goes by declaration.
- A rule mentions a field if its text has the name, even where that makes no difference, as in
  `at most 2 of (a, b)`. A listed field that would be shared as a Bool or an optional gets a variant of
  its own, so a lone variant beside it is no longer named `state`.
- `split_on` is checked after the fields and the rules, and before the limit on cases. Of several names
  that can't be followed, the failure has the one that sorts first.
- A variant's name that would clash with a field's or another variant's gets `_2`, `_3` and so on.
  So does its type's name, if another variant has it or it's part of a field's type.
- A rule may mention a required field, which is always on. It can't mention a field whose name is
  empty, or has both kinds of quote.
- A flag that a record doesn't list is false. A flag's name among its values, or the reverse, is a
  problem in the report.
- A lone variant is the field `state`, and each of several is named after its first flag, or else its
  first field, as in `gift_state`.
- The written text's types are the new type's name with `Converter`, `IllegalRecord` or `Misfit` after
  it. One that would clash with the old type, or with part of a field's type, gets `_2`, `_3` and so
  on. That includes a field that the new type doesn't store.
- The old type's name is compared just as it's given, so `legacy.Order` isn't `Order`.
- Shown as text, the written converter's failure reads just as `to_new`'s does.
