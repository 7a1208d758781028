# Notes

## Rules that must always hold
1. Every legal record belongs to exactly one case of each variant. That's what the spec's "exactly one
   variant" means, since groups of rules that have nothing to do with each other get a variant each.
2. A legal record that is converted, and converted back, is unchanged, by the package's converters or by
   the written ones. No field is ever dropped silently, so the written text doesn't compile for an old
   type with a field too many or too few.
3. Every value of the new type converts to a record that satisfies the rules, and from that to the same
   value again. `to_old` accepts just the values that the `shared` fields and the cases' `fields`
   describe. For the printed type this only holds of a released program: a release is refused if either
   written converter could stop, but not for a `where` of the old type's that follows from the rules.
4. A field that no rule mentions never causes a split.
5. The report lists every record that fits no case, and no other.
6. The written converter and report accept and refuse just the records that the package's own do, with
   the same cases and the same broken rules.
7. A contradiction is reported exactly when no record is legal.
8. Each field that a case turns on is in its name, or is brought by a field that is, and no field in a
   name is brought by another in it. README.md says what "brings" means.
9. A field in `split_on` is never a Bool or an optional in the new type, and the other fields stay as
   they would be with no list. Listing a flag or an optional field that no rule mentions is refused, because
   of rule 4. The list never changes which records are legal or what a report says, and its order and
   repeats change no answer.
10. The fields of a whole rule `exactly one of (a, b, c)` that lists just fields are alternatives. A field
    that makes no difference to an alternative never splits it, unless that field is in `split_on`.

## Other rules
- A rule mentions a field if its text has the name, even where that makes no difference, as in
  `at most 2 of (a, b)`. It can't mention a field whose name is empty, or has both sorts of quote.
- A rule may mention a required field, which is on in every legal record. In a record that lacks it, it's
  off. So that record is reported for the missing value, and then for each rule that it breaks.
- A flag that a record doesn't list is false. A flag's name among its values, or the reverse, is a
  problem in the report.
- `Design.new` gives the first of these reasons that applies: a repeated field, a rule that it can't read,
  a contradiction, a name in `split_on`, and too many cases. Of several names that it can't split on, the
  failure has the one that sorts first.
- The most informative field is the one whose answer leaves the fewest combinations of the other fields
  open. A field is open if what's left of the rules still has it, so one that has become free isn't. In a
  tie, a flag goes before an optional field, and then the one that was declared first. That is greedy, so
  the cases are few but not always the fewest possible.
- That field gives way while two or more alternatives of a rule are open, and it makes no difference to one
  of them. The first open alternative is split on instead, in the order that the rules list them. For this,
  the fields of a whole rule `at most one of (a, b, c)` are alternatives too, as is having none of them, but
  they come after those of `exactly one of`. The count may be written as `1`, and the rule in parentheses.
- The variants are in the order of their first flags, and those with no flag come last. A variant's cases
  are in order of how many fields they turn on. Of two that `split_on` makes from one case, and that turn
  on equally many, the one with the earlier field on comes first. Flags are earlier than optional fields,
  and then it goes by declaration.
- The old type's name is compared just as it's given, so `legacy.Order` isn't `Order`.
- Shown as text, the written converter's failure reads just as `to_new`'s does.
