# Reviews

Bugs 1 to 4 have been fixed since, and README.md now gives the limit that bug 5 found.

## 2027-01-09, at c72e73d

Two bugs, both in how `Design.new` picks cases. No record was lost, changed or wrongly reported.

### What was tried

From a separate program that adds the package:

- 20,000 small random designs, judged by trying every record, for contradictions, cases that could be
  joined and groups that could be apart. Another 20,000 had a few kinds of record, each with a rule of
  its own, so that the right cases were known beforehand.
- The time taken by counts, chains and kinds of up to 200 flags, 3,000 variants, contradictions among
  1,000 rules and more, and 60 fields in `split_on`. Limits from -1 to the largest Int.
- 30 odd or broken rule texts, and a report on the same malformed record twice.
- Written converters, compiled and mostly run too: awkward field names, a dozen more types of value, a
  generic old type, 300 fields in a variant, and old types with a hidden field or a wrong field type.
  Each mismatch was a compile error.

### Bug 1: 51 fields and 35 plain rules take over two minutes, for 34 cases

A record is one of several kinds, and some kinds need a field that others forbid.

- **Input:** the flags `k0` to `k33`, the optional fields `x0` to `x16`, and `max_cases: 100`. The rules
  are `exactly one of (k0, k1, …, k33)`, and then `if k0 then x0`, `if k1 then not x0`,
  `if k2 then x1`, `if k3 then not x1`, and so on to `if k33 then not x16`.
- **Right answer:** 34 cases, one for each kind, within a second. README.md says that designing takes
  milliseconds for dozens of fields, and a second or two for 200 with a rule each. These rules aren't
  made to be hard, and don't need many cases. Without the `not` rules, 34 cases take 0.01 s.
- **What it did:** gave 34 cases after 133 s. With `max_cases: 33`, it took 132 s to refuse. Each
  further pair of kinds more than doubles the time:

  | Kinds | 20 | 24 | 28 | 32 | 34 |
  |-|-|-|-|-|-|
  | Seconds | 0.4 | 2.3 | 13 | 51 | 133 |

Less regular designs are slow too. With 30 kinds and 60 optional fields, each needed by two random
kinds and forbidden by two, it took 14 s. With 80 kinds that each need or forbid 5 of 30 fields, it
was stopped after a minute.

### Bug 2: a kind is split on an option that has nothing to do with it

- **Input:** the flags `courier`, `pickup`, `sms` and `walk_in`, the optional fields `address`, `phone`
  and `email`, in those orders, no `split_on`, and these rules:

  ```text
  exactly one of (courier, pickup, sms, walk_in)
  if courier then address and email and not phone
  if pickup then phone or email
  if sms then phone and not address
  if walk_in then not email
  ```

- **Right answer:** five cases, with `address: Text?` in both of pickup's. No rule cares whether a
  pickup has an address, and SPEC.md says that the package "keeps independent options as options".
  README.md, as reviewed, said that no split "is on a field that makes no difference". The five other
  orders of the optional fields all give five cases.
- **What it did:** gave seven cases, so `max_cases: 5` refuses the design. Pickup has these four, and
  none of them has an optional address:

  ```text
  | pickup_phone(phone: Text, email: Text?)
  | pickup_email(email: Text)
  | pickup_address_email(address: Text, phone: Text?, email: Text)
  | pickup_address_phone(address: Text, phone: Text)
  ```

A kind was split like this in 204 of the 20,000 random designs with kinds. One larger design, with 30
kinds, got 59 cases where 33 would do. NOTES.md allows cases that aren't the fewest possible, so the
owner may accept this one, but the spec's sentence doesn't hold for it.

### Known gaps, for the owner to decide

- **`split_on` refuses a field that no rule mentions,** though the ticket asks for two cases wherever a
  listed field is free. The failure names the field. This is NOTES.md's first open question.
- **`max_cases` doesn't bound time or memory.** One rule with 18 nested `exactly one of`, on three
  flags, took 6 s and 700 MB for 2 cases. That matters if the rules come from strangers.
- **There's no limit unless the caller gives one.** Listing 18 free flags in `split_on` took 38 s and
  1.2 GB, for 262,145 cases. A default limit would turn that slip into a prompt failure.
- **Invalid names and types are only found by the compiler.** The design's name `order`, or an optional
  field of type `Int where it > 0`, gives text with syntax errors, and the package says nothing.

One small thing, which harms nobody: NOTES.md says that a required field is always on, but a record
that lacks the required `id` is reported both for that and for breaking `a only when id`.

## 2027-01-09, second review, at f41dd8f

Three more bugs, numbered on from those above: a panic in the written `to_old`, a slow contradiction,
and a clash of type names. No record was lost, changed or wrongly reported.

### What was tried

From separate programs, and mostly where the first review didn't look:

- 10,000 random designs of 8 to 12 fields, with and without `split_on`. The printed type had as many
  values as there are legal records, shared just the fields that make no difference, and was refused
  at one under its largest variant's count of cases. With no list, the text was the same as before
  the ticket, at cc7ed5e.
- The written converters of 401 of those, run on every record against a model written in Python.
- About 3,000 words as a field's or a design's name. Only reserved and built-in names didn't compile.
- The written text in a package that another program adds, for up to 200 fields in a variant, and
  for old types with a `where`, an alias, or private, `readonly`, `secret` or self-referring fields.
  README.md's migration, run twice over.
- The time taken by about 50 shapes of rules, such as stages, trees, votes and counts that overlap. A
  million records, malformed values for `to_old`, and rules at the limit on nesting.

### Bug 3: the written `to_old` panics if the old type has a `where` on its values

- **Input:** this old type, in legacy.stet:

  ```stet
  pub data Booking { start: Int, end: Int, paid: Bool, receipt: Text? } where start <= end
  ```

  The design Booking has those four fields, and the rule `receipt exactly when paid`. With the text
  of `design.converters("legacy.Booking")`, convert a booking from 1 to 2, set the new value's `start`
  to 5, and give it to `BookingConverter.to_old`.
- **Right answer:** no panic, or a warning beforehand. README.md says of `to_old` that "it can't
  fail", and NOTES.md's rule 12 says that every value of the printed type converts. Neither puts a
  `where` among the limits on the old type, and tests/awkward has an old type with one.
- **What it did:** the printed Booking has no `where`, so it takes the edit. `stet release` passes,
  with one guard. The program then stops with `Where at src/orders.stet:74 (not a valid Booking)`,
  and exit code 101.

Not every wrong field type is a compile error either, though those in the first review were. If the
old field is a `Qty`, which is `Int where 1 <= it <= 9`, and the design says `Int`, then `to_old`
panics on 0. If it's an `Int` and the design says `Size`, then `report` finds nothing wrong with a
record that has -1, and `to_new` panics on it.

### Bug 4: a count that's one too high takes two minutes to be called a contradiction

Each of 24 members votes yes or no, or hasn't voted, and the rule asks for 25 votes by mistake.

- **Input:** the flags `yes0` to `yes23` and `no0` to `no23`, and `max_cases: 100`. The rules are
  `not (yes0 and no0)` and so on for each member, and `at least 25 of (yes0, …, yes23, no0, …, no23)`.
- **Right answer:** the contradiction, within seconds. Such a slip is what that failure is for, and
  README.md says that designing takes milliseconds for dozens of fields. With `at least 24`, the
  answer, too many cases, takes 0.1 s. Unlike bug 1, this design has no cases to pick, so try both
  after a fix for either.
- **What it did:** reported the contradiction after 125 s. With 16, 20 and 22 members, and a count one
  higher than that, it took 0.5 s, 8 s and 23 s.

### Bug 5: the designs Order and OrderRefund can't share a module

- **Input:** Order has the flags `gift`, `wrapped` and `refund`, the optional field `reason`, and the
  rules `wrapped only when gift` and `reason exactly when refund`. OrderRefund has the flag `approved`,
  the optional field `payout`, and the rule `payout exactly when approved`. Put the declarations and
  converters of both in one module.
- **Right answer:** it compiles. README.md says that "several designs' texts can share a module", and
  only warns about the names of the converters' three types, which don't clash here.
- **What it did:** both declare `OrderRefundState`, so `stet check` fails with `duplicate-name`. The
  harm is small, since the compiler catches it and a module for each design avoids it.

### Known gaps, for the owner to decide

- **A needless rule multiplies unrelated variants,** as README.md warns. Twelve rules from
  `x0 exactly when f0` to `x11 exactly when f11` give twelve variants of 2 cases. Add
  `if x0 or … or x11 then f0 or … or f11`, which follows from them, and there's one variant of 4,096
  cases. Nothing says which rule did it.
- **The ticket's new failures break an old caller.** A `match` with an arm for each of `DesignError`'s
  four earlier cases compiled at cc7ed5e, and now fails with `match-gap`. README.md says to add arms,
  but the ticket says that calls written today work unedited.
- **A `secret` field needs the text in the old type's own module.** README.md allows any type that can
  be copied. But with its layout, where the old type is in legacy.stet, a field of type
  `secret List<u8>?` fails with `secret-flow`, even in a `pub data`.
