# Reviews

## 2027-01-09, at c72e73d

Two bugs, both in how `Design.new` picks cases. No record was lost, changed or wrongly reported.

### What was tried

From a separate program that adds the package:

- 20,000 small random designs, judged by trying every record, for contradictions, cases that could be
  joined and groups that could be apart. Another 20,000 had a few kinds of record, each with a rule of
  its own, so that the right cases were known beforehand.
- The time taken by counts, chains and kinds of up to 200 flags, 3,000 variants, contradictions among
  1,000 rules and more, and 60 fields in `split_on`. Limits from -1 to the largest Int.
- 30 odd or broken rule texts, and a report on the same malformed record twice.
- Written converters, compiled and mostly run too: awkward field names, a dozen more types of value, a
  generic old type, 300 fields in a variant, and old types with a hidden field or a wrong field type.
  Each mismatch was a compile error.

### Bug 1: 51 fields and 35 plain rules take over two minutes, for 34 cases

A record is one of several kinds, and some kinds need a field that others forbid.

- **Input:** the flags `k0` to `k33`, the optional fields `x0` to `x16`, and `max_cases: 100`. The rules
  are `exactly one of (k0, k1, …, k33)`, and then `if k0 then x0`, `if k1 then not x0`,
  `if k2 then x1`, `if k3 then not x1`, and so on to `if k33 then not x16`.
- **Right answer:** 34 cases, one for each kind, within a second. README.md says that designing takes
  milliseconds for dozens of fields, and a second or two for 200 with a rule each. These rules aren't
  made to be hard, and don't need many cases. Without the `not` rules, 34 cases take 0.01 s.
- **What it did:** gave 34 cases after 133 s. With `max_cases: 33`, it took 132 s to refuse. Each
  further pair of kinds more than doubles the time:

  | Kinds | 20 | 24 | 28 | 32 | 34 |
  |-|-|-|-|-|-|
  | Seconds | 0.4 | 2.3 | 13 | 51 | 133 |

Less regular designs are slow too. With 30 kinds and 60 optional fields, each needed by two random
kinds and forbidden by two, it took 14 s. With 80 kinds that each need or forbid 5 of 30 fields, it
was stopped after a minute.

### Bug 2: a kind is split on an option that has nothing to do with it

- **Input:** the flags `courier`, `pickup`, `sms` and `walk_in`, the optional fields `address`, `phone`
  and `email`, in those orders, no `split_on`, and these rules:

  ```text
  exactly one of (courier, pickup, sms, walk_in)
  if courier then address and email and not phone
  if pickup then phone or email
  if sms then phone and not address
  if walk_in then not email
  ```

- **Right answer:** five cases, with `address: Text?` in both of pickup's. No rule cares whether a
  pickup has an address, and SPEC.md says that the package "keeps independent options as options".
  README.md, as reviewed, said that no split "is on a field that makes no difference". The five other
  orders of the optional fields all give five cases.
- **What it did:** gave seven cases, so `max_cases: 5` refuses the design. Pickup has these four, and
  none of them has an optional address:

  ```text
  | pickup_phone(phone: Text, email: Text?)
  | pickup_email(email: Text)
  | pickup_address_email(address: Text, phone: Text?, email: Text)
  | pickup_address_phone(address: Text, phone: Text)
  ```

A kind was split like this in 204 of the 20,000 random designs with kinds. One larger design, with 30
kinds, got 59 cases where 33 would do. NOTES.md allows cases that aren't the fewest possible, so the
owner may accept this one, but the spec's sentence doesn't hold for it.

### Known gaps, for the owner to decide

- **`split_on` refuses a field that no rule mentions,** though the ticket asks for two cases wherever a
  listed field is free. The failure names the field. This is NOTES.md's first open question.
- **`max_cases` doesn't bound time or memory.** One rule with 18 nested `exactly one of`, on three
  flags, took 6 s and 700 MB for 2 cases. That matters if the rules come from strangers.
- **There's no limit unless the caller gives one.** Listing 18 free flags in `split_on` took 38 s and
  1.2 GB, for 262,145 cases. A default limit would turn that slip into a prompt failure.
- **Invalid names and types are only found by the compiler.** The design's name `order`, or an optional
  field of type `Int where it > 0`, gives text with syntax errors, and the package says nothing.

One small thing, which harms nobody: NOTES.md says that a required field is always on, but a record
that lacks the required `id` is reported both for that and for breaking `a only when id`.
