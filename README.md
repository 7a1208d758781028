# variants

This package helps you replace a record that's full of flags and optional fields, of which only a few
combinations make sense. You state the rules, such as "tracking exactly when shipped". It writes a new
Stet type whose variants can express only the legal states, converters in both directions, and a report
of the existing records that break a rule.

## Migrating a record type

Say that your program has this old type.

```stet
// src/legacy.stet
pub data Order {
  id: Text,
  paid: Bool = false,
  shipped: Bool = false,
  receipt: Text? = none,
  tracking: Text? = none,
  gift_note: Text? = none,
}
```

Add the package with `stet add PATH/TO/THIS/FOLDER local/variants`, and write a small program that prints
the new type's module. Declare each of the old fields, in any order. A Bool is a `flag`, a field that may
be none is `optional`, and any other is `required`. Give `design.converters` the old type's name as the
new module will know it.

```stet
// src/writer/main.stet
import local/variants { Design, flag, optional, required }

fn main() {
  fields = [
    required("id", "Text"),
    flag("paid"),
    flag("shipped"),
    optional("receipt", "Text"),
    optional("tracking", "Text"),
    optional("gift_note", "Text"),
  ]

  design = Design.new("Order", fields, [
    "receipt exactly when paid",
    "tracking exactly when shipped",
    "if shipped then paid",
  ])

  Console.print("import ./legacy\n")
  Console.print(design.description.declarations())
  Console.print(design.converters("legacy.Order"))
}
```

Run it. What it prints doesn't need the package, so you can remove both, unless the rules may change.

```sh
stet run src/writer/main.stet > src/orders.stet
rm -r src/writer
stet remove local/variants
```

src/orders.stet now begins with the new type, and the converters follow it.

```text
import ./legacy

pub data Order {
  id: Text,
  gift_note: Text?,
  state: OrderState,
}

pub type OrderState =
  | plain
  | paid(receipt: Text)
  | shipped(receipt: Text, tracking: Text)
```

Now list the records that need mending, and convert the rest.

```stet
// src/main.stet
import ./legacy
import ./orders { OrderConverter }

fn main() {
  existing = [
    legacy.Order { id: "A-1", paid: true, shipped: true, receipt: "R-7", tracking: "ZX81" },
    legacy.Order { id: "A-2", shipped: true },
  ]

  for misfit in OrderConverter.report(existing) { Console.print("{misfit}") }

  for before in existing {
    order = OrderConverter.to_new(before) catch e {
      Console.print("{before.id} stays behind, since it breaks {e.broken_rules.size} rules")
      continue
    }

    is_unchanged = OrderConverter.to_old(order) == before
    Console.print("{order.id} is now {order.state}, and converts back: {is_unchanged}")
  }
}
```

Build it with `stet release`, and run out/main. It prints this:

```text
record 1 breaks "tracking exactly when shipped", and breaks "if shipped then paid"
A-1 is now shipped("R-7", "ZX81"), and converts back: true
A-2 stays behind, since it breaks 2 rules
```

| The written call | What it does |
|-|-|
| `OrderConverter.to_new(record)` | It converts an old record, or fails with an `OrderIllegalRecord`. That has the `broken_rules`, in order, and just as you wrote them. |
| `OrderConverter.to_old(order)` | It converts back, and restores the fields that the new type doesn't store. |
| `OrderConverter.report(records)` | It lists an `OrderMisfit` for each illegal record, with its `index`, from 0, and its `broken_rules`. |

Your release proves that neither converter can stop the program, and is
[refused](#if-the-release-is-refused) otherwise. `stet run` and `stet build` prove nothing, so run
`stet prove` before you convert real records that way.

## What's proved, and what's only tested

The cases are proved to match the rules, and the package's [own converters](#records-as-data) are proved
to lose nothing. The text that a migration uses is written from the same cases and rules, but **it's only
tested that the text does the same,** apart from the Order above.

### Proved

A record is *legal* if it satisfies the rules, has every required field, and has only fields that you
declared, each as its own kind. These hold for any fields, any rules and any
[`split_on`](#picking-fields-to-split-on), and none relies on a check of the answer at run time.

- Every legal record belongs to exactly one case of each variant.
- `design.to_new` accepts exactly the legal records, and `design.to_old` gives each back unchanged.
- `design.to_old` accepts exactly the values that name a case of each variant, and have the `shared` fields
  and those cases' `fields`. It returns a legal record, which converts to the same value again.
- `design.report` lists each illegal record once, and no other. A record has the same problems with a
  `split_on` as without one.
- Neither `shared` nor a case has a field twice, and each field keeps its `type_name`.
- A field that no rule mentions never causes a split, and is shared just as it was declared.
- A field in `split_on` is never a Bool or an optional, in `shared` or in any case.
- A case's name is some of the fields that it turns on, joined with `_`, or `plain` for none, and may have
  a number after it. Those fields [bring](#names) all the others that it turns on, and none that it turns
  off, and none of them brings another. No two cases of a variant have the same name.
- `Design.new` reports a contradiction exactly when no record is legal. The rules that it names conflict
  by themselves, and wouldn't if any one were left out.
- Otherwise it refuses `split_on` exactly when a name there is no field's, or is a flag or an optional
  field that no rule mentions, and the failure has such a name. Its only other refusals are for a repeated
  field, for a rule that it can't read, and for too many cases if you gave `max_cases`.
- `design.converters` fails exactly when the old type's name is empty, or is the new type's or a
  variant's type's.

The written text is proved just for the Order above, which has no `split_on`. There `to_new` accepts
exactly the legal records, and `to_old` gives each back unchanged. Every Order converts to a legal record,
and from that to the same Order. You can state those claims of your own text, as
tests/examples/program.stet.in does.

The proofs start from the rules as they were read. They don't say that the cases are few, that an
independent option stays an option, or that `Design.new` finishes. They're checked for records whose values
are Text, and those about a single call for the demo's type too. Those about two calls are in proved.stet.
To rely on a claim for a type of your own, state it on a function of yours, as tests/relying/main.stet
does. Your first release then takes about half a minute to prove it.

### Only tested

Most of these are tested by trying every record and value of random designs against a plain model.

- A rule's text is read as it should be, and so are the fields that it mentions. Random rules use all the
  wordings, and those with a slip in them are compared with a second reader.
- Fields are factored out, grouped and split on as [How it splits](#how-it-splits) says, and `split_on`
  leaves the other fields alone, whatever its order and repeats.
- `max_cases` refuses just the designs that are over it, and does so promptly for a large count or a long
  `split_on`. Up to 100 alternatives that only need or forbid fields promptly get a case each, and a count
  that's one too high for its members is promptly called a contradiction.
- The rest of [Names](#names) holds, and variants and cases are in the order that NOTES.md gives.
- A report gives the right problems for a record, and each refusal is worded rightly.

The rest are tested on the printed text, mostly by scripts that compile it in a project of its own.

- The declarations of over 200 designs compile, even with keywords for names, or names that clash.
- The written text accepts and refuses the same records as the package, with the same cases, values, broken
  rules and report, and converts every value back. That's tried on every record of 225 random designs, 75
  of which have fields to split on.
- It's released without warnings for awkward names, 20 types of value, very deep and long rules,
  40 variants and 256 cases, and it can be released under `must not panic`.
- The same design gives the same text again, and variants only add to its size.
- It doesn't compile with a field too many or too few, or with a secret field in another module. A release
  is refused if a converter could stop, and the ways to mend that work. Designs whose names clash work with
  a module each.
- Another project can add the package and be released, and this page's whole programs run as shown.

## Writing rules

A field's name means that the field is *on*: the flag is set, or the field has a value. A rule never sees
the value itself. Put a name in single or double quotes if it's a word such as `not`, or has more than
ASCII letters, digits and `_`.

| The rule | What it means |
|-|-|
| `not a`, `a and b`, `a or b` | This is the usual logic. `not` binds tightest, and then `and`. |
| `if a then b`, `a only when b` | These are the same rule, in two wordings. |
| `a exactly when b` | Both are on, or neither is. |
| `exactly one of (a, b, c)` | That many are on. You can also write `at least` or `at most`, and any number. |

Each `a` can be a whole condition, as in `if shipped then paid and not cancelled`. One `if` or `when`
inside another needs parentheses. Nesting is limited to 500 levels.

## Limits on the old type

- It has to have just the fields that you declared. The written text doesn't compile if it lacks one, or
  has another, even one with a default.
- The converters copy their argument, and never compare or show a value. So a field can have any type that
  can be copied, but the old type can't be a `unique type`.
- If it's in another module than the written text, its fields have to be public, and none can be `secret`.
  For a field such as `key: secret List<u8>?`, put the declarations and converters in the old type's own
  module, under another name for the new type. Anywhere else they fail to compile, with `secret-flow`.

### If the release is refused

The package can't see your old type, so the new type doesn't get its `where`, and has just the field types
that you declared. A value that only fits one of the two would stop a converter. So both converters say
`claim never panics`, which a release has to prove even of one that you never call. A refusal names the
converter, and usually shows a value that would stop it. Mend the cause, and write the text again. Don't
delete the claim.

| The cause | What to do |
|-|-|
| A field is declared with a wider or narrower range than it has, such as `Int` for a `Qty`. | Declare it with its own type, as in `required("seats", "legacy.Qty")`. |
| The old type's `where` is about which fields are on. | Say the same in the rules. A `where` that follows from them is fine. |
| The `where` is about values, such as `start <= end`. | Move those fields and the `where` into a record of their own, and declare that as one field. Or, if the fields are shared, add the same `where` to the printed type by hand, each time that you write it. As with the old type, an edit that breaks the `where` then stops your own code. |

## How it splits

- A field that's the same in every legal record is factored out. So is one that no rule restricts.
- Groups of rules that share no other field get a variant each, so their cases don't multiply. That goes
  by what the rules mention, so a needless rule may join two variants, as "if shipped and wrapped then
  paid" does beside "if shipped then paid" and "if wrapped then gift".
- A group is split on the field whose answer leaves the least open, and so on down. A field that's still
  free in a case stays a Bool or an optional there.
- If a whole rule is `exactly one of (a, b, c)`, and lists just fields, each of those is an *alternative*.
  A field that makes no difference to an alternative is a Bool or an optional in all of that alternative's
  cases, since the alternatives are split on before such a field.
- The fields of a whole rule `at most one of (a, b, c)` go first in the same way, which keeps designing
  quick. But the last of them may stay a Bool or an optional, and nothing is promised about what splits them.

Some rules need a number of cases that doubles with each field. Pass `max_cases: 100` to `Design.new` to
have it fail when a variant needs more.

### Picking fields to split on

If your program branches on a field, list it in `split_on`, so that the compiler makes you handle it. It's
then never left as a Bool or an optional, whatever the points above say.

```stet
fields = [flag("paid"), flag("shipped"), flag("refunded")]
rules: List<Text> = ["shipped only when paid", "refunded only when paid"]
design = Design.new("Order", fields, rules, split_on: ["shipped"])
```

With no list, the cases are `plain` and `paid(shipped: Bool, refunded: Bool)`. With this one, they are
`plain`, `paid(refunded: Bool)` and `shipped(refunded: Bool)`.

- Each case that would leave a listed field free becomes two, with it off and with it on. The second holds
  an optional field's value, as a required one. Listing a field that's required or already decided changes
  nothing.
- A listed field that the rules mention but don't restrict, as in `gift or not gift`, gets a variant of its
  own. A variant beside it is then no longer alone, which changes that one's [name](#names).
- A name that's no field's fails with `unknown_split`, and a flag or an optional field that no rule mentions
  fails with `unmentioned_split`. A `match` on a `DesignError` needs arms for those two, or an `else`.
- Each listed field can double a variant's cases. They count toward `max_cases`, and a list that goes over
  it is refused before any of them is made. With no limit, a long list can use up your memory.

## Names

Your own names are printed as you gave them, so the text only compiles if they're valid in Stet, as the
field names `Paid` and `u8` aren't. A name that the package chooses gets `_2`, `_3` and so on if it would
clash.

**A case** is named after the fields that it turns on, apart from any that are factored out. One field
*brings* another if every legal record that has the first on has the second on too.

- The fields are taken with the flags first, and otherwise in the order that they were declared.
- A field is left out just when another of those brings it. But where fields bring each other, and none of
  the case's other fields brings them, the first of them stays.
- What's left is joined with `_`, as in `paid_cancelled`. A case that turns nothing on is `plain`.
- That name clashes if an earlier case has it, or if it's `none` or `some`, which Stet doesn't allow.

The last case of the migration's Order turns on paid, shipped, receipt and tracking. It's called `shipped`,
since shipped brings the other three. Only tracking brings shipped, and that comes later.

**A variant** that's alone is the field `state`. Each of several is named after its first flag, or else its
first field, as in `gift_state`. That name clashes if a field or another variant has it.

**The types** of a design named Order are `Order`, `OrderConverter`, `OrderIllegalRecord`, `OrderMisfit`,
and one for each variant, such as `OrderState` or `OrderGiftState`. Any but `Order` clashes if it's part of
a field's type, even of one that the new type doesn't store. A variant's also clashes if another variant
has it, and one of the other three if the old type has it.

The package can't see the rest of your module, or another design. So don't give those names to anything
else in the module, and don't name a constant there like the text's locals, such as `oldOrder`. Designs that
take the same name each need a module. For example, an Order with a variant for `refund` and an OrderRefund
with a lone variant both declare `OrderRefundState`.

## Records as data

A design can also check and convert records by itself, with no written text.

```stet
import local/variants { Design, Record, flag, optional }

fn main() {
  fields = [flag("paid"), optional("receipt", "Text")]
  design = Design.new("Order", fields, ["receipt exactly when paid"])

  var order = Record<Text> {}
  order.flags.add("paid")
  for misfit in design.report([order]) { Console.print("{misfit}") }

  order.values["receipt"] = "R-7"
  value = design.to_new(order)
  Console.print("it's now {value.cases[0]}, and converts back: {design.to_old(value) == order}")
}
```

That prints:

```text
record 0 breaks "receipt exactly when paid"
it's now paid, and converts back: true
```

A `Record<V>` has the names of the `flags` that are set, and the other fields' `values`. V is any type of
yours, and the package never looks inside it. A `Value<V>` also names its `cases`, one for each variant, and
only has the flags that those leave free. A field that you didn't declare is a problem, and is never dropped.
demo/main.stet is a longer example.

| The call | What it does |
|-|-|
| `design.description` | It has the `shared` fields and the `variants`, as data. Each case has its `name`, the `fields` that it holds, and the old fields that it has `fixed` as on or off. |
| `design.to_new(record)` | It converts an old record, or fails with all that's wrong with it. |
| `design.to_old(value)` | It converts a value back, or fails if the description doesn't allow that value. |
| `design.report(records)` | It lists each record that fits no case, with its position and problems. |
| `design.problems(record)` | It lists one record's problems, for when they don't all fit in memory. |

## How long it takes

These were measured in an optimized build. `stet run` and tests take several times as long.

| Design | Time |
|-|-|
| A few dozen fields in small groups, or in a chain | Milliseconds |
| Up to 100 alternatives that each need or forbid a few fields, with `exactly one of` or `at most one of` | A second or two at most |
| A contradiction such as `at least 41` votes from 40 members who have one each | Under a second |
| The same with `exactly 41`, and more rules for each member | Up to ten seconds |
| 200 fields that all depend on each other, with a rule for each field | A second or two |
| The same with a rule for each pair | A minute |
| 16,000 cases | Ten seconds |

A million small records are checked, or converted both ways, in about a second. Stet checks the written text
of 500 small variants, or of one with 1,000 cases, in a few seconds. One with 4,000 cases takes most of a
minute, and 16,000 far longer.

There's no limit on work, and `max_cases` doesn't bound time or memory. Some rules are hard even with a few
dozen fields and a short answer, and then each further field can double the time. That can happen with large
counts that overlap, a count of fields that other rules tie together, or alternatives that are spelled out
in other words than the two above. Each `exactly` that's nested in another doubles a rule's size, so 22
levels take gigabytes. Run a stranger's rules under limits of your own.
