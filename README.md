# variants

Turns a record full of flags and optional fields, plus rules about their combinations, into variants
that can express only the legal states. You get a description of the new type, converters both ways,
and a report of the existing records that fit no case. It can also write those out as source, for
your own record type.

Add it to a Stet program with `stet add PATH/TO/THIS/FOLDER local/variants`, and then:

```stet
import local/variants { Design, Record, flag, optional, required }

fn main() {
  fields = [
    required("id", "Text"),
    flag("paid"),
    flag("shipped"),
    optional("receipt", "Text"),
    optional("tracking", "Text"),
    optional("gift_note", "Text"),
  ]

  design = Design.new("Order", fields, [
    "receipt exactly when paid",
    "tracking exactly when shipped",
    "if shipped then paid",
  ])

  Console.print(design.description.declarations())

  var order = Record<Text> {}
  order.values["id"] = "A-1"
  order.flags.add("paid")
  for misfit in design.report([order]) { Console.print("{misfit}") }

  order.values["receipt"] = "R-7"
  value = design.to_new(order)
  Console.print("it's now {value.cases[0]}, and converts back: {design.to_old(value) == order}")
}
```

That prints:

```text
pub data Order {
  id: Text,
  gift_note: Text?,
  state: OrderState,
}

pub type OrderState =
  | plain
  | paid(receipt: Text)
  | shipped(receipt: Text, tracking: Text)

record 0 breaks "receipt exactly when paid"
it's now paid, and converts back: true
```

demo/main.stet is a longer program, which starts from a record type of its own.

## A whole migration

Say that your program has this old type. A flag is a Bool, an optional field is an optional of its
type, and a required field has its type. They can be in any order.

```stet
// src/legacy.stet
pub data Order {
  id: Text,
  paid: Bool = false,
  shipped: Bool = false,
  receipt: Text? = none,
  tracking: Text? = none,
  gift_note: Text? = none,
}
```

Add the package, and write a program that prints the new type's module. `design.converters` takes the
old type's name as that module will know it.

```stet
// src/writer/main.stet
import local/variants { Design, flag, optional, required }

fn main() {
  fields = [
    required("id", "Text"),
    flag("paid"),
    flag("shipped"),
    optional("receipt", "Text"),
    optional("tracking", "Text"),
    optional("gift_note", "Text"),
  ]

  design = Design.new("Order", fields, [
    "receipt exactly when paid",
    "tracking exactly when shipped",
    "if shipped then paid",
  ])

  Console.print("import ./legacy\n")
  Console.print(design.description.declarations())
  Console.print(design.converters("legacy.Order"))
}
```

Run it. What it prints doesn't need the package, so you can remove both, unless the rules may change.

```sh
stet run src/writer/main.stet > src/orders.stet
rm -r src/writer
stet remove local/variants
```

Now list the records that need mending, and convert the rest:

```stet
// src/main.stet
import ./legacy
import ./orders { OrderConverter }

fn main() {
  existing = [
    legacy.Order { id: "A-1", paid: true, shipped: true, receipt: "R-7", tracking: "ZX81" },
    legacy.Order { id: "A-2", shipped: true },
  ]

  for misfit in OrderConverter.report(existing) { Console.print("{misfit}") }

  for before in existing {
    order = OrderConverter.to_new(before) catch e {
      Console.print("{before.id} stays behind, since it breaks {e.broken_rules.size} rules")
      continue
    }

    is_unchanged = OrderConverter.to_old(order) == before
    Console.print("{order.id} is now {order.state}, and converts back: {is_unchanged}")
  }
}
```

That prints:

```text
record 1 breaks "tracking exactly when shipped", and breaks "if shipped then paid"
A-1 is now shipped("R-7", "ZX81"), and converts back: true
A-2 stays behind, since it breaks 2 rules
```

| The text has | What it does |
|-|-|
| `OrderConverter.to_new(record)` | Converts an old record, or fails with an `OrderIllegalRecord`. That has the `broken_rules`, in order, and just as you wrote them. |
| `OrderConverter.to_old(order)` | Converts back, and restores the fields that the new type doesn't store. It can't fail in a released program, but an old type with a condition or a range that the design lacks is refused at release (see below). |
| `OrderConverter.report(records)` | Lists an `OrderMisfit` for each illegal record, with its `index`, from 0, and its `broken_rules`. |

- The text doesn't compile if the old type has a field that you didn't declare, even one with a
  default, or lacks one that you did.
- The converters copy their argument, and never compare or show a value. So a field can have any type
  that can be copied, but the old type can't be a `unique type`. If it's in another module, its fields
  have to be public.
- A design named Order takes the names `Order`, `OrderConverter`, `OrderIllegalRecord` and
  `OrderMisfit`, and one for each variant's type. That's `OrderState` for a lone variant. Each of
  several is named after its first flag, or else its first field, as in `OrderGiftState`. Any but
  `Order` gets `_2`, `_3` and so on if it's part of a field's type. So does a variant's if another
  variant has it, and one of the other three if the old type has it.
- A lone variant is the field `state`, and each of several is named like its type, as in `gift_state`.
  That name gets a number too if a field or another variant has it.
- The package can't see the rest of your module, or another design. So designs can only share a module
  if they take different names, and those whose names clash each need a module. For example, an Order
  with a variant for `refund` and an OrderRefund with a lone variant both declare `OrderRefundState`.
  Don't give those names to anything else in the module. Nor should a constant there be named like the
  text's locals, such as `oldOrder`.
- Each variant adds to the text's size. Stet checks the text of 500 small variants, or of one with
  1,000 cases, in a few seconds. One with 4,000 cases takes most of a minute, and 16,000 far longer.

### If the release is refused

The package can't see your old type, so the new type doesn't get its `where`, and has just the field
types that you declared. A value that only fits one of the two would stop a converter. So both say
`claim never panics`, and `stet release` refuses the program unless it can prove that, even of a
converter that you never call. `stet run` and `stet build` don't prove claims, so there a converter can
still stop. Run `stet prove` before you convert real records that way.

A refusal names the converter, and usually shows a value that would stop it. Mend the cause, and write
the text again. Don't delete the claim.

| The cause | What to do |
|-|-|
| A field is declared with a wider or narrower range than it has, such as `Int` for a `Qty`. | Declare it with its own type, as in `required("seats", "legacy.Qty")`. |
| The old type's `where` is about which fields are on. | Say the same in the rules. A `where` that follows from them is fine. |
| It's about values, such as `start <= end`, which no rule can see. | Move those fields and the `where` into a record of their own, and declare that as one field. Or, if the fields are shared, add the same `where` to the printed type by hand, each time that you write it. As with the old type, an edit that breaks the `where` then stops your own code. |

## Rules

A field's name means that the flag is set, or that the field has a value. A rule never sees the value
itself. Put a name in single or double quotes if it's a word such as `not`, or has more than ASCII letters, digits and `_`.

| Write | For |
|-|-|
| `not a`, `a and b`, `a or b` | The usual logic. `not` binds tightest, and then `and`. |
| `if a then b`, `a only when b` | The same rule, in two wordings. |
| `a exactly when b` | Both or neither. |
| `exactly one of (a, b, c)` | A count. There's also `at least` and `at most`, with any number. |

Each `a` can be a whole condition, as in `if shipped then paid and not cancelled`. One `if` or `when`
inside another needs parentheses. Nesting is limited to 500 levels.

## Calls

| Call | What it does |
|-|-|
| `Design.new(name, fields, rules)` | Works out the variants. It fails for a repeated field, a rule that it can't read, or rules that no record satisfies, and then names those that conflict. It can also take `max_cases` and `split_on`, which are below. |
| `design.description` | The `shared` fields and the `variants`, as data. Each case has its `name`, the `fields` that it holds, and the old fields that it has `fixed` as on or off. |
| `design.description.declarations()` | The same, as Stet's type declarations. Names are printed as given, so they compile if yours are valid there, as `Paid` and `u8` aren't. |
| `design.converters(old_type)` | Writes converters and a report for your own record type, to put beside the declarations. It fails if that name is empty, or is the new type's or a variant's type's. |
| `design.to_new(record)` | Converts an old record, or fails with all that's wrong with it. |
| `design.to_old(value)` | Converts a value back. It fails if the value doesn't have just the shared fields and its cases'. |
| `design.report(records)` | Lists each record that fits no case, with its position and problems. |
| `design.problems(record)` | The same for one record, for when they don't all fit in memory. |

A `Record<V>` has the names of the `flags` that are set, and the other fields' `values`. V is any
type of yours, and the package never looks inside it. A `Value<V>` also names its `cases`, one for
each variant, and only has the flags that those leave free. A field that you didn't declare is a
problem, and is never dropped.

## How it splits

- A field that's the same in every legal record is factored out. So is one that no rule restricts,
  unless you list it in `split_on`.
- Groups of rules that share no other field get a variant each, so their cases don't multiply. That goes
  by what the rules mention, so a needless rule may join two variants, as "if shipped and wrapped then
  paid" does beside "if shipped then paid" and "if wrapped then gift".
- A group is split on the field whose answer leaves the least open, and so on down. A field that's
  still free in a case stays a Bool or an optional there, unless you list it in `split_on`.
- If a whole rule is `exactly one of (a, b, c)`, and lists just fields, each of those is a *kind* of
  record. A field that makes no difference to a kind is a Bool or an optional in all of that kind's
  cases, unless you list it in `split_on`. So the kinds are split on before such a field.
- The fields of a whole rule `at most one of (a, b, c)` go first in the same way, which keeps designing
  quick. But the last of them may stay a Bool or an optional, and nothing is promised about what splits them.

Some rules need a number of cases that doubles with each field. Pass `max_cases: 100` to `Design.new`
to have it fail when a variant needs more.

## How long it takes

These were measured in an optimized build. `stet run` and tests take several times as long.

| Design | Time |
|-|-|
| A few dozen fields in small groups, or in a chain | Milliseconds |
| Up to 100 kinds that each need or forbid a few fields, with `exactly one of` or `at most one of` | A second or two at most |
| A contradiction such as `at least 41` votes from 40 members who have one each | Under a second |
| The same with `exactly 41`, and more rules for each member | Up to ten seconds |
| 200 fields that all depend on each other, with a rule for each field | A second or two |
| The same with a rule for each pair | A minute |
| 16,000 cases | Ten seconds |

A million small records are checked, or converted both ways, in about a second.

There's no limit on work, and `max_cases` doesn't bound time or memory. Some rules are hard even with a
few dozen fields and a short answer, and then each further field can double the time. That can happen
with large counts that overlap, a count of fields that other rules tie together, or kinds that are
spelled out in other words than the two above. Each `exactly` that's nested in another doubles a rule's
size, so 22 levels take gigabytes. Run a stranger's rules under limits of your own.

## Picking fields to split on

If your program turns on a field, list it in `split_on`, so that the compiler makes you handle it.

```stet
fields = [flag("paid"), flag("shipped"), flag("refunded")]
rules: List<Text> = ["shipped only when paid", "refunded only when paid"]
design = Design.new("Order", fields, rules, split_on: ["shipped"])
```

With no list, the cases are `plain` and `paid(shipped: Bool, refunded: Bool)`. Now they are:

```text
pub type OrderState =
  | plain
  | paid(refunded: Bool)
  | shipped(refunded: Bool)
```

- Each case that would leave a listed field free becomes two, with it off and with it on. The second
  holds an optional field's value, as a required one. Other fields stay as they are.
- The list's order doesn't matter, nor does a repeat, or a field that's required or already decided.
  It never changes which records are legal, or what a report says.
- The call fails with `unknown_split` for a name that's no field's. It fails with `unmentioned_split`
  for a flag or an optional field that no rule mentions, since such a field never causes a split. If
  you `match` on a `DesignError`, give it arms for those two, or an `else`.
- A field that the rules mention but don't restrict, as in `gift or not gift`, gets a variant of its own.
- Each listed field can double a variant's cases. They count toward `max_cases`, and a list that goes
  over it is refused before any of them is made. With no limit, a long list can use up your memory.

## How a case gets its name

One field *brings* another if every legal record that has the first on has the second on too.

- Start from the fields that the case turns on, flags first, and otherwise in the order that they
  were declared. That doesn't include a field that it leaves free, or one that's factored out.
- Leave a field out just when another of those brings it. But where fields bring each other, and
  none of the case's other fields brings them, the first of them stays.
- Join what's left with `_`, as in `paid_cancelled`. A case that turns nothing on is `plain`.
- A name that would clash with an earlier case's gets `_2`, `_3` and so on. So do `none` and `some`,
  which Stet doesn't allow for a case.

The first example's last case turns on paid, shipped, receipt and tracking. It's called `shipped`,
since shipped brings the other three. Only tracking brings shipped, and that comes later.

## What's proved

A record is *legal* if it satisfies the rules, has every required field, and has only fields that you
declared, each as its own kind. These hold for any fields, any rules and any `split_on`:

- Every legal record belongs to exactly one case of each variant.
- `to_new` accepts exactly the legal records, and `to_old` gives each of them back unchanged.
- `to_old` accepts exactly the values that name a case of each variant, and have the `shared` fields
  and those cases' `fields`. It returns a legal record, which `to_new` turns into the same value again.
- Neither `shared` nor a case has a field twice, and each field keeps its `type_name`.
- A field that no rule mentions never causes a split, and is shared just as it was declared.
- A field in `split_on` is never a Bool or an optional, in `shared` or in any case.
- The report lists each illegal record once, and no other. A record has the same problems with a
  `split_on` as without one.
- `Design.new` reports a contradiction exactly when no record is legal. The rules that it names
  conflict by themselves, and wouldn't if any one were left out.
- It refuses `split_on` exactly when a name there is no field's, or is a flag or an optional field that
  no rule mentions. The failure has such a name.
- Its only other refusals are for a repeated field, for a rule that it can't read, and for too many
  cases if you gave `max_cases`.
- A case's name is some of the fields that it turns on, joined with `_`, or `plain` for none, and may
  have a number after it. Those fields bring all the others that it turns on, and none that it turns
  off, and none of them brings another. No two cases of a variant have the same name.

The proofs have these limits:

- They start from the rules as they were read. Reading a rule's text is only tested.
- They don't say that the cases are few, or that an independent option stays an option.
- They don't say that `Design.new` finishes, or how soon.
- They're checked for records whose values are Text. The claims about a single call are checked for the
  demo's type too. Those about two calls, such as a round trip, are in proved.stet.

Nothing above relies on a check of the answer at run time.

To rely on a claim for a type of your own, state it on a function of yours, as
tests/relying/main.stet does. Your first release then takes about half a minute to prove it.

These are only tested, most by trying every record and value of random designs against a plain model:

- Reading a rule's text, and finding which fields it mentions. Random rules use all the wordings, with
  and without quotes and parentheses. Rules with a slip in them are compared with a second reader.
- The printed declarations. test/declarations.sh compiles those of over 200 designs, which have
  several variants, keywords for names, or names that clash with each other or with a field's type.
- The choice of splits, which of the mentioned fields are factored out, and that unrelated rules get a
  variant each. A field that makes no difference to any record isn't split on, unless it's listed,
  and one that makes none to a kind doesn't split that kind.
- That up to 100 kinds which only need or forbid fields promptly get a case each, and that a count
  that's one too high for its members is promptly called a contradiction, in a dozen wordings.
- That `split_on` leaves the other fields as they'd be with no list, and that its order and repeats
  make no difference.
- That `max_cases` refuses just the designs that are over it, and does so promptly for a large count
  or a long `split_on`.
- The rest of naming: which of the fields that bring each other stays, the order of a name's fields,
  and when a name gets a number and which. So are the variants' names, and the order of variants and
  of cases.
- Which problems a report gives for a record, and the reason that `to_old` gives for a refusal.
- That another project can add the package and be released. test/importing.sh tries the first example.

### The written text

The claims above are about the package's own calls. The text is written from the same cases and rules,
but **it isn't proved for every design that the text does the same.** Two things are proved:

- `design.converters` fails exactly when the name is empty, or is the new type's or a variant's type's.
- In the text for the Order of "A whole migration", which has no `split_on`, `to_new` accepts exactly
  the legal records, and `to_old` gives each back unchanged. Every Order converts to a legal record,
  and from that to the same Order. Those claims are in tests/examples/program.stet.in, and you can state
  the same of your own text.

The rest is only tested, by scripts in test/ that compile the text in a project without the package:

- That it accepts and refuses the same records as the package, with the same cases, values, broken
  rules and report, and converts every value back. compared.sh tries every record of 225 random designs,
  75 of which have fields to split on.
- That it compiles without warnings and can be released. awkward.sh tries keywords for names, clashing
  names, 20 types of value, and very deep and long rules. large.sh tries 40 variants, and 256 cases.
- That it doesn't compile with a field too many or too few, and can be released under
  `must not panic`, in examples.sh.
- That a release is refused if a converter could stop, and passes if the old type's `where` follows from
  the rules. stopping.sh tries wider, narrower and equal ranges, conditions on the old type, and the ways
  to mend a refusal. Your own release proves that your converters don't panic.
- That designs whose names clash work with a module each, in modules.sh.
- That the migration above runs as shown, in migrating.sh.

tests/writing.tests checks the reason for a refusal, that a design gives the same text again, and that
variants only add to its size.
