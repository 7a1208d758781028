// The program that test/examples.sh releases. It imports what main.stet, beside this file, prints.
must not panic

import ./legacy
import ./types {
  OddConverter, OldOdd, OldOrder, OrderConverter, ParcelConverter,
}

fn main() { Console.print("{OrderConverter.report([OldOrder { id: "A-1", paid: true }])}") }

test "a report has each illegal order's position and rules" {
  report = OrderConverter.report([
    OldOrder { id: "A-1", paid: true, receipt: "R-7" },
    OldOrder { id: "A-2", shipped: true },
    OldOrder { id: "A-3" },
    OldOrder { id: "A-4", paid: true },
  ])

  expect report.map(misfit => "{misfit}") == [
    `record 1 breaks "tracking exactly when shipped", and breaks "if shipped then paid"`,
    `record 3 breaks "receipt exactly when paid"`,
  ]

  expect report[1].index == 3 and report[1].broken_rules == ["receipt exactly when paid"]
  expect OrderConverter.report([]).is_empty()
}

test "a rule's quotes are shown as they are" {
  odd = OldOdd { not: true, state: false, old: none, result: none, self: none }
  expect "{OddConverter.report([odd])[0]}" == `record 0 breaks "result exactly when "not""`
}

test "the old type can be in another module" {
  expect ParcelConverter.report([legacy.Parcel { sent: true, label: none }]).size == 1
}
