// The program that test/examples.sh releases. It imports what main.stet, beside this file, prints.
must not panic

import ./legacy
import ./types {
  Account, AccountConverter, OddConverter, OldAccount, OldOdd, OldOrder, OldPoll, OldSale, Order,
  OrderConverter, OrderIllegalRecord, ParcelConverter, PollConverter, PollIllegalRecord, Sale,
  SaleConverter, SplitSale, SplitSaleConverter,
}

// The rules of README.md's Order, written again by hand.
spec fn is_legal(order: OldOrder) -> Bool {
  (order.receipt is not none) == order.paid
    and (order.tracking is not none) == order.shipped
    and (order.paid or not order.shipped)
}

// A legal record converts, and converts back unchanged. An illegal one is refused.
fn round_trip(order: OldOrder) -> OldOrder {
  claim succeeds == is_legal(order)
  claim if succeeds { result == order }

  OrderConverter.to_old(OrderConverter.to_new(order))
}

// Every value converts to a legal record, and from that to the same value again.
fn reverse_round_trip(order: Order) -> (OldOrder, Order) {
  claim succeeds and is_legal(result.0) and result.1 == order

  record = OrderConverter.to_old(order)
  (record, OrderConverter.to_new(record))
}

fn main() {
  order = OldOrder { id: "A-1" }
  Console.print("{OrderConverter.report([order])}")
  Console.print("{reverse_round_trip(OrderConverter.to_new(round_trip(order)))}")
}

test "a shipped order converts, and converts back" {
  before = OldOrder {
    id: "A-1", paid: true, shipped: true, receipt: "R-7", tracking: "ZX81", gift_note: "Hi",
  }

  order = OrderConverter.to_new(before)
  expect order == Order { id: "A-1", gift_note: "Hi", state: :shipped("R-7", "ZX81") }
  expect OrderConverter.to_old(order) == before
}

fn text_if(is_on: Bool) -> Text? { if is_on { "text" } else { none } }

test "6 of the 32 orders convert" {
  var converted = 0
  for bits in 0..32 {
    before = OldOrder {
      id: "A-1",
      paid: (bits & 1) != 0,
      shipped: (bits & 2) != 0,
      receipt: text_if((bits & 4) != 0),
      tracking: text_if((bits & 8) != 0),
      gift_note: text_if((bits & 16) != 0),
    }

    order = OrderConverter.to_new(before) catch _ { continue }
    expect OrderConverter.to_old(order) == before
    converted += 1
  }

  expect converted == 6
}

test "a report has each illegal order's position and rules" {
  report = OrderConverter.report([
    OldOrder { id: "A-1", paid: true, receipt: "R-7" },
    OldOrder { id: "A-2", shipped: true },
    OldOrder { id: "A-3" },
    OldOrder { id: "A-4", paid: true },
  ])

  expect report.map(misfit => "{misfit}") == [
    `record 1 breaks "tracking exactly when shipped", and breaks "if shipped then paid"`,
    `record 3 breaks "receipt exactly when paid"`,
  ]

  expect report[1].index == 3 and report[1].broken_rules == ["receipt exactly when paid"]
  expect OrderConverter.report([]).is_empty()
}

test "a failure is shown as the package's is" {
  illegal = OrderIllegalRecord { broken_rules: ["a", "b"] }
  expect "{illegal}" == `the record breaks "a", and breaks "b"`
}

test "a sale has a case of each variant" {
  sale = SaleConverter.to_new(OldSale { gift: true, wrapped: false, card: none, iban: "DE1" })
  expect sale == Sale { gift_state: :gift(wrapped: false), card_state: :iban("DE1") }

  illegal = OldSale { gift: false, wrapped: true, card: "4242", iban: "DE1" }
  expect SaleConverter.to_new(illegal) fails types.SaleIllegalRecord {
    broken_rules: ["exactly one of (card, iban)", "wrapped only when gift"],
  }
}

test "a sale that's split on wrapped has a case for it" {
  before = OldSale { gift: true, wrapped: true, card: none, iban: "DE1" }
  sale = SplitSaleConverter.to_new(before)
  expect sale == SplitSale { gift_state: :wrapped, card_state: :iban("DE1") }
  expect SplitSaleConverter.to_old(sale) == before
}

test "what the rules fix in every account is restored" {
  legal = OldAccount { active: true, archived: false, owner: "o", fax: none }
  expect AccountConverter.to_old(Account { owner: "o" }) == legal
  expect AccountConverter.to_new(legal) == Account { owner: "o" }
  expect AccountConverter.to_new(OldAccount { ..legal, archived: true, fax: "f" })
    fails types.AccountIllegalRecord { broken_rules: ["not archived", "not fax"] }
}

fn twice(n: Int) -> Int { n *% 2 }

test "an answer that's present but empty is a value" {
  poll = PollConverter.to_new(OldPoll { done: true, answer: some(none), score: twice })
  expect poll.state is :done(none)

  after = PollConverter.to_old(poll)
  expect after.done and after.answer is some(none) and after.score(21) == 42
  expect PollConverter.to_new(OldPoll { ..after, answer: none })
    fails PollIllegalRecord { broken_rules: ["answer exactly when done"] }
}

test "fields can have keywords for names, and rules keep their quotes and line breaks" {
  full = OldOdd { not: true, state: true, old: "a", result: "b", self: "c" }
  odd = OddConverter.to_new(full)
  expect odd.self == "c" and odd.state_2 == :state(old: "a", result: "b")
  expect OddConverter.to_old(odd) == full

  bare = OldOdd { not: false, state: false, old: none, result: none, self: none }
  expect OddConverter.to_new(OldOdd { ..bare, state: true })
    fails types.OddIllegalRecord { broken_rules: ["if state\nthen 'not'"] }
  expect "{OddConverter.report([OldOdd { ..bare, not: true }])[0]}"
    == `record 0 breaks "result exactly when "not""`
}

test "the old type can be in another module" {
  before = legacy.Parcel { sent: true, label: "L" }
  expect ParcelConverter.to_old(ParcelConverter.to_new(before)) == before
  expect ParcelConverter.report([before, legacy.Parcel { sent: true, label: none }]).size == 1
}
