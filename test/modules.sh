#!/bin/sh
# Two designs whose names clash work in one program, with a module each.
. test/standalone.inc

cat > src/legacy.stet <<'END'
pub data Order { gift: Bool, wrapped: Bool, refund: Bool, reason: Text? }
pub data OrderRefund { approved: Bool, payout: Text? }
END

generate refund Order > src/orders.stet
generate refund OrderRefund > src/refunds.stet

# Prints the names of the types that a module declares.
names_in() {
  sed -nE 's/^pub (data|type) ([A-Za-z]+).*/\2/p' "$1" | paste -sd ' ' -
}

test "$(names_in src/orders.stet)" = \
  'Order OrderGiftState OrderRefundState OrderConverter OrderIllegalRecord OrderMisfit'
test "$(names_in src/refunds.stet)" = \
  'OrderRefund OrderRefundState OrderRefundConverter OrderRefundIllegalRecord OrderRefundMisfit'

cat > src/main.stet <<'END'
import ./legacy
import ./orders { OrderConverter }
import ./refunds { OrderRefundConverter }

fn main() {
  order = legacy.Order { gift: true, wrapped: true, refund: true, reason: "late" }
  if OrderConverter.to_old(OrderConverter.to_new(order)) != order { panic("the order changed") }

  refund = legacy.OrderRefund { approved: true, payout: "P-1" }
  after = OrderRefundConverter.to_old(OrderRefundConverter.to_new(refund))
  if after != refund { panic("the refund changed") }
}
END

cleanly release
out/main
