pub data Order { id: Int, gift_note: Text?, state: OrderState }

pub type OrderState =
  | plain
  | cancelled(reason: Text?)
  | paid(receipt: Text)
  | paid_cancelled(receipt: Text, reason: Text?)
  | shipped(receipt: Text, tracking: Text, delivered_at: Moment?)
