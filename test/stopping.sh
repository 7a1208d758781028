#!/bin/sh
# A migration is refused at release if a written converter could stop, and is otherwise released.
. test/standalone.inc

# Writes the old type, with these fields beside paid, and this condition.
old_booking() {
  cat > src/legacy.stet <<END
pub type Qty = Int where 1 <= it <= 9
pub data Booking { paid: Bool = false, $1 } ${2-}

// This can overflow, which is no reason to refuse the converters.
pub fn nights(start: Int, end: Int) -> Int { end - start }
END
}

design() {
  generate booking "$@" > src/bookings.stet
}

# Writes a program that converts an old booking, runs a statement, and converts it back.
program() {
  cat > src/main.stet <<END
import ./bookings { BookingConverter }
import ./legacy

fn main() {
  ${2:+var }booking = BookingConverter.to_new(legacy.Booking { $1 })
  ${2-}
  Console.print("{BookingConverter.to_old(booking)}")
}
END
}

expect_refused() {
  if stet release > ../report 2>&1; then echo "it's released with:"; cat src/legacy.stet; exit 1; fi
  grep -q "a panic at .*BookingConverter\.$1" ../report || { cat ../report; exit 1; }
}

expect_printed() {
  cleanly release
  out/main > ../printed
  grep -q "$1" ../printed || { cat ../printed; exit 1; }
}

dates='start: Int, end: Int, receipt: Text? = none'
design Text start Int end Int
program 'start: 1, end: 2' 'booking.start = 5'
old_booking "$dates" 'where start <= end'
expect_refused to_old
old_booking "$dates" 'where paid == (receipt is not none)'
expect_printed 'start: 5, end: 2'

# These are README.md's two ways to keep a condition on values.
old_booking "$dates" 'where start <= end'
program 'start: 1, end: 2' 'booking.start = 2'
sed '1,/^}$/s/^}$/} where start <= end/' src/bookings.stet > ../edited
mv ../edited src/bookings.stet
expect_printed 'start: 2, end: 2'

old_booking 'stay: Stay, receipt: Text? = none'
echo 'pub data Stay { start: Int, end: Int } where start <= end' >> src/legacy.stet
design Text stay legacy.Stay
program 'stay: legacy.Stay { start: 1, end: 2 }'
expect_printed 'start: 1, end: 2'

old_booking 'seats: Qty, receipt: Text? = none'
design Text seats Int
program 'seats: 2' 'booking.seats = 0'
expect_refused to_old

design Text seats legacy.Qty
program 'seats: 2'
expect_printed 'seats: 2'

old_booking 'seats: Int, receipt: Text? = none'
design Text seats Size
program 'seats: -1'
expect_refused to_new

# Whatever the types, and wherever the field is held, they have to be the same on both sides.
echo 'import ./bookings
fn main() { Console.print("{bookings.BookingConverter.report([]).size}") }' > src/main.stet

expect_verdict() {
  case $1/${2#legacy.} in
    Int/Int | Size/Size | Qty/Qty) expect_printed 0 ;;
    Int/* | Size/Qty) expect_refused to_new ;;
    *) expect_refused to_old ;;
  esac
}

for real in Int Size Qty; do
  for declared in Int Size legacy.Qty; do
    old_booking "seats: $real, receipt: Text?"
    design Text seats $declared
    expect_verdict $real $declared

    old_booking "receipt: $real?"
    design $declared
    expect_verdict $real $declared
  done
done

# The old type's own condition has to follow from the rules, whichever fields it's about.
design Int seats Int
for condition in 'paid or receipt is none' 'not paid or receipt is some(_)'; do
  old_booking 'seats: Int, receipt: Int?' "where $condition"
  expect_printed 0
done

for condition in 'paid' 'receipt is none' 'receipt != 0' 'seats > 0' 'paid or seats == 0'; do
  old_booking 'seats: Int, receipt: Int?' "where $condition"
  expect_refused to_old
done
