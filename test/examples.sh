#!/bin/sh
# Releases a program that tests the written converters of a few designs, and proves Order's.
. test/standalone.inc

echo 'pub data Parcel { sent: Bool, label: Text? }' > src/legacy.stet
generate examples > src/types.stet
cp "$package/tests/examples/program.stet.in" src/main.stet
cleanly release
grep -q 'tests passed' ../report
grep -q '^Proved  *17 claims' ../report  # The program has 3, and each of the 7 designs' texts has 2.

# Changes the old types by a sed command, and expects an error that says this.
expect_refused() {
  echo 'fn main() {}' > src/main.stet
  sed "$1" ../types > src/types.stet
  if stet check > ../report 2>&1; then echo "it compiles after $1"; exit 1; fi
  grep -q "error:.*$2" ../report || { cat ../report; exit 1; }
}

cp src/types.stet ../types
expect_refused 's/^pub data OldOrder {/& coupon: Text? = none,/' coupon
expect_refused '/gift_note: Text? = none,/d' gift_note

# Account doesn't store this one.
expect_refused 's/, fax: Text? }/ }/' fax
