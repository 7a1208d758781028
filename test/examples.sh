#!/bin/sh
# Releases a program that uses and tests the written converters of a few designs.
. test/standalone.inc

echo 'pub data Parcel { sent: Bool, label: Text? }' > src/legacy.stet
generate examples > src/types.stet
cp "$package/tests/examples/program.stet.in" src/main.stet
cleanly release
grep -q 'tests passed' ../report
