#!/bin/sh
# Releases and runs the written converters of designs with awkward names, types and rules.
. test/standalone.inc

echo 'pub const value = 0' > src/record.stet
generate awkward > src/main.stet
cleanly release
out/main
