#!/bin/sh
# Compares the written converters and reports of random designs with the package's own.
. test/standalone.inc

generate compared > src/main.stet
cleanly test
grep -q ' 225 tests passed' ../report
