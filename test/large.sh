#!/bin/sh
# Releases and runs the written converters of a design with 40 variants, and one with 256 cases.
. test/standalone.inc

generate large > src/main.stet
cleanly release
out/main
