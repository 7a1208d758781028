#!/bin/sh
# Compiles the declarations of many designs. It runs in the package's folder.
set -eu

mkdir -p tmp
stet run tests/declarations/main.stet > tmp/declarations.stet
grep -q '^pub type ' tmp/declarations.stet
stet check tmp/declarations.stet
