#!/bin/sh
# Follows "Migrating a record type" in README.md, step by step.
. test/standalone.inc

section='## Migrating a record type'

readme_block "$section" stet 1 > src/legacy.stet
stet add "$package" local/variants
mkdir src/writer
readme_block "$section" stet 2 > src/writer/main.stet
stet release src/writer/main.stet
readme_block "$section" sh 1 > ../steps
sh -e ../steps
test ! -e deps/local.variants
readme_block "$section" text 1 > ../expected
head -n "$(wc -l < ../expected)" src/orders.stet | diff ../expected -

readme_block "$section" stet 3 > src/main.stet
cleanly release
readme_block "$section" text 2 > ../expected
out/main | diff ../expected -
