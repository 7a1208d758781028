#!/bin/sh
# Adds the package to a new project as README.md says to, and releases programs there. The package's
# own proofs don't show that this works.
. test/standalone.inc

section='## Records as data'

# Releases the program that's on standard input.
release() {
  sed 's|^import variants|import local/variants|' > src/main.stet
  stet release > ../report 2>&1 || { cat ../report; exit 1; }
}

# A program that claims nothing is given none of the package's proofs to do, so none can stop it.
expect_no_proofs() {
  if grep '^Proved' ../report; then exit 1; fi
}

stet add "$package" local/variants

readme_block "$section" stet 1 | release
expect_no_proofs
readme_block "$section" text 1 > ../expected
out/main | diff ../expected -

# The demo makes every call but `converters`, which test/migrating.sh releases.
release < "$package/demo/main.stet"
expect_no_proofs

release < "$package/tests/relying/main.stet"
grep -q '^Proved' ../report
