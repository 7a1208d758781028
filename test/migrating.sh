#!/bin/sh
# Follows "A whole migration" in README.md, step by step.
. test/standalone.inc

# Prints that section's block of code that's in this language, and at this position among those.
readme_block() {
  awk -v fence="\`\`\`$1" -v wanted="$2" '
    /^## / { in_section = ($0 == "## A whole migration") }
    /^```$/ { in_block = 0 }
    in_block { print }
    in_section && $0 == fence && ++seen == wanted { in_block = 1 }
  ' "$package/README.md"
}

readme_block stet 1 > src/legacy.stet
stet add "$package" local/variants
mkdir src/writer
readme_block stet 2 > src/writer/main.stet
stet release src/writer/main.stet
readme_block sh 1 > ../steps
sh -e ../steps
test ! -e deps/local.variants

readme_block stet 3 > src/main.stet
cleanly release
readme_block text 1 > ../expected
out/main | diff ../expected -
