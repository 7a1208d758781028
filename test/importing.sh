#!/bin/sh
# Adds the package to a new program as README.md says to, and releases that program. It runs in the
# package's folder.
set -eu

package=$PWD
program=$(mktemp -d)
trap 'rm -rf "$program"' EXIT

# Prints README.md's block of code in this language.
readme_block() {
  sed -n "/^\`\`\`$1\$/,/^\`\`\`\$/p" "$package/README.md" | sed '1d;$d'
}

cd "$program"
stet new example tool empty
cd example
stet add "$package" local/variants
readme_block stet > src/main.stet
readme_block text > ../expected
stet release
out/main | diff ../expected -
