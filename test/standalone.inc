# For the scripts that need a project of a user's. It makes one that doesn't have the package yet, and
# goes there. It isn't a script itself.
set -eu

package=$PWD
scratch=$(mktemp -d)
trap 'rm -rf "$scratch"' EXIT

# Runs one of the package's programs in tests/, with any further arguments.
generate() {
  (cd "$package" && main="tests/$1/main.stet" && shift && stet run "$main" -- "$@")
}

# Runs a command of stet's, which has to pass with no warning.
cleanly() {
  if ! stet "$@" > ../report 2>&1 || grep -qi 'warning' ../report; then
    cut -c 1-400 ../report
    exit 1
  fi
}

# Prints a block of code from README.md, given its section's heading, its language, and its position
# among that section's blocks in that language.
readme_block() {
  awk -v heading="$1" -v fence="\`\`\`$2" -v wanted="$3" '
    /^## / { in_section = ($0 == heading) }
    /^```$/ { in_block = 0 }
    in_block { print; found = 1 }
    in_section && $0 == fence && ++seen == wanted { in_block = 1 }
    END { exit !found }
  ' "$package/README.md"
}

cd "$scratch"
stet new program tool empty
cd program
