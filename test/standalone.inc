# For the scripts that try written converters. It makes a project that doesn't have the package, and
# goes there. It isn't a script itself.
set -eu

package=$PWD
scratch=$(mktemp -d)
trap 'rm -rf "$scratch"' EXIT

# Runs one of the package's programs in tests/, with any further arguments.
generate() {
  (cd "$package" && main="tests/$1/main.stet" && shift && stet run "$main" -- "$@")
}

# Runs a command of stet's, which has to pass with no warning.
cleanly() {
  if ! stet "$@" > ../report 2>&1 || grep -qi 'warning' ../report; then
    cut -c 1-400 ../report
    exit 1
  fi
}

cd "$scratch"
stet new program tool empty
cd program
