#!/bin/sh
# Adds the package to a new project, as a user would, and runs the example in README.md there.
set -eu

package=$PWD
scratch=$(mktemp -d)
trap 'rm -rf "$scratch"' EXIT
cd "$scratch"
stet new paper tool empty > /dev/null
cd paper

# `stet add` warns of each guard and loop that it can't prove without the package's claims.
stet add "$package" local/citekeys > added.txt 2>&1 || { cat added.txt; exit 1; }
if grep -E 'unproved|panic|terminate' added.txt; then exit 1; fi

# Each line of the example that prints has a comment that says what it prints.
sed -n '/^```stet$/,/^```$/p' "$package/README.md" | grep -v '^```' > src/main.stet
sed -n 's|.*Console\.print(.*)  // ||p' src/main.stet > expected.txt
test -s expected.txt
stet run > printed.txt
diff expected.txt printed.txt
