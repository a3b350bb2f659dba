#!/bin/sh
# Adds the package to a new project, as a user would.
set -eu

package=$PWD
scratch=$(mktemp -d)
trap 'rm -rf "$scratch"' EXIT
cd "$scratch"
stet new paper tool empty > /dev/null
cd paper

# `stet add` warns of each guard and loop that it can't prove without the package's claims.
stet add "$package" local/citekeys > added.txt 2>&1 || { cat added.txt; exit 1; }
if grep -E 'unproved|panic|terminate' added.txt; then exit 1; fi
