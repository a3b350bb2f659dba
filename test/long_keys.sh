#!/bin/sh
# A .stet script gets a development build, which is slower in some parts than in others. So this
# builds long_keys/main.stet as a user's program is built, and times that.
set -eu

scratch=$(mktemp -d)
trap 'rm -rf "$scratch"' EXIT
stet build test/long_keys/main.stet -o "$scratch/long_keys"
"$scratch/long_keys"
