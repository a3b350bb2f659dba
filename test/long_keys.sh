#!/bin/sh
# A .stet script gets a development build, which is slower in some parts than in others. So this
# builds bench/long_keys.stet as a user's program is built, and times that.
set -eu

scratch=$(mktemp -d)
trap 'rm -rf "$scratch"' EXIT
stet build bench/long_keys.stet -o "$scratch/long_keys"
"$scratch/long_keys"
