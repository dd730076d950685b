#!/bin/sh
# Releases a new program that adds this package, as README.md says to. That release proves the
# package's claims again, and without what's saved in proofs/found/.
set -e

package=$PWD
program=$(mktemp -d)
trap 'rm -rf "$program"' EXIT
cd "$program"

stet new . tool
rm -rf src/* test/*
stet add "$package" music/looper

# This is README.md's first example.
awk '/^```$/ { exit } is_inside; /^```stet$/ { is_inside = 1 }' "$package/README.md" > src/main.stet
stet release
out/main > printed
printf '%s\n' '[1.5, 2.5, 3.5, 4.5]' '[1, 2, 3, 4]' | diff - printed
