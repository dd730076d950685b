#!/bin/sh
# Runs a long session on optimized code, since that's where memory might be left untouched.
set -e

if [ ! -r /proc/self/stat ]; then
  echo "page faults are read from Linux's /proc" > "$SKIP_FILE"
  exit 0
fi

mkdir -p tmp
stet build test_programs/full_size.stet -o tmp/full_size
tmp/full_size
