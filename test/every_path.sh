#!/bin/sh
set -e

mkdir -p tmp
stet build tests/every_path.stet -o tmp/every_path
tmp/every_path
