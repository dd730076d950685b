#!/bin/sh
set -e

mkdir -p tmp
stet build test/programs/bounded_work.stet -o tmp/bounded_work
tmp/bounded_work
