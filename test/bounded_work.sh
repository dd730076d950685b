#!/bin/sh
set -e

mkdir -p tmp
stet build test_programs/bounded_work.stet -o tmp/bounded_work
tmp/bounded_work
