#!/bin/sh
set -e

mkdir -p tmp
stet build test_programs/every_path.stet -o tmp/every_path
tmp/every_path
