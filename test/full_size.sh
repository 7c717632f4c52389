#!/bin/sh
# Runs the built benchmark, which panics if a million blocks break a rule, or if it takes five
# seconds to refuse a request to move some, or to resize them all twice. It takes about ten seconds,
# and would take hours if an ordinary request scanned the holes.
set -e
folder=$(mktemp -d)
trap 'rm -rf "$folder"' EXIT
stet build bench/main.stet -o "$folder/bench"
timeout 300 "$folder/bench"
