#!/bin/sh
# Runs the built benchmark, which panics if a million blocks break a rule. It takes about ten
# seconds, and would take hours if a request scanned the holes.
set -e
folder=$(mktemp -d)
trap 'rm -rf "$folder"' EXIT
stet build bench/main.stet -o "$folder/bench"
timeout 300 "$folder/bench"
