#!/bin/sh
# Runs a whole session through the built benchmark. The expected line is what it prints with the
# allocator in tests/plain, and its digest covers every offset and every frame's counts.
#
# If the offsets change again, seeds 1 to 4 may have 250 refusals in all, and each has to end with
# padding under 2% of the bytes in use.
set -e
folder=$(mktemp -d)
trap 'rm -rf "$folder"' EXIT
stet build bench/session.stet -o "$folder/session"
timeout 300 "$folder/session" > "$folder/output"
echo "25156 blocks, 365441703 bytes free, 10498502 of padding, 0 refusals, digest 65fbab7c9ca5749d" |
  diff - "$folder/output"
