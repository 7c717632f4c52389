#!/bin/sh
# Runs a whole session through the built benchmark. The expected line is what the allocator printed
# before it was tuned, and its digest covers every offset and every frame's counts.
set -e
folder=$(mktemp -d)
trap 'rm -rf "$folder"' EXIT
stet build bench/session.stet -o "$folder/session"
timeout 300 "$folder/session" > "$folder/output"
echo "25156 blocks, 365441703 bytes free, 9421866 of padding, 111 refusals, digest 61cc491df99d1006" |
  diff - "$folder/output"
