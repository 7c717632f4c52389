#!/bin/sh
# Runs a whole session through the built benchmark. The expected line is what it prints with the
# allocator in tests/plain, and its digest covers every offset and every frame's counts.
#
# If the offsets change again, run seeds 1 to 12 by hand. Each has to end with padding under 2% of
# the bytes in use, and at least six have to have at most 100 refusals. With a budget of 2 MiB they
# may have 30 in all, and their calls that move blocks have to copy, in all, under a tenth of what
# they ask for.
set -e
folder=$(mktemp -d)
trap 'rm -rf "$folder"' EXIT
stet build bench/session.stet -o "$folder/session"
timeout 300 "$folder/session" > "$folder/output"
echo "25156 blocks, 365441703 bytes free, 10364821 of padding, 30 refusals, digest e4dd17e29c6019c0" |
  diff - "$folder/output"

# Seed 4 has 68 refusals without a budget. With one of 2 MiB it may have 10, the calls that move
# blocks have to copy under a tenth of what they ask for, and one that finds no hole gets 10 ms.
timeout 300 "$folder/session" 100000 4 2097152 > "$folder/output" 2>&1
cat "$folder/output"
awk '
  / refusals, / && $9 <= 10 { passed += 1 }
  / calls copied / && $1 > 0 && 10 * $4 < $8 { passed += 1 }
  / calls found no hole, / && $6 < 10000 { passed += 1 }
  END { exit passed != 3 }
' "$folder/output"
