#!/bin/sh
# Adds the package to a new program, and runs and proves the README's examples there. An importer
# proves some of the claims again without proofs/found/, so a proof can pass here and fail for it.
set -e
package=$PWD
folder=$(mktemp -d)
trap 'rm -rf "$folder"' EXIT
stet new "$folder/app" tool empty
cd "$folder/app"
stet add "$package" gpu/pagefence

# Takes the example's number, and what it has to print.
try_example() {
  awk -v wanted="$1" '/^```/ { fences += 1; next } fences == 2 * wanted - 1' "$package/README.md" \
    > src/main.stet
  stet run src/main.stet > "$folder/output"
  printf "$2" | diff - "$folder/output"
  stet prove --time-limit none
}

try_example 1 '0 1024 924\nno room\n524\n'
try_example 2 'copy 200 bytes from 2048 to 700\n1024\n'
try_example 3 '1024\n0 1024\n'
