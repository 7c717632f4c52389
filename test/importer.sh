#!/bin/sh
# Adds the package to a new program, and runs and proves the README's example there. An importer
# proves some of the claims again without proofs/found/, so a proof can pass here and fail for it.
set -e
package=$PWD
folder=$(mktemp -d)
trap 'rm -rf "$folder"' EXIT
stet new "$folder/app" tool empty
cd "$folder/app"
stet add "$package" gpu/pagefence
sed -n '/^```stet$/,/^```$/{/^```/!p;}' "$package/README.md" > src/main.stet
stet run src/main.stet > "$folder/output"
printf '0 1024 924\nno room\n524\n' | diff - "$folder/output"
stet prove --time-limit none
