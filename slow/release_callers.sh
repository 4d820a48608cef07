#!/bin/sh
# Adds the package to a new program, as the README says to, and releases the README's example. That
# proves the package's claims again, with none of the proofs that are saved here or in the cache.
# Run it from the package's folder.
set -eu

package=$PWD
program=$(mktemp -d)
trap 'rm -rf "$program"' EXIT
cd "$program"
stet new . tool empty
stet add "$package" seismic/tremor

sed -n '/^    import seismic/,/^    }/s/^    //p' "$package/README.md" > src/main.stet
stet release --fresh
test "$(out/main | paste -s -d " ")" = "true false"
