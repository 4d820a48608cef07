#!/bin/sh
# Adds the package to a new program, as the README says to, and releases the README's examples and
# each of slow/callers. A release proves again whichever of the package's claims its program needs,
# with none of the proofs that are saved here, and a proof that only just passes here can fail
# there. Run it from the package's folder.
set -eu

package=$PWD
program=$(mktemp -d)
trap 'rm -rf "$program"' EXIT
cd "$program"
stet new . tool empty
stet add "$package" seismic/tremor

failed=""

release() {
  rm -rf proofs
  stet release --fresh || failed="$failed $1"
}

# Takes a name, a pattern for the end of the example's import, and what it should print.
release_example() {
  sed -n "/^    import seismic.*$2\$/,/^    }/s/^    //p" "$package/README.md" > src/main.stet
  release "README.md's-$1"
  test "$(out/main | paste -s -d ' ')" = "$3" || failed="$failed README.md's-$1-output"
}

release_example filter tremor "true false"
release_example index "index { .* }" "north: might hold south: stale"

for caller in "$package"/slow/callers/*.stet; do
  sed 's|^import tremor|import seismic/tremor|' "$caller" > src/main.stet
  release "${caller##*/}"
done

test -z "$failed" || { echo "failed:$failed" >&2; exit 1; }
