#!/bin/sh
# Adds the package to a new program, as the README says to, and releases the README's example and
# each of slow/callers. A release proves again whichever of the package's claims its program needs,
# with none of the proofs that are saved here, and a proof that only just passes here can fail
# there. Run it from the package's folder.
set -eu

package=$PWD
program=$(mktemp -d)
trap 'rm -rf "$program"' EXIT
cd "$program"
stet new . tool empty
stet add "$package" seismic/tremor

failed=""

release() {
  rm -rf proofs
  stet release --fresh || failed="$failed $1"
}

sed -n '/^    import seismic/,/^    }/s/^    //p' "$package/README.md" > src/main.stet
release README.md
test "$(out/main | paste -s -d ' ')" = "true false" || failed="$failed README.md's-output"

for caller in "$package"/slow/callers/*.stet; do
  sed 's|^import tremor|import seismic/tremor|' "$caller" > src/main.stet
  release "${caller##*/}"
done

test -z "$failed" || { echo "failed:$failed" >&2; exit 1; }
