#!/bin/sh
# Adds the package to a new program, as the README says to, and releases the README's examples and
# each of slow/callers. A release proves again whichever of the package's claims its program needs,
# with none of the proofs that are saved here, and a proof that only just passes here can fail
# there. Run it from the package's folder.
set -eu

package=$PWD
program=$(mktemp -d)
trap 'rm -rf "$program"' EXIT
cd "$program"
stet new . tool empty
stet add "$package" seismic/tremor

failed=""

release() {
  rm -rf proofs
  stet release --fresh || failed="$failed $1"
}

# Takes a command of the last release, and what it should print.
expect_output() {
  test "$("out/$1" | paste -s -d ' ')" = "$2" || failed="$failed output-of-'$2'"
}

# Takes a pattern for the end of the example's import.
example() {
  sed -n "/^    import seismic.*$1\$/,/^    }/s/^    //p" "$package/README.md"
}

caller() {
  sed 's|^import tremor|import seismic/tremor|' "$package/slow/callers/$1"
}

example tremor > src/main.stet
release "README.md's-filter"
expect_output main "true false"

# Each command is proved by itself, so this second one gets no help from the first.
example "index { .* }" > src/main.stet
mkdir src/init
caller starter.stet > src/init/main.stet
release "README.md's-index-and-init"
expect_output main "north: might hold south: stale"
expect_output init 19
rm -r src/init

for path in "$package"/slow/callers/*.stet; do
  name=${path##*/}
  caller "$name" > src/main.stet
  release "$name"
  case $name in
    starter.stet) expect_output main 19 ;;
    empty_searcher.stet) expect_output main "A: not indexed" ;;
  esac
done

test -z "$failed" || { echo "failed:$failed" >&2; exit 1; }
