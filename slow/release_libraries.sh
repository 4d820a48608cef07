#!/bin/sh
# Adds the package to a new library, and releases and publishes it with each of the package's calls
# as its only one. The library is handed what that call needs, so it reaches as little of the
# package as any caller could. Each is tried again with the README's claim about panics, which needs
# more of the package's proofs. Run it from the package's folder.
set -eu

package=$PWD
work=$(mktemp -d)
trap 'rm -rf "$work"' EXIT
mkdir "$work/station"
cd "$work/station"
stet new . package empty --name station
stet add "$package" seismic/tremor

failed=""

fail() {
  failed="$failed
  $1"
}

# Takes an import, and a function's parameters, result and body, and any claim.
write_library() {
  printf 'pub module\n\nimport seismic/%s\n\npub fn use_it(%s) -> %s {\n  %s\n  %s\n}\n' \
    "$1" "$2" "$3" "${5-}" "$4" > station.stet
  stet fmt
}

# Takes what to call the library if it fails.
ship() {
  rm -rf proofs "$work/site"
  stet release || fail "releasing $1"
  stet publish "$work/site" station 1.0 || fail "publishing $1"
}

try_call() {
  for claim in '' 'claim never panics except ["deep recursion"]'; do
    write_library "$@" "$claim"
    ship "$4 $claim"
  done
}

filter='filter: tremor.Filter'
try_call tremor "$filter, time: Int" Bool 'filter.might_hold(time, time)'
try_call tremor "$filter" 'List<u8>' 'filter.save()'
try_call tremor "$filter" Int 'filter.memory_size()'
try_call tremor 'times: [Int]' 'tremor.Filter?' 'tremor.build(times) catch _ { none }'
try_call tremor 'saved: [u8]' 'tremor.Filter?' 'tremor.load(saved) catch _ { none }'

index='tremor/index'
archive='archive: index.Index'
or_false='catch _ { return false }; true'
try_call $index '' index.Index 'index.Index.new()'
try_call $index "$archive, listing: [index.Listed]" Size 'archive.search(0, 10, listing).size'
try_call $index "$archive" 'List<u8>' 'archive.save()'
try_call $index "edit $archive" Bool 'archive.remove("F"); true'
try_call $index "edit $archive, at: Int" Bool "archive.trim(\"F\", \"1\", \"2\", at) $or_false"
try_call $index "edit $archive, at: Int" Bool "archive.put(\"F\", \"1\", [at]) $or_false"
try_call $index "edit $archive, at: Int" Bool "archive.append(\"F\", \"1\", \"2\", [at]) $or_false"
try_call $index 'saved: [u8]' 'index.Index?' 'index.Index.load(saved) catch _ { none }'

# Takes a name for a new program, a line for its package.stet, and what to give `stet add`.
use_library() (
  mkdir "$work/$1"
  cd "$work/$1"
  stet new . tool empty
  echo "$2" >> package.stet
  shift 2
  cat > src/main.stet <<'END'
import seismic/station

fn main() {
  Console.print("{station.use_it([1000, 52_000], 50_000, 52_000)}")
  Console.print("{station.use_it([1000, 52_000], 52_001, 60_000)}")
}
END
  stet add "$@" && stet release && test "$(out/main | paste -s -d ' ')" = "true false"
)

# A library that builds a filter and asks it is published. A program can add either that release or
# the library's folder.
write_library tremor 'times: [Int], from: Int, to: Int' Bool \
  'filter = tremor.build(times) catch _ { return true }; filter.might_hold(from, to)'
ship station
use_library from_folder '' "$work/station" seismic/station || fail "adding its folder"
use_library from_site "source seismic $work/site" seismic/station 1.0 || fail "adding its release"

test -z "$failed" || { echo "failed:$failed" >&2; exit 1; }
