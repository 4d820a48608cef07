# tremor
This package tells a seismic archive which files certainly hold no tremors between two instants, so
that they can stay unopened. It takes about two bytes an event. It sometimes raises a false alarm,
which gets a file opened for nothing, but it never calls a range empty that has a tremor.

Use **a lone filter** for a file that never changes, and keep it beside that file. Use **the index**
to search many files at once, or if they gain and drop events, since it notices a file that has
changed and a lone filter can't.

Add the package to a program with `stet add PATH/TO/THIS/FOLDER seismic/tremor`. A time is any Int,
such as nanoseconds since 1970, and you have to ask in the unit that you built in. A file's times have
to be in order, and may repeat. A range includes both of its endpoints, which can come in either order.

## Using a lone filter

    import seismic/tremor

    fn main() {
      times = [1_000, 52_000, 52_400, 9_000_000]  // One file's events, in order.
      saved = tremor.build(times).save()          // Keep these bytes beside the file.

      filter = tremor.load(saved)
      Console.print("{filter.might_hold(50_000, 52_000)}")     // true: open the file
      Console.print("{filter.might_hold(100_000, 8_000_000)}") // false: it certainly has none
    }

`build` fails with `OutOfOrder` if the times aren't sorted. If `load` fails with a `LoadError`, open
the file or build its filter again.

`build` and `Index.new` also take `extra_bits`, from 0 to 56, which is 4 by default. Each extra bit
about halves the false alarms, and costs up to a bit an event.

## Using the index
The index keeps each file under a name and a stamp, such as its size and date. Both are any text, and
are compared exactly. It opens no files itself.

    import seismic/tremor/index { Index, Listed }

    fn main() {
      var archive = Index.new()
      archive.put("north", "v1", [1_000, 52_000])
      archive.put("south", "v1", [20_000_000])

      // In one change, north gained an event and dropped its first. Append, and only then trim.
      archive.append("north", "v1", "v2", [9_000_000])
      archive.trim("north", "v2", "v2", 52_000)
      saved = archive.save()

      // The files that are there now, with their present stamps.
      listing = [Listed { name: "north", stamp: "v2" }, Listed { name: "south", stamp: "v2" }]
      for file in Index.load(saved).search(8_000_000, 9_000_000, listing) {
        Console.print("{file.name}: {file.reason}")  // north: might hold, and then south: stale
      }
    }

| Call | What it does |
|-|-|
| `put(name, stamp, times)` | It replaces whatever the name had, or fails with `OutOfOrder`. |
| `append(name, previous_stamp, stamp, times)` | It adds just the new times, which may equal the file's last. It fails with `:unknown_name`, `:wrong_stamp`, `:out_of_order(position)` or `:before_last`. |
| `trim(name, previous_stamp, stamp, instant)` | It drops any events before the instant, and keeps one that's at it. A file with none left is like one that was put with no times. It fails with `:unknown_name` or `:wrong_stamp`. |
| `remove(name)` | It forgets the name, if it's known. |
| `search(from, to, listing)` | It returns the listed files to open, in the listing's order. Each has a reason, which is `:not_indexed`, `:stale` or `:might_hold`. |
| `save()`, `Index.load(saved)` | They turn the whole index into bytes and back. If loading fails with an `index.LoadError`, start from an empty index. |

**The rule on stamps.** A file's stamp has to change whenever its times do, and never to one that it
had with other times. Give the index a stamp only with a call that leaves it holding every time that
the file has under that stamp. It may also hold some that the file has dropped.

**When one change both gains and drops events, append first, to the new stamp. Then trim, keeping
that stamp,** at an instant no later than the first event that the file now has. Say that F held
1000, 2000 and 3000 with stamp 1, and now holds 2000, 3000 and 4000 with stamp 2:

    archive.append("F", "1", "2", [4000])
    archive.trim("F", "2", "2", 2000)

Between the two calls, the dropped events are only false alarms. If the append is refused, so is the
trim, and the file is stale until it's put again.

**Never trim first.** A trim from 1 to 2 passes F as up to date without its event at 4000. The append
from 1 to 2 is then refused, and a search at 4000 leaves F out. The index can't tell that from a
change that only dropped events.

## What's proved, and what's only tested
These rules are proved of the code that ships, for every input:
- **A filter never calls a range empty that has a tremor in it or on an endpoint.**
- **A search never leaves out a listed file that has such a tremor,** after any calls, refusals and
  reloads, if you keep the rule on stamps. Appending and then trimming keeps it, even between the two
  calls, or if they're refused.
- A search returns every listed file that's unknown or stale, with that reason, and no unlisted file.
- There's no false alarm for a file with no events, or wholly after a file's last event. There's none
  wholly before its first either, unless it was trimmed.
- After a trim, a range that ends before its instant never gives the file as might hold, unless a
  later put or append gives the file a time that early.
- A trim adds no false alarm, though gaining times may. An append with no times changes only the stamp.
- `build`, `put`, `append` and `trim` refuse for just the reasons above, with the first that applies.
  `build` and `append` name the first time that's out of order. A refusal changes nothing, and no call
  changes another name's file.
- A filter or an index that this release saves always loads, and gives the same answers. A reloaded
  index goes on doing so after further calls.
- Saved bytes are refused if they're cut short, if any one byte is changed, or if their checksum is
  wrong. An index is also refused if it's added to, and neither kind loads as the other.
- No call panics, and each one ends, even for bytes that are forged with the right checksum.

That a trim adds no false alarm, and that a reload or an empty append changes no answer, are proved
for a search that lists one file. The proofs don't cover running out of memory. They trust the claims
of Stet's own libraries, and assume that the code which a claim calls returns. The rules are stated in
proved.stet, tremor.stet and index.stet.

These are only tested:
- A filter rules out ranges between its first and last events just as a plain model of it does. A file
  that was put answers as a lone filter does, until it gains or drops times. With 56 extra bits, no
  file has any false alarms.
- A search keeps the listing's order.
- The saved formats stay the same, so what earlier releases saved still loads with the same answers.
- A filter with a byte added is refused. Damage to several bytes is left to the CRC-32.
- Ten million made-up events take under 2.25 bytes each, and under 3% of empty ranges placed at random
  are false alarms.
- A file that's appended one event at a time takes at most 3 saved bytes each from the 5,000th on, with
  under 4% false alarms, even if it's reloaded between appends. One that grows to 5,000, and then gains
  and loses one at a time, stays within 15,000 bytes. Both are tried on steady, clustered and evenly
  spaced events in nanoseconds, from a second to a day apart, with ranges a tenth of a gap long.
- Building ten million events and asking a million times takes under 10 s. So do a million appends,
  and 1,000 searches of 2,000 files.

## Limits
These can hide tremors:
- A lone filter can't tell that its file has changed, or that it's beside the wrong one.
- Bytes that are altered and given a new checksum may load.
- One in four billion of an earlier release's filters passes for an empty one if it's cut to exactly
  9 bytes.

These raise more false alarms:
- A range that just misses an event is usually a false alarm. For a second that starts 1 ms after one,
  that's 84 to 94% of the time, and still 78 to 89% with 8 extra bits.
- Evenly or nearly evenly spaced events can raise 6% in a lone filter, and far more in any file when
  ranges are long beside the gap. With an event every hour, in microseconds, 15% of empty 50-minute
  ranges were false alarms in a grown file, and 31% in one that was put. With 6 extra bits, those were
  4% and 8%.
- False alarms may fall between a trim's instant and the first event that's left.

These take more space:
- Events that all come in near-identical pairs can cost about 4 bytes each saved, and 4.5 in memory.
- The 3 bytes an event don't cover a long name or stamp, a file of under 5,000 events, or a sparse
  catalog with many aftershocks within a second of each other. One of those took 16.3 KB for 5,000.
- Dropped events keep their space until the last of their filter goes (see "How it works"). A file
  that was put whole stays that large until then, so one that's put with 5,000 and keeps its latest
  5,000 can reach 20 KB.
- A file that grew long before its first trim shrinks slowly. Trimmed to 5,000 events, a file of
  100,000 can take 20 KB until it next gains one. A file of a million can take 40 KB, and then about
  20 KB until it has dropped a few thousand more.
- `filter.memory_size()` counts only the trie. It leaves out 1 to 3 KB of overhead, which is most of a
  small filter. A file that grew pays that for each of its filters, so 2,000 such files of 5,000 take
  about 75 MB. Putting a file again makes it one filter.

## Releasing a program or a library that uses it
Either can be released, whichever calls it makes, and a library can be published. A first release or
publish can take a few minutes, as it proves again those of the package's claims that it needs.
Builds after that take seconds.

`stet add` says that the package has about 100 unproved guards, which its claims may rule out. They
do, and `stet prove` in the package's own folder shows it. The `must not panic` line that asks for
that proof is in proved.stet, since in a module that you import it would stop a library from being
published.

Stet refuses to release a caller that says `must not panic`, as that line can't use this package's
proofs. Write `must only panic explicitly` instead, and to cover the package's code too, give the
calling function `claim never panics except ["deep recursion"]`. A search goes at most 8 levels deep.

## Size and speed
These figures are for made-up events with aftershocks and 4 extra bits, on four cores of a shared
server. False alarms are for an empty second, placed at random and checked against a sorted list.

| | A lone filter of ten million events | An index of 2,000 files of 5,000, put whole | The same, appended one at a time |
|-|-:|-:|-:|
| Bytes an event, saved | 1.90 | 2.20 | 2.46 |
| False alarms | 0.33% | 0.47% | 0.22% |
| Building | 10 ms | 60 ms | 500 ms |
| Asking | 40 ms for a million ranges | 0.2 s for 1,000 searches | 1.1 s for 1,000 searches |

The first column is from `stet build bench/main.stet -o tmp/bench && tmp/bench`, and the others are
from bench/index.stet. Both print more, as does bench/lone_filters.stet, which times many small filters.

## How it works
Each time, less the file's first, is a byte string in a trie, cut off once it differs from its
neighbours. Its leaf keeps the extra bits. The busy levels near the root are bitmaps, the rest are
packed labels, and rank and select find a node's children. This is the design of SuRF (Zhang and
others, 2018). A search starts at the front, a dense level where one word rules out most ranges, and
a small file may spend up to 8 KB on that. A file of more than 8,192 events is built on several cores,
unless you set `STET_CORES=1`.

A filter can't be added to or cut, so the index keeps a file as a row of filters. Appended times wait
in a plain list until there are 256 of them, or more in a long file, and then become a filter. A trim
throws away the filters whose events have all gone, and notes where the next one now starts.

## What each folder is for
Callers import tremor.stet for a lone filter, and index.stet for the index.

| Folder | What it holds |
|-|-|
| trie/ | The filter's trie, with its longer lemmas in trie/proofs/. The saved format starts in tremor.stet. |
| index/ | The rules for growing and trimming a file. The index's saved format is in index/format/. |
| model/ | Plain lists that say what each level of the trie should hold, which only the proofs use. |
| proofs/ | The lemmas for tremor.stet, and the proofs that Stet has saved. |
| tests/ | Tests of the public calls, which `stet test` runs along with those beside each module. |
| test/ | Programs that check size and speed at full scale. `stet test --scripts` looks for this name. |
| slow/ | Scripts that release programs and libraries that use the package. |
| bench/ | The benchmarks, and the made-up catalogs and helpers that they share with the tests. |
| demo/ | A search of 200 station files as they change: `stet build demo/main.stet -o tmp/demo && tmp/demo`. |

A proof that passes here can still fail in a caller. So after changing one, or the code in trie/, run
slow/release_callers.sh and slow/release_libraries.sh. The first also runs this page's two programs.
They take about 15 minutes each, so CI doesn't run them.
