# tremor
A compact filter that tells a seismic archive which files certainly hold no tremors between two
instants, so they can stay unopened. It takes about two bytes an event. It sometimes raises a false
alarm, but it never calls a range empty that has a tremor in it or on an endpoint.

Add it to a program with `stet add PATH/TO/THIS/FOLDER seismic/tremor`, and then:

    import seismic/tremor

    fn main() {
      times = [1_000, 52_000, 52_400, 9_000_000]  // One file's events, in order.
      saved = tremor.build(times).save()          // Keep these bytes beside the file.

      filter = tremor.load(saved)
      Console.print("{filter.might_hold(50_000, 52_000)}")     // true: open the file
      Console.print("{filter.might_hold(100_000, 8_000_000)}") // false: it certainly has none
    }

A time is any Int, such as nanoseconds since 1970. Ask a filter in the unit that it was built in, and
build it again if its file changes, or else use the index below.

| Call | What it does |
|-|-|
| `build(times, extra_bits = 4)` | Builds a filter. Times may repeat, and it fails with `OutOfOrder` if they aren't sorted. Each extra bit, up to 56, about halves the false alarms and costs up to a bit an event. |
| `filter.might_hold(from, to)` | Returns false only if the range is certainly empty. Both endpoints count, in either order. |
| `filter.save()` | Returns the filter as bytes, with a checksum. The format is at the top of tremor.stet. |
| `load(saved)` | Reads those bytes. If it fails with a `LoadError`, open the file or build its filter again. |
| `filter.memory_size()` | Returns how many bytes its trie takes in memory. That leaves out 1 to 3 KB of overhead, which is most of a small filter. The figures below leave it out too. |

## An index for a whole archive
A lone filter can't tell that its file has changed. An index keeps every file under a name and a
stamp, such as its size and date, and takes a file's new times without its old ones. A file can also
drop its oldest.

    import seismic/tremor/index { Index, Listed }

    fn main() {
      var archive = Index.new()
      archive.put("north", "v1", [1_000, 52_000])
      archive.put("south", "v1", [20_000_000])

      // In one change, north gained an event and dropped its first. Append, and only then trim.
      archive.append("north", "v1", "v2", [9_000_000])
      archive.trim("north", "v2", "v2", 52_000)
      saved = archive.save()

      // The files that are there now, with their present stamps.
      listing = [Listed { name: "north", stamp: "v2" }, Listed { name: "south", stamp: "v2" }]
      for file in Index.load(saved).search(8_000_000, 9_000_000, listing) {
        Console.print("{file.name}: {file.reason}")  // north: might hold, and then south: stale
      }
    }

Names and stamps are any text, and are compared exactly. A file's stamp has to change whenever its
times do, and never to one that it had with other times. Give the index a stamp only with a call that
leaves it holding every time that the file has under that stamp. It may also hold some that the file
has dropped. The index opens no files, and a call that's refused leaves it as it was.

**When one change both gains and drops events, append first, to the new stamp. Then trim, keeping
that stamp,** at an instant no later than the first event that the file now has. Say that F held
1000, 2000 and 3000 with stamp 1, and now holds 2000, 3000 and 4000 with stamp 2:

    archive.append("F", "1", "2", [4000])
    archive.trim("F", "2", "2", 2000)

Between the two calls, the dropped events are only false alarms. If the append is refused, so is the
trim, and the file is stale until it's put again.

**Never trim first.** A trim from 1 to 2 passes F as up to date without its event at 4000. The append
from 1 to 2 is then refused, and a search at 4000 leaves F out. The index can't tell that from a
change that only dropped events.

| Call | What it does |
|-|-|
| `Index.new(extra_bits = 4)` | Makes an empty index. The extra bits are as for a filter. |
| `archive.put(name, stamp, times)` | Replaces whatever the name had. It fails with `OutOfOrder` as `build` does. Until it gains or drops times, the file answers exactly as a lone filter would. |
| `archive.append(name, previous_stamp, stamp, times)` | Adds just the new times, which may repeat or equal the file's last. With none, only the stamp changes. It fails with the first `AppendError` that applies: `:unknown_name`, `:wrong_stamp`, `:out_of_order(position)` or `:before_last`. |
| `archive.trim(name, previous_stamp, stamp, instant)` | Drops the file's events before the instant, if it has any, and keeps one at it. They no longer get the file opened for a range that ends before the instant, though false alarms may fall between it and the first event left. With none left, it's like a file that was put with no times. It fails with the first `TrimError` that applies: `:unknown_name` or `:wrong_stamp`. |
| `archive.remove(name)` | Forgets a name, if it's known. |
| `archive.search(from, to, listing)` | Returns the listed files to open, in the listing's order. Each has a reason: `:not_indexed` or `:stale`, whatever the range, or `:might_hold`. Both endpoints count, in either order. |
| `archive.save()` | Returns the whole index as bytes, with a checksum. The format is at the top of index/format/index.stet. |
| `Index.load(saved)` | Reads those bytes. If it fails with an `index.LoadError`, start from an empty index, in which every file is not indexed. |

demo/main.stet searches an archive of 200 station files for one minute, and again as they change:

    stet build demo/main.stet -o tmp/demo && tmp/demo

## How it works
Each time, less the file's first, is a byte string in a trie, cut off once it differs from its
neighbours. Its leaf keeps a few extra bits of the rest. A level is a 256-bit bitmap for each node as
long as that costs about as little as packed labels would, and from the first level where it doesn't,
they're all packed labels. There are no pointers, as rank and select find a node's children. This is
the design of SuRF (Zhang and others, 2018). The code is in trie/.

Three things make it fast:
- **A search starts at the front,** a dense level whose bits are found by a shift, so one word rules
  out most ranges in a quiet file. A small file may spend a byte an event on its front, up to 8 KB.
- **A directory** keeps select's answers for the level below the front, if its nodes are wide. It's
  worked out on loading, and isn't saved.
- **The builder takes 64 times at once,** with vector code. A file of more than 8,192 events is built
  on several cores, and a large directory is too. `STET_CORES=1` keeps a program to one.

A filter can't be added to, so an index keeps a file that grows as a row of filters. Its latest times
wait in a plain list until there are 256 of them, or more in a long file, and then become a filter
with one more extra bit than was asked for. A search asks just one of a file's filters, or that list.

Nor can a filter be cut. A trim throws away the filters whose events have all gone, and notes where
the next one now starts. The code is in index.stet and index/.

## Size, speed and false alarms
    stet build bench/main.stet -o tmp/bench && tmp/bench

That compares the filter with a plain sorted list, on ten million made-up events in nanoseconds, one
a minute on average. These are its figures with 4 extra bits, on four cores of a shared server. Times
there about double when it's busy.

| | Steady events | With aftershocks |
|-|-:|-:|
| Bytes an event, saved | 1.81 | 1.90 |
| Bytes an event, in memory (the list takes 8) | 1.99 | 2.10 |
| Building | 10 ms | 10 ms |
| A million queries anywhere (the list takes about 100 ms) | 40 ms | 40 ms |
| A million just after an event (the list takes 100 to 150 ms) | 90 ms | 110 to 150 ms |
| False alarms, for an empty second anywhere | 0.42% | 0.33% |
| The same, with 0 extra bits | 6.7% | 5.2% |
| The same, with 8 extra bits | 0.03% | 0.02% |
| False alarms, for an empty second that starts 1 ms after an event | 94% | 84% |

As the last row shows, a range that just misses an event is usually a false alarm, since the event's
last bits were cut off. The rate also depends on where the usual gap between events falls in a byte,
and is nearly 3% if they're 4 s apart on average, or 6% if they're exactly that, and more for long
ranges. Events that all come in near-identical pairs need longer paths, and can cost about 4 bytes
each saved, and 4.5 in memory.

    stet build bench/lone_filters.stet -o tmp/lone_filters && tmp/lone_filters

That times lone filters, ten times over, with ranges of a second to an hour. Half are within a
minute of an event. One round takes about 170 ms:

| | A catalog of ten million events | 2,000 files of 5,000 over a year |
|-|-:|-:|
| Building | 12 ms, or 30 on one core | 36 ms |
| Saving and loading | 11 ms | 9 ms |
| Asking | 52 ms for a million ranges | 50 ms for 1,000 ranges of every file |
| Bytes an event, saved | 1.90 | 2.19 |
| Bytes an event, in memory | 2.10 | 2.47 |

    stet build bench/index.stet -o tmp/index && tmp/index

That measures an index with 4 extra bits, on events with aftershocks. Each search is for one second,
placed at random, and lists every file:

| | 2,000 files of 5,000, put whole | The same, appended one at a time | One file of a million, appended one at a time |
|-|-:|-:|-:|
| Bytes an event, saved | 2.20 | 2.46 | 1.98 |
| False alarms | 0.47% | 0.22% | 0.15% |
| Putting or appending | 60 ms | 500 ms | 30 ms |
| Saving and loading | 40 ms | 80 ms | 2 ms |
| Searching | 0.2 s for 1,000 | 1.1 s for 1,000 | 0.14 s for a million |

A file that grew costs more in memory than one that was put, as each of its filters has its own
overhead. An index of 2,000 such files of 5,000 takes about 75 MB. Putting a file again makes it one
filter.

A file that keeps its latest 5,000 events, gaining and losing one at a time, usually saves in 10 to
13 KB. A trim takes a few microseconds. Dropped events keep their space until the last of their
filter goes, so a file that was put whole stays that large until then. One that grew long before it
was first trimmed has longer filters, and a longer list of latest times that's only packed when it
next gains one. Trimmed to 5,000, a file of 100,000 can take 20 KB until then, and 14 KB after.
One of a million can take 40 KB, and then about 20 KB until it has dropped a few thousand more.

Two kinds of catalog do worse than the figures above:
- **A sparse one with many aftershocks within a second of each other** can take over 3 bytes an
  event. One in milliseconds peaked at 16.3 KB for 5,000 events.
- **Evenly or nearly evenly spaced events** can raise far more than 4% false alarms, when ranges are
  long beside the gap. With an event every hour, in microseconds, 15% of empty 50-minute ranges were
  false alarms in a grown file, and 31% in one that was put. With 6 extra bits, those were 4% and 8%.

The 3 bytes an event also leave out a long name or stamp, and a file of under 5,000 events.

A filter that's altered and given a new checksum may load, and hide tremors. One in four billion of an
earlier release's filters passes for an empty one if it's cut to exactly 9 bytes.

## What's proved, and what's tested
Proved of the code that ships, for every input:
- **A range that has a tremor in it or on an endpoint is never called empty,** whichever way round
  its instants come, and with any number of extra bits.
- A range that's wholly before or after a file's events is called empty, as is any range if it has
  none.
- `build` refuses exactly the lists that are out of order, and names the first time that is.
- A filter that this release saves always loads, and gives the same answers.
- It's refused if it's cut short anywhere, or if any one byte is changed. `load` only accepts bytes
  whose checksum is right.
- Building, saving, loading any bytes and asking never panic, and always end. That holds for a filter
  that's forged with the right checksum too, though its answers may be wrong.

And of the index:
- **A search never leaves out a listed file that has a tremor in the range or on an endpoint,** after
  any puts, appends, trims, removals, refusals and reloads. That's so long as the file has just one
  list of times under each stamp, and no call leaves out one of its new stamp's times. A change that's
  recorded by appending and then trimming meets that, even between the two calls, or if they're
  refused. Trimming first doesn't.
- A search returns every listed file that's unknown or stale, with that reason, and no unlisted file.
- A range that's wholly after a file's last event is never a false alarm. Nor is one that's wholly
  before its first, unless the file was trimmed.
- **After a trim, a range that ends before its instant never gives the file as might hold,** unless
  a later put or append gives the file a time that early.
- **A trim adds no false alarm** to a range that left the file out before it. Gaining times may.
- An append with no times changes nothing but the stamp, and so no answer.
- `put` refuses exactly the lists that are out of order. `append` refuses for just its four reasons,
  and `trim` for its two, with the first that applies. A refusal changes nothing, and no call
  changes another name's file.
- A saved index always loads. It then gives the same answers as the original, and goes on doing so
  after the same puts, appends, trims and removals.
- A saved index is refused if it's cut short anywhere, added to, or has any one byte changed. It
  never loads as a filter, nor a saved filter as an index.
- No call panics, and each one ends, even for bytes that are forged with the right checksum.

That a trim adds no false alarm, and that a reload or an empty append changes no answer, are proved
for a search that lists one file. The other rules about a search are proved for any listing.

The proofs don't cover running out of memory, and they trust the claims of Stet's own libraries.
`stet prove` says it assumes that the code which the claims call returns. Every guard is proved too,
though some are still tested at run time.

Only tested:
- That any range between a file's first and last events is ever called empty. The answers have to
  equal those of a plain model of the cut-off keys, on generated events and at every instant where an
  answer could change.
- That the format stays the same from one release to the next. Saved bytes have to equal those of a
  plain writer, and files from the first release still load, with the same answers.
- That a filter with a byte added is refused. Damage to several bytes is left to the CRC-32.
- On six made-up catalogs of ten million random events, the size stays under 2.25 bytes each, false
  alarms for ranges placed at random under 3%, and building with a million queries under 10 s
  (test/ten_million.stet).
- That an index's search keeps the listing's order, that a file that was put answers as a lone filter
  does, and that there are no false alarms with 56 extra bits, even after trims. The index's format
  is checked against examples that are worked by hand, and one from before there were trims.
- That a file which is appended one event at a time takes at most 3 bytes each from the 5,000th on,
  with under 4% false alarms. That's tried on steady, clustered and evenly spaced events, in
  nanoseconds, at gaps from a second to a day, with ranges a tenth of a gap long. Neither figure holds
  for every catalog, as the two above show. A million appends, and 1,000 searches of 2,000 files,
  each have to take under 10 s (test/grown_index.stet).
- That dropped events give back their space. On the same kinds of events, a file that starts empty,
  grows to 5,000, and then gains and loses one at a time has to stay within 15,000 bytes. One that's
  put with its first 5,000 can reach 20 KB before they've gone.

The rules are stated in proved.stet, tremor.stet and index.stet. Behind them, model/ says in plain lists what
each level should hold. The builder is proved to make those levels, those to have a path for every
key, and the search to follow any such path. A module's longer lemmas are in proofs/ beside it.

## Releasing a program or a library that uses it
Either can be released, whichever calls it makes, and a library can be published. A first release or
publish can take a few minutes, as it proves again those of the package's claims that it needs.
Builds after that take seconds.

`stet add` says that the package has about 100 unproved guards, which its claims may rule out. They
do, and `stet prove` in the package's own folder shows it. The `must not panic` line that asks for
that proof is in proved.stet, since in a module that you import it would stop a library from being
published.

Stet refuses to release a caller that says `must not panic`, as that line can't use this package's
proofs. Write `must only panic explicitly` instead, and to cover the package's code too, give the
calling function `claim never panics except ["deep recursion"]`. A search goes at most 8 levels deep.

A proof that passes here can still fail in a caller. So after changing one, run
slow/release_callers.sh, which releases both examples above and seven other programs, and
slow/release_libraries.sh, which releases and publishes a library for each call. They take about 15
minutes each.
