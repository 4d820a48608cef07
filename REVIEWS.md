# Reviews

## Second review of the index and of trim, 2027-01-07
Both bugs have since been fixed, and the scripts in slow/ test them. The README now says how to
record a change that gains and drops events, and the owner has accepted the other two limits.

### Bugs
**1. A program that only starts an empty index can't be released.** After `stet new . tool empty` and
`stet add PATH seismic/tremor`, put this in src/main.stet, and run `stet release`:

    import seismic/tremor/index { Index }

    fn main() {
      Console.print("{Index.new().save().size}")
    }

It should give a program, by NOTES.md's rule 7, and `stet run` does print 19. The release fails with
"the claim at deps/seismic.tremor/tremor.stet:46 isn't proved", with or without `--fresh`. These fail
in the same way:
- A program that only searches a new index.
- A whole project that has the README's index example as its main program, and the one above as a
  second command, in src/init/main.stet. Without that command it's released.
- A library that's handed an index and only searches, trims or saves it, or one that's handed a
  filter and only asks it. For that, run `stet new . package empty --name station`, add the package,
  put this in station.stet, and run `stet release`:

      pub module

      import seismic/tremor

      pub fn must_open(filter: tremor.Filter, time: Int) -> Bool { filter.might_hold(time, time) }

Every caller that I tried which also builds, puts, appends or loads was released.

**2. A library that uses the package can't be published.** Make a library as above, but with this
function, so that its `stet release` passes. Then run `stet publish SITE station 1.0`.

    pub fn must_open(times: [Int], from: Int, to: Int) -> Bool {
      filter = tremor.build(times) catch _ { return true }
      filter.might_hold(from, to)
    }

It should be published, as this is a package for others to import, and a library that uses a small
package in its place is. It fails with over 40 errors in this package's files, each saying that
"`must not panic` covers it" and "Its author needs to fix it", and nothing is written. A `stet add`
of the library's folder prints the same errors and exits with 3, NOT READY, though the program that
added it can then be released.

The library never says `must not panic`, so this goes beyond the limit that the owner accepted, and
neither of the lines that the README offers instead helps. Publishing also fails for a library that
loads a filter, for one that appends and trims, and when the package came from its published release.

### Limits for the owner to decide on
- **A file that gains and loses events in one change needs two calls, and one order can hide
  tremors.** Put F, stamp 1, with 1000, 2000 and 3000. Say that the file drops 1000 and gains 4000,
  and its stamp is now 2. Trim from 1 to 2 at 2000, and then append 4000, also from 1 to 2. The append
  is refused, but F 2 now passes as up to date, and a search at 4000 gives nothing. That breaks the
  README's rule on stamps, yet it's the usual change for a station that keeps 30 days, and nothing
  says how to record it. Appending from 1 to 2 first, and then trimming from 2 to 2, hides nothing.
- **Tight aftershocks pass the 3 bytes far more often than the last review found.** I tried sparse
  catalogs in which aftershocks have their own (the ETAS model), keeping 5,000 events. With a fifth
  of the events within a second of the one before, up to 38 files in 100 passed 15,000 bytes in
  milliseconds, 26 in microseconds and 2 in nanoseconds, and the largest took 15,560. One that was
  never trimmed passed 3 bytes too. With 1% that close, none did.
- **Events needn't be exactly evenly spaced to pass 4% false alarms.** With gaps that vary by a fifth
  either way around 82 s, in milliseconds, 9% of a grown file's empty minutes were false alarms.

### What was tried, and found right
- Releasing 17 other programs, with different sets of calls, among them the README's advice on
  panics for building, putting, appending and trimming. Also `stet prove deps` in a caller, releasing
  and publishing the package itself, the demo and the benchmarks.
- Optimized, development, JavaScript and Wasm builds gave the same bytes and answers on 600 files of
  up to 1.5 million events. A Python wrapper hid no tremor, from three threads and after a fork.
- Sixteen tasks on four cores that shared one index, appending, trimming, searching and reloading.
  Loading and appending in a canceled task, and loading and trimming under memory limits.
- An index that saves as 4.8 GB, and one of a million files. Memory came back after 600 files of two
  million events were each trimmed to one.
- Ten million events with swarms, outages, working hours, a stray time of 0, repeats, or times
  rounded to 10 ms. None took over 2.2 bytes each, or half a second to build and ask a million times.
- A station that appends, trims to 30 days and reloads daily, at 100 to 100,000 events a day, stayed
  under 2.4 bytes an event.

## Review of the index and of trim, 2027-01-07
The bug has since been fixed, and the owner has accepted these limits.

### Bug
**After a trim, an append with no times can add false alarms.** It's minor, and hides no tremor.
1. In a new index with the default bits, put F, stamp 1, with no times. Append 0, 60,000, 120,000
   and so on, one at a time and keeping the stamp, until there are 100,000.
2. Trim F, from 1 to 2, at 5,700,000,000. With F 2 listed, a search from 5,999,880,001 to
   5,999,881,000 gives nothing.
3. Append no times, from 2 to 3. With F 3 listed, make the same search.

It should still give nothing, as the README says of an append, "With none, only the stamp changes."
It gives F, might hold.

### Limits for the owner to decide on
- **A file that's put with 5,000 events, and then gains and loses one at a time, passes 3 bytes an
  event.** That's the plain way to start indexing a station that already has its 30 days. With steady
  events it peaked at 20,084 bytes, and was over 15,000 for 2,279 of its steps. One that was put with
  100,000 and trimmed to 5,000 took 172 to 183 KB until it had lost 5,000 more.
- **So does one that grew long before its first trim.** Trimmed to 5,000, files of 200,000, a million
  and ten million single appends took 20, up to 38, and 56 KB. The last two stayed over 15,000 bytes
  for 2,000 to 3,200 steps. This and the one above are NOTES.md's open questions.
- **Evenly spaced events can pass 4% false alarms, if ranges are long beside the gap.** For a file
  that grew by one event a minute, in milliseconds, 5.6% of empty half minutes are false alarms. For
  one an hour, in microseconds, 15% of empty 50-minute ranges are. The test only tries a tenth of the
  gap. Steady and clustered events stayed under 2%, so it matters only if even spacing is realistic.
- **The 3 bytes leave no room for a sparse catalog with aftershocks, in milliseconds.** At one or two
  events a day, 1% of files that keep 5,000 peaked at over 14,700 bytes, with a one-byte name and an
  empty stamp. Of about 19,000 catalogs of all kinds, one passed 15,000, by 13 bytes. The test only
  tries nanoseconds.

### What was tried, and found right
- The optimized build against a plain list, on 6,000 histories of puts, appends, trims and reloads,
  and 72 million ranges. They had ties across filters, times at both ends of Int, batches at the edge
  of a filter's size, and any number of extra bits. No tremor was hidden, both of the ticket's
  must-holds held, and there was no false alarm with 56 bits.
- Indexes saved by the real code from before trims. Today's loads them with the same answers, and
  writes the same bytes.
- 159,000 forged indexes that `load` accepted. Each was searched, trimmed, appended to and reloaded,
  with no panic.
- A million trims of a file of ten million, put or grown, took under 3 s. Twenty million appends and
  trims took no more memory than 20,000. An index of 200,000 files stayed quick.
- Empty and look-alike names, and a name that's listed twice.
- slow/release_callers.sh, which passes.

## Independent review, 2027-01-07

### Bug
**No program that added the package could be released.** Follow the README: `stet add`, then its
example, then `stet release`. That should give a program, as this is a package for others to import.
It failed with two of the package's claims unproved, though they passed in its own folder. It's
fixed, and slow/release_callers.sh tests it. The gate doesn't run that, as it takes five minutes.

### Limits that the owner has since accepted
Each of these was tried, and is left as it was. For stale filters, there's now the index.
- **A caller that says `must not panic` can't be released.** The README says what to write instead,
  and NOTES.md what it would take to allow it.
- **A filter can't tell that it's stale, or beside the wrong file,** and then it hides tremors. So
  does one that's altered and given a new checksum. The archive has to guard against those, unless
  the format gains a field for the file's hash.
- **One in four billion of an earlier release's filters, if cut to exactly 9 bytes, loads as empty.**
  Refusing those bytes would close that, but every saved filter with no events would need rebuilding.
- **A range that starts 1 ms after an event is a false alarm 84 to 94% of the time.** Eight extra
  bits only bring that to 78 to 89%. It matters if searches often start just after a known tremor.
- **Events in pairs cost more than two bytes.** At one a minute, pairs a second apart take 2.2 bytes
  each saved, 10 ms apart 2.6, and 1 ns apart 3.8. A catalog that merges two stations could do that.
- **`memory_size` leaves out a filter's overhead.** It gives 450 bytes for 100 events, which really
  take about 1,850, and 12 KB for 5,000, which take 16 KB. Counting it would tie it to Stet's layout.

### What was tried, and found right
- The optimized build against the plain model and writer, on 4,800 generated files and 1.6 billion
  ranges, with one core and four, and with and without AVX-512. The files had ties, stray times at
  both ends of Int, sizes at the edges of a group and a run, and any number of extra bits.
- 240,000 forged filters that `load` accepted. None panicked, and each saved as it was.
- Ten million events at gaps from 1 to 600 s, in four units, and 200 million once. Apart from pairs,
  none took over 2.2 bytes each, and building or a million queries never took a second.
- Filters saved by the first release's real code and loaded by today's, and the other way round.
- Building from several cores at once, in a canceled task, and after a memory limit stopped a build.

The README said that a range outside a file's events is proved empty, but the claim left out one
that's given latest first. It now covers those.
