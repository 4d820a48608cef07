# Reviews

## Independent review, 2027-01-07

### Bug
**No program that added the package could be released.** Follow the README: `stet add`, then its
example, then `stet release`. That should give a program, as this is a package for others to import.
It failed with two of the package's claims unproved, though they passed in its own folder. It's
fixed, and slow/release_callers.sh tests it. The gate doesn't run that, as it takes five minutes.

### Limits that the owner has since accepted
Each of these was tried, and is left as it was. For stale filters, there's now the index.
- **A caller that says `must not panic` can't be released.** The README says what to write instead,
  and NOTES.md what it would take to allow it.
- **A filter can't tell that it's stale, or beside the wrong file,** and then it hides tremors. So
  does one that's altered and given a new checksum. The archive has to guard against those, unless
  the format gains a field for the file's hash.
- **One in four billion of an earlier release's filters, if cut to exactly 9 bytes, loads as empty.**
  Refusing those bytes would close that, but every saved filter with no events would need rebuilding.
- **A range that starts 1 ms after an event is a false alarm 84 to 94% of the time.** Eight extra
  bits only bring that to 78 to 89%. It matters if searches often start just after a known tremor.
- **Events in pairs cost more than two bytes.** At one a minute, pairs a second apart take 2.2 bytes
  each saved, 10 ms apart 2.6, and 1 ns apart 3.8. A catalog that merges two stations could do that.
- **`memory_size` leaves out a filter's overhead.** It gives 450 bytes for 100 events, which really
  take about 1,850, and 12 KB for 5,000, which take 16 KB. Counting it would tie it to Stet's layout.

### What was tried, and found right
- The optimized build against the plain model and writer, on 4,800 generated files and 1.6 billion
  ranges, with one core and four, and with and without AVX-512. The files had ties, stray times at
  both ends of Int, sizes at the edges of a group and a run, and any number of extra bits.
- 240,000 forged filters that `load` accepted. None panicked, and each saved as it was.
- Ten million events at gaps from 1 to 600 s, in four units, and 200 million once. Apart from pairs,
  none took over 2.2 bytes each, and building or a million queries never took a second.
- Filters saved by the first release's real code and loaded by today's, and the other way round.
- Building from several cores at once, in a canceled task, and after a memory limit stopped a build.

The README said that a range outside a file's events is proved empty, but the claim left out one
that's given latest first. It now covers those.
