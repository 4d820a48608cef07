# Notes

## Open questions about the spec
- **What is an event time?** The spec names no unit. A time is any Int, in whichever unit the
  archive uses, so nanoseconds fit. A filter doesn't record the unit.
- **What if a range's instants come latest first?** It means the same range. Calling it empty would
  make a caller's slip hide tremors.
- **Is "around two bytes each" for any events?** It's taken to be for catalogs that look like real
  ones, both saved and in memory. No trie of bytes can keep to it for events that all come in
  near-identical pairs. Nor is it taken to bind a small file, which may spend up to 8 KB on being
  quick to ask: a station's year of 5,000 events takes about 2.2 bytes each saved, and 3 in memory
  with its overhead.
- **May a rare filter be unreadable by earlier releases?** If the low 32 bits of a file's first time
  equal the checksum of a filter with no events, as about one in four billion do, its filter's first
  9 bytes used to be a whole filter with no events. It's now saved with version 129 in place of 1,
  which earlier releases refuse. One that they saved still loads, but has that flaw until it's saved
  again.
- **Does a caller need to say `must not panic`?** It's taken not to, and Stet refuses one that does.
  A caller's line can't use a package's claims once one of those calls ordinary code with arithmetic
  in it, as many of ours do. Allowing it would take a spec copy of each such helper, and a new proof
  that a filter reloads. The README says what a caller can write instead.

## Rules that must always hold
1. A range that contains a tremor is never called empty, even if the tremor is exactly on an
   endpoint.
2. A filter that's saved and reloaded gives the same answers, even if an earlier release saved it.
3. Bad input never becomes a filter that hides tremors: times that are out of order are refused, and
   so is a saved filter that's damaged or cut short.
4. False alarms are rare enough that most files stay unopened, measured against a plain sorted list.
5. Ten million events cost around two bytes each, and building their filter and asking it a million
   questions takes seconds at most.
6. Building, saving, loading any bytes and asking never panic.
7. A program that adds the package can be released.
