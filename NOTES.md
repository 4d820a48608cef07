# Notes

## Open questions about the spec
None.

## Rules that must always hold
1. A range that contains a tremor is never called empty, even if the tremor is exactly on an
   endpoint.
2. A filter that's saved and reloaded gives the same answers, even if an earlier release saved it.
3. Bad input never becomes a filter or an index that hides tremors: times that are out of order are
   refused, and so are saved bytes that are damaged or cut short.
4. False alarms are rare enough that most files stay unopened, measured against a plain sorted list.
5. Ten million events cost around two bytes each, and building their filter and asking it a million
   questions takes seconds at most.
6. Building, saving, loading any bytes and asking never panic, for a filter or an index.
7. A program or a library that adds the package can be released, whichever calls it makes, and
   the library can be published.
8. A search never leaves out a listed file that has a tremor in the range or on an endpoint, after
   any puts, appends, trims, removals and refusals, so long as the file has just one list of times
   under each stamp, and no call leaves out one of its new stamp's times. The index may also hold
   times that the file has dropped.
9. Saving and loading an index changes no answer, then or after later appends and trims, even if an
   earlier release saved it.
10. A refusal leaves the index as it was.
11. Dropped events never get a file opened for a range that ends before the instant of their trim.
12. A trim adds no false alarm to a range that left the file out before it.
13. A change that's recorded by appending, to the new stamp, and then trimming, keeping that stamp,
    hides no tremor, even between the two calls, or if they're refused.
14. An append with no times changes nothing but the stamp.

## Other rules
- A time is any Int, in whichever unit the archive uses. Neither a filter nor an index records it.
- A range whose instants come latest first is the same range.
- "Around two bytes each" is for catalogs that look like real ones, both saved and in memory. It
  doesn't bind events that all come in near-identical pairs, nor a small file, which may spend up to
  8 KB on being quick to ask.
- About one filter in four billion is saved with version 129 in place of 1, which earlier releases
  refuse. That's when the low 32 bits of its first time equal the checksum of a filter with no
  events. Such a filter that an earlier release saved still loads, but passes for an empty one if
  it's cut to exactly 9 bytes.
- A caller can't say `must not panic`. The README says what it can write instead.
- Bytes that are forged with the right checksum may load, and give wrong answers.
- An append or a trim whose new stamp equals the previous one is accepted. So is a trim to a new
  stamp whose gained times weren't appended first, though it hides them, as the index can't tell.
- A file that was put, and has had no times appended or dropped, answers exactly as a lone filter
  would.
- However a file grew, it raises no false alarm wholly before its first event or after its last,
  except between a trim's instant and the first event that's left. It raises none at all with 56
  extra bits.
- A trim is refused for an unknown name, or else for the wrong previous stamp, and for nothing else.
  An event at its instant stays. It's no error if none is earlier.
- A file that a trim leaves with no events is like one that was put with none, so it can be given
  any times, even those before the trim's instant.
- Dropped events give back their space, though those that came in one call may keep it until the
  last of them goes. Those that came a few at a time may wait for the rest of their filter, which is
  256 events, or more in a long file.
- With the default bits, a realistic file of 5,000 events or more that was appended one at a time
  takes at most 3 bytes an event saved, and under 4% of empty ranges placed at random are false
  alarms, even if the index was saved and loaded between appends.
- A realistic file that keeps 5,000 events, gaining and losing one at a time, also stays within 3
  bytes for each, saved. That's not until what was put whole has gone, nor at first for a file that
  grew far past 5,000.
- Those 3 bytes don't cover events that all come in near-identical pairs, a sparse catalog with many
  aftershocks within a second of each other, a long name or stamp, or a file of under 5,000 events.
  A file that grew takes more memory than one that was put.
- The 4% doesn't cover evenly or nearly evenly spaced events, when ranges are long beside the gap.
- A million single appends take seconds at most, as do 1,000 searches of 2,000 files.
- A release from before there were trims may refuse an index with a trimmed file, as malformed.
- A saved index is refused if it's added to, and never loads as a filter, nor a filter as an index.
