# Notes

## Open questions about the spec
- **May a stamp come back with different times?** It's taken not to, as could happen if it were just
  a file's size. An index that last saw that stamp can't tell the two apart, and may hide tremors.
- **Is an append refused if its new stamp equals the previous one?** It's taken not to be, as the
  ticket lists the refusals. The times are added, so nothing is hidden.
- **Do a grown file's figures hold for any events?** As with a lone filter, "realistic" is taken to
  leave out events that all come in near-identical pairs. The 3 bytes don't cover a long name or
  stamp, nor a file of under 5,000 events, whose latest appends can take 8 bytes each.

## Rules that must always hold
1. A range that contains a tremor is never called empty, even if the tremor is exactly on an
   endpoint.
2. A filter that's saved and reloaded gives the same answers, even if an earlier release saved it.
3. Bad input never becomes a filter or an index that hides tremors: times that are out of order are
   refused, and so are saved bytes that are damaged or cut short.
4. False alarms are rare enough that most files stay unopened, measured against a plain sorted list.
5. Ten million events cost around two bytes each, and building their filter and asking it a million
   questions takes seconds at most.
6. Building, saving, loading any bytes and asking never panic, for a filter or an index.
7. A program that adds the package can be released, whether it uses filters or the index.
8. A search never leaves out a listed file that has a tremor in the range or on an endpoint, after
   any puts, appends, removals and refusals, so long as a file's stamp changes whenever its times do.
9. Saving and loading an index changes no answer, then or after later appends.
10. A refusal leaves the index as it was.

## Other rules
- A time is any Int, in whichever unit the archive uses. Neither a filter nor an index records it.
- A range whose instants come latest first is the same range.
- "Around two bytes each" is for catalogs that look like real ones, both saved and in memory. It
  doesn't bind events that all come in near-identical pairs, nor a small file, which may spend up to
  8 KB on being quick to ask.
- About one filter in four billion is saved with version 129 in place of 1, which earlier releases
  refuse. That's when the low 32 bits of its first time equal the checksum of a filter with no
  events. Such a filter that an earlier release saved still loads, but passes for an empty one if
  it's cut to exactly 9 bytes.
- A caller can't say `must not panic`. The README says what it can write instead.
- Bytes that are forged with the right checksum may load, and give wrong answers.
- A file that was put, and has had no times appended, answers exactly as a lone filter would.
- However a file grew, it raises no false alarm wholly before its first event or after its last, and
  none at all with 56 extra bits.
- With the default bits, a realistic file of 5,000 events or more that was appended one at a time
  takes at most 3 bytes an event saved, and under 4% of empty ranges placed at random are false
  alarms, even if the index was saved and loaded between appends.
- A million single appends take seconds at most, as do 1,000 searches of 2,000 files.
- A saved index is refused if it's added to, and never loads as a filter, nor a filter as an index.
