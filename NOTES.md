# Notes

## Open questions about the spec
None.

## Rules that must always hold
1. No tremor is hidden. A filter never calls a range empty, and a search never leaves out a listed
   file, if there's a tremor in the range or on an endpoint. For an index that holds after any calls,
   accepted or refused, so long as the file has just one list of times under each stamp, and no call
   leaves out one of its new stamp's times. Appending to the new stamp and then trimming, keeping that
   stamp, meets those terms, even between the two calls.
2. Saving and loading a filter or an index changes no answer, then or after later appends and trims,
   even if an earlier release saved it.
3. Bad input never becomes a filter or an index that hides tremors: times that are out of order are
   refused, and so are saved bytes that are damaged or cut short.
4. A refusal leaves the index as it was, and an append with no times changes nothing but the stamp.
5. A trim adds no false alarm, and the events that it drops never get the file opened for a range
   that ends before its instant.
6. False alarms are rare enough that most files stay unopened, measured against a plain sorted list.
7. Ten million events that look like a real catalog cost around two bytes each, both saved and in
   memory. Building their filter and asking it a million questions takes seconds at most.
8. No call panics, whatever times or bytes it's given.
9. A program or a library that adds the package can be released, whichever calls it makes, and the
   library can be published.

## Other rules
- An append, like a trim, may keep the file's stamp.
- A file that a trim leaves with no events can be given any times, even those before its instant.
- About one filter in four billion is saved with version 129 in place of 1, which earlier releases
  refuse. That's when the low 32 bits of its first time equal the checksum of a filter with no events.
- A release from before there were trims may refuse an index with a trimmed file, as malformed.
