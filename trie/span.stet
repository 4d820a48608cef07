// The edges of a level whose labels lie between those of a range's two ends, or equal them. They're
// numbered `first..first + count`. The flags say whether the first is on the low end's path, and
// whether the last is on the high end's, and mean nothing if there are no edges.
pub data Span { first: Int, count: Int, has_low: Bool, has_high: Bool }

// Says whether the answer depends on what's below the edges. It doesn't if there are none, or if
// one is on neither end's path, since all of that one's keys are in the range.
pub inline fn Span.is_open(self) -> Bool {
  // One comparison makes one branch: a count of 0 wraps around to the largest number.
  u64.wrap(@count - 1) < u64(Int(@has_low) + Int(@has_high))
}
