// The edges of a level whose labels lie between those of a range's two ends, or equal them. They're
// numbered `first..first + count`. The flags say whether the first is on the low end's path, and
// whether the last is on the high end's, and mean nothing if there are no edges.
pub data Span { first: Int, count: Int, has_low: Bool, has_high: Bool }

// Says whether the answer depends on what's below the edges. It doesn't if there are none, or if
// one is on neither end's path, since all of that one's keys are in the range.
pub inline fn Span.is_open(self) -> Bool {
  proved require @count > Int.min_value()
  claim result == (1 <= @count <= Int(@has_low) + Int(@has_high))

  // One comparison makes one branch: a count of 0 wraps around to the largest number.
  u64.wrap(@count - 1) < u64(Int(@has_low) + Int(@has_high))
}

pub spec fn Span.fits(self, edge_count: Int) -> Bool {
  0 <= @first <= edge_count and 0 <= @first + @count <= edge_count
}

// The span has this edge, and only puts it on an end's path if it really is.
pub spec fn Span.catches(self, edge: Int, is_low: Bool, is_high: Bool) -> Bool {
  @first <= edge < @first + @count
    and (is_low or not @has_low or edge != @first)
    and (is_high or not @has_high or edge != @first + @count - 1)
}
