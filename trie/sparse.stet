// The labels of a level whose nodes have few edges: a byte for each edge, in order, and a bit that
// marks the first edge of each node.
import masks
import ./bits { Bits, low_bits }
import ./select { Selectable }
import ./span { Span }

// Labels are compared this many at a time, so this many spare bytes follow the last one.
pub const lanes = 32

pub type Sparse { padded_labels: List<u8>, pub readonly starts: Selectable }
  where padded_labels.size == starts.bits.size + lanes

pub fn Sparse.new(take labels: List<u8>, take starts: Bits) -> Sparse {
  require labels.size == starts.size

  labels.reserve_exact(lanes)
  labels.grow_by(lanes, 0)
  Sparse { padded_labels: labels, starts: Selectable.new(starts) }
}

// Returns a copy of some labels, with room for `new` to pad them where they are.
pub fn copy_labels(labels: [u8]) -> List<u8> {
  var copied = List<u8>()
  copied.reserve_exact(labels.size + lanes)
  copied.extend(labels)
  copied
}

pub fn Sparse.memory_size(self) -> Int { @padded_labels.size + @starts.memory_size() }

pub fn Sparse.labels(self) -> [u8] { @padded_labels[..@starts.bits.size] }

// Starts fetching three cache lines, around the labels of a node that starts near `edge`.
pub inline fn Sparse.prefetch(self, edge: Int) {
  for line in -1..=1 { @padded_labels.prefetch(edge + lanes / 2 + 64 * line) }
}

// Returns a node's edges whose labels are in `low..=high`.
pub inline fn Sparse.span(self, node: Int, low: u8, high: u8) -> Span {
  start = @starts.select(node)
  @span_among(start, @starts.bits.next_one(start) - start, low, high)
}

// The same, for the node that has `size` edges from `start`. No branch here depends on the labels,
// so the processor can go on to the caller's next range while it waits for them.
pub inline fn Sparse.span_among(self, start: Int, size: Size, low: u8, high: u8) -> Span {
  var (lower, not_higher) = count_below(@padded_labels[start..start + lanes], size, low, high)
  if size > lanes {
    for done in lanes..size by lanes {
      more = count_below(@padded_labels[start + done..start + done + lanes], size - done, low, high)
      (lower, not_higher) = (lower + more.0, not_higher + more.1)
    }
  }

  Span {
    first: start + lower,
    count: not_higher - lower,
    has_low: @padded_labels[start + lower] == low,
    has_high: @padded_labels[start + max(not_higher - 1, 0)] == high,
  }
}

// Counts those of the first `size` labels that are below `low`, and those that aren't above `high`.
inline fn count_below(labels: [u8], size: Size, low: u8, high: u8) -> (Int, Int) {
  require labels.size == lanes

  in_node = low_bits(u64.max_value(), min(size, lanes))
  at_least = masks.bitmask_x32(lane => labels[lane] >= low)
  at_most = masks.bitmask_x32(lane => labels[lane] <= high)
  ((~u64(at_least) & in_node).count_ones(), (u64(at_most) & in_node).count_ones())
}
