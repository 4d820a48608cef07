// The labels of a level whose nodes have few edges: a byte for each edge, in order, and a bit that
// marks the first edge of each node.

import masks
import ../model/edges { are_less, count_less, is_rising, node_of }
import ../model/flags { count_lowest, rank_grows }
import ./bits { Bits, low_bits }
import ./select { Selectable }
import ./span { Span }

// Labels are compared this many at a time, so this many spare bytes follow the last one.
pub const lanes = 32

pub type Sparse { padded_labels: List<u8>, pub readonly starts: Selectable }
  where padded_labels.size == starts.bits.size + lanes
  claim every at in @starts.bits.size..@padded_labels.size { @padded_labels[at] == 0 }

pub spec fn Sparse.is_ordered(self) -> Bool { edges.is_ordered(@labels(), @starts.bits.flags()) }

pub spec fn Sparse.has_edge(self, node: Int, label: u8, edge: Int) -> Bool {
  @labels().get(edge) == label and node_of(@starts.bits.flags(), edge) == node
}

// A span catches each of a node's edges whose label is in `low..=high`, if the node's labels rise.
pub spec fn Sparse.spans(self, span: Span, start: Int, size: Int, low: u8, high: u8) -> Bool {
  not is_rising(@labels(), start, start + size) or every edge in start..start + size {
    label = @labels()[edge]
    if low <= label <= high { span.catches(edge, label == low, label == high) }
  }
}

pub fn Sparse.new(take labels: List<u8>, take starts: Bits) -> Sparse {
  require labels.size == starts.size
  claim result.labels() == labels and result.starts.bits == starts

  labels.reserve_exact(lanes)
  labels.grow_by(lanes, 0)
  Sparse { padded_labels: labels, starts: Selectable.new(starts) }
}

// Returns a copy of some labels, with room for `new` to pad them where they are.
pub fn copy_labels(labels: [u8]) -> List<u8> {
  claim result == labels

  var copied = List<u8>()
  copied.reserve_exact(labels.size + lanes)
  copied.extend(labels)
  copied
}

pub fn Sparse.memory_size(self) -> Int { @padded_labels.size + @starts.memory_size() }

pub fn Sparse.labels(self) -> [u8] { @padded_labels[..@starts.bits.size] }

// Starts fetching three cache lines, around the labels of a node that starts near `edge`.
pub inline fn Sparse.prefetch(self, edge: Int) {
  proved require 0 <= edge <= 1 << 56

  for line in -1..=1 { @padded_labels.prefetch(edge + lanes / 2 + 64 * line) }
}

// Returns a node's edges whose labels are in `low..=high`.
pub inline fn Sparse.span(self, node: Int, low: u8, high: u8) -> Span {
  proved require 0 <= node < @starts.ones
  claim result.fits(@starts.bits.size)
  claim every label: u8 {
    every edge: Int {
      if @is_ordered() and low <= label <= high and @has_edge(node, label, edge) {
        result.catches(edge, label == low, label == high)
      }
    }
  }

  start = @starts.select(node)
  end = @starts.bits.next_one(start)
  proof { edges.edges_of_node(@starts.bits.flags(), node, start, end) }

  @span_among(start, end - start, low, high)
}

// The same, for the node that has `size` edges from `start`. No branch here depends on the labels,
// so the processor can go on to the caller's next range while it waits for them.
pub inline fn Sparse.span_among(self, start: Int, size: Size, low: u8, high: u8) -> Span {
  proved require 0 <= start and start + size <= @starts.bits.size
  claim result.fits(@starts.bits.size)
  claim @spans(result, start, size, low, high)

  var (lower, not_higher) = count_below(@padded_labels, start, size, low, high)
  if size > lanes {
    spec var counted = lanes
    for done in lanes..size by lanes {
      invariant counted == done
      invariant lower == count_less(@padded_labels, start, start + counted, low)
      invariant not_higher == count_less(@padded_labels, start, start + counted, high + 1)

      more = count_below(@padded_labels, start + done, size - done, low, high)
      (lower, not_higher) = (lower + more.0, not_higher + more.1)
      spec counted = min(done + lanes, size)
    }
  }

  proof {
    rank_grows(are_less(@padded_labels, low), start, start + size)
    rank_grows(are_less(@padded_labels, high + 1), start, start + size)
    if is_rising(@labels(), start, start + size) {
      edges.lesser_come_first(@padded_labels, start, start + size, low)
      edges.lesser_come_first(@padded_labels, start, start + size, high + 1)
    }
  }

  Span {
    first: start + lower,
    count: not_higher - lower,
    has_low: @padded_labels[start + lower] == low,
    has_high: @padded_labels[start + max(not_higher - 1, 0)] == high,
  }
}

// Counts those of `size` labels from `start` that are below `low`, and those that aren't above
// `high`. It stops after one vector's worth.
inline fn count_below(padded: [u8], start: Int, size: Size, low: u8, high: u8) -> (Int, Int) {
  proved require 0 <= start and start + lanes <= padded.size
  spec end = start + min(size, lanes)
  claim result == (count_less(padded, start, end, low), count_less(padded, start, end, high + 1))

  labels = padded[start..start + lanes]
  in_node = low_bits(u64.max_value(), min(size, lanes))
  at_least = masks.bitmask_x32(lane => labels[lane] >= low)
  at_most = masks.bitmask_x32(lane => labels[lane] <= high)
  proof count_lowest(~u64(at_least), min(size, lanes), are_less(padded, low), start)
  proof count_lowest(u64(at_most), min(size, lanes), are_less(padded, high + 1), start)
  ((~u64(at_least) & in_node).count_ones(), (u64(at_most) & in_node).count_ones())
}

pub proof fn saved_parts_decide(a: Sparse, b: Sparse) {
  require a.labels() == b.labels(), a.starts.bits == b.starts.bits
  claim a == b

  select.bits_decide_samples(a.starts, b.starts)
}
