// The labels of a level whose nodes have few edges: a byte for each edge, in order, and a bit that
// marks the first edge of each node.
import masks
import ./bits { Bits }
import ./select { Selectable }

// Labels are compared this many at a time, so this many spare bytes follow the last one.
pub const lanes = 32

pub type Sparse { padded_labels: List<u8>, pub readonly starts: Selectable }
  where padded_labels.size == starts.bits.size + lanes

pub fn Sparse.new(take labels: List<u8>, take starts: Bits) -> Sparse {
  require labels.size == starts.size

  labels.reserve_exact(lanes)
  labels.grow_by(lanes, 0)
  Sparse { padded_labels: labels, starts: Selectable.new(starts) }
}

// Returns a copy of some labels, with room for `new` to pad them where they are.
pub fn copy_labels(labels: [u8]) -> List<u8> {
  var copied = List<u8>()
  copied.reserve_exact(labels.size + lanes)
  copied.extend(labels)
  copied
}

pub fn Sparse.memory_size(self) -> Int { @padded_labels.size + @starts.memory_size() }

pub fn Sparse.labels(self) -> [u8] { @padded_labels[..@starts.bits.size] }

// Starts fetching the labels around an edge.
pub inline fn Sparse.prefetch(self, edge: Int) {
  @padded_labels.prefetch(edge - lanes / 2)
  @padded_labels.prefetch(edge + lanes + lanes / 2)
}

// Returns a node's first edge, and the edge after its last.
pub inline fn Sparse.edges_of(self, node: Int) -> (Int, Int) {
  start = @starts.select(node)
  (start, @starts.next_one(start))
}

// Returns the first of a node's edges whose label is at least `label`, or else `end`, and whether
// it has exactly that label.
pub inline fn Sparse.seek(self, start: Int, end: Int, label: u8) -> (Int, Bool) {
  var at = start
  while at < end {
    labels = @padded_labels[at..at + lanes]
    at_least = masks.bitmask_x32(lane => labels[lane] >= label)
    if at_least != 0 {
      edge = min(at + at_least.trailing_zeros(), end)
      return (edge, (edge < end) & (@padded_labels[edge] == label))
    }

    at += lanes
  }

  (end, false)
}
