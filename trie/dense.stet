// The labels of a level whose nodes have many edges: a bitmap for each node, with a bit for every
// byte. An edge's number is the rank of its bit.
import ./bits { Bits }
import ./rank { Ranked }
import ./span { Span }

pub const node_bits = 256

pub data Dense { bitmaps: Ranked }

// Makes bitmaps from a label for each edge, and bits that mark the first edge of each node.
pub fn Dense.of(labels: [u8], starts: Bits, node_count: Size) -> Dense {
  require labels.size == starts.size

  var bitmaps = Bits.zeros(node_count * node_bits), node = -1
  for edge, label in labels {
    node += Int(starts.has(edge))
    bitmaps.set(node * node_bits + Int(label))
  }

  Dense { bitmaps: Ranked.new(bitmaps) }
}

// Returns a node's edges whose labels are in `low..=high`.
pub inline fn Dense.span(self, node: Int, low: u8, high: u8) -> Span {
  (from, to) = (node * node_bits + Int(low), node * node_bits + Int(high))
  first = @bitmaps.rank(from)
  Span {
    first,
    count: @bitmaps.rank(to + 1) - first,
    has_low: @bitmaps.bits.has(from),
    has_high: @bitmaps.bits.has(to),
  }
}
