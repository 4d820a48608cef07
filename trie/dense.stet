// The labels of a level whose nodes have many edges: a bitmap for each node, with a bit for every
// byte. An edge's number is the rank of its bit.
import ./bits { Bits }
import ./rank { Ranked }
import ./span { Span }

pub const node_bits = 256

// The bitmap of each label alone. Merging these in a register beats setting bits in memory.
const single_bits: List<[u64; 4]> = List.filled_by(256, label => {
  var bitmap = [u64(0); 4]
  bitmap[label / 64] = u64(1) << (label % 64)
  bitmap
})

pub data Dense { bitmaps: Ranked }

// Makes bitmaps from a label for each edge, and bits that mark the first edge of each node.
pub simd fn Dense.of(labels: [u8], starts: Bits, node_count: Size) -> Dense {
  require labels.size == starts.size

  var bitmaps = Bits.zeros(node_count * node_bits), start = 0
  for node in 0..node_count {
    end = starts.next_one(start)
    var bitmap = [u64(0); 4]
    for label in labels[start..end] {
      for k in 0..4 { bitmap[k] |= single_bits[Int(label)][k] }
    }

    bitmaps.set_words(4 * node, bitmap)
    start = end
  }

  Dense { bitmaps: Ranked.new(bitmaps) }
}

// Returns a node's edges whose labels are in `low..=high`.
pub inline fn Dense.span(self, node: Int, low: u8, high: u8) -> Span {
  (from, to) = (node * node_bits + Int(low), node * node_bits + Int(high))
  first = @bitmaps.rank(from)
  Span {
    first,
    count: @bitmaps.rank(to + 1) - first,
    has_low: @bitmaps.bits.has(from),
    has_high: @bitmaps.bits.has(to),
  }
}
