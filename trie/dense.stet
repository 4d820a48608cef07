// The labels of a level whose nodes have many edges: a bitmap for each node, with a bit for every
// byte. An edge's number is the rank of its bit.

import ../model/edges { is_ordered, marks_edges, node_of }
import ../model/flags { bit_at, is_set, ones_in, rank_of, rank_grows, rank_skips_zeros }
import ./bits { Bits }
import ./rank { Ranked }
import ./span { Span }

pub const node_bits = 256

// The bitmap of each label alone. Merging these in a register beats setting bits in memory.
const single_bits: List<[u64; 4]> = List.filled_by(256, label => {
  var bitmap = [u64(0); 4]
  bitmap[label / 64] = u64(1) << (label % 64)
  bitmap
})

proof fn has_one_bit(label: u8) {
  claim every k in 0..4 {
    single_bits[Int(label)][k] == if k == label / 64 { u64(1) << (label % 64) } else { 0 }
  }
}

pub data Dense { bitmaps: Ranked }

pub spec fn Dense.has_edge(self, node: Int, label: u8, edge: Int) -> Bool {
  row = @bitmaps.bits.flags()
  is_set(row, node * node_bits + label) and rank_of(row, node * node_bits + label) == edge
}

// Makes bitmaps from a label for each edge, and bits that mark the first edge of each node.
pub simd fn Dense.of(labels: [u8], starts: Bits, node_count: Size) -> Dense {
  require labels.size == starts.size
  proved require is_ordered(labels, starts.flags()) and ones_in(starts.flags()) == node_count
  proved require is_set(starts.flags(), 0)
  claim result.bitmaps.bits.size == node_count * node_bits and result.bitmaps.ones == labels.size
  claim every edge, label in labels { result.has_edge(node_of(starts.flags(), edge), label, edge) }

  spec marks = starts.flags()
  var bitmaps = Bits.zeros(node_count * node_bits), start = 0
  for node in 0..node_count {
    invariant 0 <= start <= labels.size and rank_of(marks, start) == node
    invariant start == labels.size or marks[start]
    invariant marks_edges(bitmaps.flags(), labels, marks, start)

    end = starts.next_one(start)
    proof rank_skips_zeros(marks, start + 1, end)
    proof edges.edges_of_node(marks, node, start, end)

    bitmap = bitmap_of(labels[start..end])
    prove every at in 0..node_bits {
      not bit_at(bitmap, at) or any edge in start..end { labels[edge] == at }
    }

    bitmaps.set_words(4 * node, bitmap)
    start = end
  }

  proof rank_grows(marks, start, labels.size)
  proof edges.rank_is_edge(bitmaps.flags(), labels, marks, labels.size)

  Dense { bitmaps: Ranked.new(bitmaps) }
}

inline fn bitmap_of(labels: [u8]) -> [u64; 4] {
  claim every at in 0..node_bits { bit_at(result, at) == labels.has(u8(at)) }

  var bitmap = [u64(0); 4]
  for done, label in labels {
    invariant every at in 0..node_bits { bit_at(bitmap, at) == labels[..done].has(u8(at)) }

    proof has_one_bit(label)
    for k in 0..4 { bitmap[k] |= single_bits[Int(label)][k] }
  }

  bitmap
}

// Returns a node's edges whose labels are in `low..=high`.
pub inline fn Dense.span(self, node: Int, low: u8, high: u8) -> Span {
  proved require 0 <= node and (node + 1) * node_bits <= @bitmaps.bits.size
  claim result.fits(@bitmaps.ones)
  claim every label: u8 {
    every edge: Int {
      if low <= label <= high and @has_edge(node, label, edge) {
        result.catches(edge, label == low, label == high)
      }
    }
  }

  (from, to) = (node * node_bits + Int(low), node * node_bits + Int(high))
  spec row = @bitmaps.bits.flags()
  proof flags.ranks_between(row, from, to)
  first = @bitmaps.rank(from)
  Span {
    first,
    count: @bitmaps.rank(to + 1) - first,
    has_low: @bitmaps.bits.has(from),
    has_high: @bitmaps.bits.has(to),
  }
}
