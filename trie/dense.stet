// The labels of a level whose nodes have many edges: a bitmap for each node, with a bit for every
// byte. An edge's number is the rank of its bit.
import ./bits { Bits }
import ./rank { Ranked }

pub const node_bits = 256

pub data Dense { bitmaps: Ranked }

// Makes bitmaps from a label for each edge, and bits that mark the first edge of each node.
pub fn Dense.of(labels: [u8], starts: Bits, node_count: Size) -> Dense {
  require labels.size == starts.size

  var bitmaps = Bits.zeros(node_count * node_bits), node = -1
  for edge, label in labels {
    node += Int(starts.has(edge))
    bitmaps.set(node * node_bits + Int(label))
  }

  Dense { bitmaps: Ranked.new(bitmaps) }
}

// Returns a node's first edge, and the edge after its last.
pub inline fn Dense.edges_of(self, node: Int) -> (Int, Int) {
  (@bitmaps.rank(node * node_bits), @bitmaps.rank((node + 1) * node_bits))
}

// Returns the first of a node's edges whose label is at least `label`, or else the edge after its
// last, and whether it has exactly that label.
pub inline fn Dense.seek(self, node: Int, label: u8) -> (Int, Bool) {
  at = node * node_bits + Int(label)
  (@bitmaps.rank(at), @bitmaps.bits.has(at))
}
