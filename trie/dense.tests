import ./bits { bits_of }
import ./sparse { Sparse }

type Nodes = List<List<u8>> where it.size <= 8

test "bitmaps find the same edges as packed labels" (nodes: Nodes) {
  var labels = List<u8>(), starts = List<Bool>()
  for node in nodes {
    var distinct = (node + [128]).sorted()  // Every node has an edge.
    distinct.dedup()
    labels.extend(distinct)
    for index in 0..distinct.size { starts.push(index == 0) }
  }

  dense = Dense.of(labels, bits_of(starts), nodes.size)
  sparse = Sparse.new(labels, bits_of(starts))
  for node in 0..nodes.size {
    for low in 0..256 {
      for high in [low, min(low + 9, 255), 255] {
        (ours, theirs) = (dense.span(node, u8(low), u8(high)), sparse.span(node, u8(low), u8(high)))
        expect ours.first == theirs.first and ours.count == theirs.count
        expect ours.count == 0 or ours == theirs
      }
    }
  }
}
