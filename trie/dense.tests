import ./sparse { Sparse }

type Nodes = List<List<u8>> where it.size <= 8

test "bitmaps find the same edges as packed labels" (nodes: Nodes) {
  var labels = List<u8>(), starts = Bits.zeros(0)
  for node in nodes {
    var distinct = (node + [128]).sorted()  // Every node has an edge.
    distinct.dedup()
    labels.extend(distinct)
    for index in 0..distinct.size { starts.push(index == 0) }
  }

  dense = Dense.of(labels, starts, nodes.size)
  sparse = Sparse.new(labels, starts)
  for node in 0..nodes.size {
    (start, end) = sparse.edges_of(node)
    expect dense.edges_of(node) == (start, end)
    for label in 0..256 {
      expect dense.seek(node, u8(label)) == sparse.seek(start, end, u8(label))
    }
  }
}
