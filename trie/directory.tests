import ./build

// In 5,000 slots, that's enough keys for positions to wrap around.
fn keys_in(slot: Int) -> Int {
  if slot % 700 == 0 { 256 } else { slot % 30 }
}

test "a directory finds each slot's node, and none for a slot that's empty or a leaf" {
  slots = List.filled_by(5000, slot => slot)
  keys = slots.flat_map(slot => List.filled_by(keys_in(slot), label => (slot << 8) + label))
  trie = build.trie_of(keys, 0, 0) else panic("the keys are sorted")
  nodes = trie.top?.directory else panic("the nodes are wide")
  var start = 0
  for slot in slots {
    size = if keys_in(slot) > 1 { keys_in(slot) } else { 0 }
    expect nodes.node_at(slot) == (start, size)
    start += size
  }
}
