import ./build

// In 5,000 slots, that's enough keys for positions to wrap around.
fn keys_in(slot: Int) -> Int {
  if slot % 700 == 0 { 256 } else { slot % 30 }
}

fn expect_nodes(slot_count: Size, key_count: fn(Int) -> Int) {
  slots = List.filled_by(slot_count, slot => slot)
  keys = slots.flat_map(slot => List.filled_by(key_count(slot), label => (slot << 8) + label))
  trie = build.trie_of(keys, 0, 0) else panic("the keys are sorted")
  nodes = trie.top?.directory else panic("the nodes are wide")
  var start = 0
  for slot in slots {
    size = if key_count(slot) > 1 { key_count(slot) } else { 0 }
    expect nodes.node_at(slot) == (start, size)
    start += size
  }
}

test "a directory finds each slot's node, and none for a slot that's empty or a leaf" {
  expect_nodes(5000, keys_in)
}

test "each job starts where the one before it ended, whatever is on the two sides" {
  (before, after) = each((256, 256), (0, 2), (2, 0), (1, 1))
  expect_nodes(2 * slots_per_job + 300, slot => match (slot + 1) % slots_per_job {
    0 => before
    1 => after
    else => keys_in(slot)
  })
}

test "a job can start in the bitmap of a leaf that's above the front" {
  expect_nodes(slots_per_job + 600, slot => {
    if slot / 256 == slots_per_job / 256 { Int(slot % 256 == 0) } else { keys_in(slot) }
  })
}

test "a job can start after the level's last node" {
  expect_nodes(slots_per_job + 600, slot => if slot < slots_per_job { keys_in(slot) } else { 1 })
}
