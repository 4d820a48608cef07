import ./build

fn trie_of_keys(keys: [u64], extra_bits: Size) -> Trie {
  build.trie_of(keys.map(key => Int(key)), 0, extra_bits) else panic("the keys are sorted")
}

test "a leaf stands for the keys that begin with its bytes, and no others" {
  keys: List<u64> = [0x01_7777, 0x02_1005, 0x02_1006, 0x02_2099, 0x04_00ff, 0x04_0100]
  trie = trie_of_keys(keys, 0)
  for key in keys { expect trie.overlaps(key, key) }

  expect trie.overlaps(0, 0x01_0000) and not trie.overlaps(0, 0x00_ffff)
  expect trie.overlaps(0x01_ffff, 0x02_1004) and not trie.overlaps(0x02_0000, 0x02_1004)
  expect trie.overlaps(0x02_1007, 0x02_2000) and not trie.overlaps(0x02_1007, 0x02_1fff)
  expect trie.overlaps(0x02_2100, 0x04_0000) and not trie.overlaps(0x02_2100, 0x03_ffff)
  expect trie.overlaps(0x02_0f00, 0x02_1100) and trie.overlaps(0x00_0000, 0x03_0000)
}

test "extra bits narrow what a leaf stands for" {
  keys: List<u64> = [0x01_7777, 0x02_10a5, 0x02_2099]
  trie = trie_of_keys(keys, 4)
  expect trie.overlaps(0, 0x01_7000) and not trie.overlaps(0, 0x01_6fff)
  expect trie.overlaps(0x01_7fff, 0x02_109f) and not trie.overlaps(0x01_8000, 0x02_109f)
  expect trie.overlaps(0x02_10af, 0x02_10b0) and not trie.overlaps(0x02_10b0, 0x02_208f)
}
