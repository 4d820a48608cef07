fn levels_of_keys(keys: [u64]) -> List<Level> {
  levels_of(keys.map(key => Int(key)), 0, 0) else panic("the keys are sorted")
}

fn flags_of(bits: Bits) -> List<Int> { List.filled_by(bits.size, at => Int(bits.has(at))) }

fn sparse_of(level: Level) -> Sparse {
  :sparse(sparse) = level.labels else panic("the level is dense")
  sparse
}

fn dense_levels(keys: [u64]) -> List<Bool> {
  levels_of_keys(keys).map(level => level.labels is :dense(_))
}

test "a trie, worked by hand" {
  // The paths are 01, 02 10 05, 02 10 06, 02 20, 03 00 and 03 01.
  levels =
    levels_of_keys([0x01_7777, 0x02_1005, 0x02_1006, 0x02_1006, 0x02_2099, 0x03_00ff, 0x03_0100])
  expect levels.map(level => level.targets.cut.shift) == [16, 8, 0]
  expect levels.map(level => sparse_of(level).labels().list())
    == [[0x01, 0x02, 0x03], [0x10, 0x20, 0x00, 0x01], [0x05, 0x06]]
  expect levels.map(level => flags_of(sparse_of(level).starts.bits))
    == [[1, 0, 0], [1, 0, 1, 0], [1, 0]]
  expect levels.map(level => flags_of(level.targets.has_child.bits))
    == [[0, 1, 1], [1, 0, 0, 0], [0, 0]]
}

test "a level that no path reaches is left out" { expect levels_of_keys([0, 1 << 40]).size == 1 }

test "busy levels near the root are dense, and those below are sparse" {
  expect dense_levels([0, 1, 256]) == [false, false]
  expect dense_levels(List.filled_by(10_000, index => u64(index << 10))) == [true, true]
  expect dense_levels(List.filled_by(10_000, index => u64(index << 13))) == [true, true, false]
}

test "one stray key doesn't make the busy levels sparse" {
  keys = List.filled_by(10_000, index => u64(index)) + [u64(1) << 60]
  expect dense_levels(keys) == [true].repeat(8)
}
