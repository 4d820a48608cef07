// Why the reader takes back what was written, and fails if that's cut short.
part of saved

// The input starts with these levels, or with as much of them as it has room for.
spec fn are_saved(levels: [Level], root: Cut, input: [u8]) -> Bool {
  opaque

  claim if result { levels.size > 0 }

  are_complete(levels, 1, root.shift, root.extra) and agrees(input, levels_bytes(levels))
}

// Some of the saved levels have been read from `input`, which leaves `rest`.
spec fn has_read(levels: [Level], saved: [Level], input: [u8], rest: [u8]) -> Bool {
  levels.size < saved.size
    and levels == saved[..levels.size]
    and takes(levels_bytes(levels), input, true, rest)
}

// What the reader will find in the next saved level, and where that leaves it.
spec fn is_next(levels: [Level], saved: [Level], root: Cut, input: [u8], rest: [u8]) -> Bool {
  next = saved.get(levels.size) else return false
  size = levels_bytes(levels + [next]).size
  next.fits(nodes_at(levels, levels.size, 1), root.shift - 8 * levels.size, root.extra)
    and agrees(rest, level_bytes(next))
    and levels + [next] == saved[..levels.size + 1]
    and input.size - rest.size + level_bytes(next).size == size <= levels_bytes(saved).size
    and if next.targets.has_child.ones == 0 {
      levels + [next] == saved
    } else {
      levels.size + 1 < saved.size and next.targets.cut.shift >= 8
    }
}

proof fn bytes_around(levels: [Level], depth: Int) {
  require 0 <= depth < levels.size
  claim levels_bytes(levels)
    == levels_bytes(levels[..depth])
      + (level_bytes(levels[depth]) + levels_bytes(levels[depth + 1..]))

  prove levels == levels[..depth] + ([levels[depth]] + levels[depth + 1..])
}

proof fn next_level_is_saved(levels: [Level], saved: [Level], root: Cut, input: [u8], rest: [u8]) {
  require are_saved(saved, root, input), has_read(levels, saved, input, rest)
  claim is_next(levels, saved, root, input, rest)

  unfold are_saved(saved, root, input)
  depth = levels.size
  bytes_around(saved, depth)
  (next, later) = (level_bytes(saved[depth]), levels_bytes(saved[depth + 1..]))
  agrees_by_parts(rest, next, later)
  prove saved[depth].fits(nodes_at(levels, depth, 1), root.shift - 8 * depth, root.extra)
  if depth + 1 < saved.size {
    prove saved[depth + 1].fits(
      saved[depth].targets.has_child.ones,
      root.shift - 8 * depth - 8,
      root.extra,
    )
  }
}

spec fn front_bytes(top: Top) -> [u8] {
  leb128.encoding(0) + bytes_of(top.front.bitmaps()) + targets_bytes(top.targets)
}

proof fn top_has_its_bytes(top: Top, levels: [Level], lower: [Level], largest_key: u64) {
  require is_trie(levels, largest_key), top.is_of(levels, lower, largest_key)
  claim levels_bytes(levels) == levels_bytes(top.above) + front_bytes(top) + levels_bytes(lower)

  bytes_around(levels, top.above.size)
  labels = levels[top.above.size].labels
  prove label_row(labels).size % 256 == 0
  prove label_row(labels).encoding() == bytes_of(label_row(labels).whole_words())
  unfold level_bytes(levels[top.above.size])
}

proof fn same_labels(a: Labels, b: Labels) {
  require (a is :dense(_)) == (b is :dense(_)),
    listed_labels(a) == listed_labels(b),
    label_row(a) == label_row(b)
  claim a == b

  if a is :sparse(one) and b is :sparse(other) { sparse.saved_parts_decide(one, other) }
}

proof fn length_reads_back(input: [u8], length: Size) {
  spec bytes = leb128.encoding(length)

  require agrees(input, bytes)

  claim if bytes.size <= input.size {
    leb128.end(input, 0) == bytes.size > 0 and leb128.first(input) == length
  } else {
    leb128.end(input, 0) == 0
  }

  if input.size < bytes.size { length_has_no_end(input, 0) }
}

proof fn length_has_no_end(input: [u8], from: Size) {
  require every byte in input { byte >= 128 }
  decreases 10 - from
  claim leb128.end(input, from) == 0

  if from < 10 { length_has_no_end(input, from + 1) }
}
