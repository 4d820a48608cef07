// Why a draft that's filled a group at a time has the plain level's rows.
part of piece

spec fn Draft.has_room(self) -> Bool {
  @edges <= @labels.size and @forks.size == @labels.size and @leaves <= @next_bytes.size
}

// One byte of each key that a mask's lowest `count` bits pick.
spec fn picked_bytes(group: Group, byte: Byte, mask: u64, count: Int) -> [u8] {
  require count <= group_size

  set_bits(mask, count).map(lane => group.byte_at(lane, byte))
}

spec fn picked_forks(group: Group, mask: u64, count: Int) -> [u8] {
  require count <= group_size

  set_bits(mask, count).map(lane => group.forks[lane])
}

spec fn picked_keys(all: [u64], at: Int, mask: u64, count: Int) -> [u64] {
  set_bits(mask, count).map(lane => key_at(all, at + lane))
}

// This is `before`, with the group from `at` added.
spec fn Draft.follows(
  self,
  before: Draft,
  group: Group,
  all: [u64],
  at: Int,
  byte: Byte,
  extra_bits: Size,
) -> Bool {
  opaque

  (is_edge, is_leaf) = (edges_in(group, byte), leaves_found(group, byte))
  @has_room()
    and before.has_room()
    and @labels[..@edges]
      == before.labels[..before.edges] + picked_bytes(group, byte, is_edge, group_size)
    and @forks[..@edges] == before.forks[..before.edges] + picked_forks(group, is_edge, group_size)
    and if min(extra_bits, 8 * byte) > 8 {
      @wide_extras == before.wide_extras + picked_keys(all, at, is_leaf, group_size)
    } else {
      @next_bytes[..@leaves]
        == before.next_bytes[..before.leaves]
          + picked_bytes(group, max(byte - 1, 0), is_leaf, group_size)
    }
}

spec fn bytes_at(all: [u64], indexes: [Int], byte: Byte) -> [u8] {
  indexes.map(index => byte_of(key_at(all, index), byte))
}

spec fn forks_at(all: [u64], indexes: [Int]) -> [u8] { indexes.map(index => fork_of(all, index)) }

// It's the draft of the keys `from..to`.
spec fn Draft.is_of(self, all: [u64], byte: Byte, extra_bits: Size, from: Int, to: Int) -> Bool {
  opaque

  edges = positions(edge_flags(all, byte), from, to)
  leaves = positions(leaf_flags(all, byte), from, to)
  @has_room()
    and @labels[..@edges] == bytes_at(all, edges, byte)
    and @forks[..@edges] == forks_at(all, edges)
    and if min(extra_bits, 8 * byte) > 8 {
      @wide_extras == keys_at(all, leaves)
    } else {
      @next_bytes[..@leaves] == bytes_at(all, leaves, max(byte - 1, 0))
    }
}

// The rows that it's packed into.
spec fn Draft.rows(self, byte: Byte, extra_bits: Size) -> Rows {
  opaque

  if not @has_room() { return Rows {} }
  width = min(extra_bits, 8 * byte)
  Rows {
    labels: @labels[..@edges],
    starts: @forks[..@edges].map(fork => starts_node(fork, byte)),
    has_child: @forks[..@edges].map(fork => has_child(fork, byte)),
    extras: if width <= 8 {
      rows.high_bits(@next_bytes[..@leaves], width)
    } else {
      packed(@wide_extras, 8 * byte - width, width)
    },
  }
}

proof fn packing_is_right(picks: u8) {
  claim set_bits(picks, 8).size == picks.count_ones()
  claim every n, lane in set_bits(picks, 8) {
    packings[Int(picks)][n] == lane and packings[Int(picks)][8 + n] == 8 + lane
  }

  flags.set_bits_are_counted(picks, 8)
  prove every n, lane in set_bits(picks, 8) {
    packings[Int(picks)][n] == lane and packings[Int(picks)][8 + n] == 8 + lane
  } by {
    lane_is_moved(picks, lane, n)
  }
}

proof fn lane_is_moved(picks: u8, lane: Byte, n: Byte) {
  require has_bit(picks, lane), flags.lowest(picks, lane).count_ones() == n
  claim packings[Int(picks)][n] == lane and packings[Int(picks)][8 + n] == 8 + lane

  prove are_packings_right
  prove moves_lane(picks, lane)
}

proof fn fork_tells(all: [u64], index: Int, byte: Byte) {
  spec fork = fork_of(all, index)
  claim if index >= 0 and all.size > 0 {
    has_edge(fork, byte) == is_set(edge_flags(all, byte), index)
  }

  claim if index >= 0 and all.size > 0 {
    has_leaf(fork, byte) == is_set(leaf_flags(all, byte), index)
  }

  claim starts_node(fork, byte) == (fork_before(all, index) > byte + 1)
  claim has_child(fork, byte) == (cut_off(all, index) <= byte)

  prove if index >= all.size > 0 { fork_before(all, index) == 0 }
}

// The builder doesn't look for leaves in a group that has no edges.
spec fn leaves_found(group: Group, byte: Byte) -> u64 {
  if edges_in(group, byte) == 0 { 0 } else { leaves_in(group, byte) }
}

// A mask of the flags from `at` picks what the next 64 flags do.
proof fn mask_picks(
  group: Group,
  all: [u64],
  row: [Bool],
  mask: u64,
  byte: Byte,
  from: Int,
  at: Int,
) {
  require group.is_of(all, at), from <= at < row.size
  require every k in 0..group_size { has_bit(mask, k) == is_set(row, at + k) }

  spec before = positions(row, from, at)
  spec after = positions(row, from, min(at + group_size, row.size))
  claim bytes_at(all, after, byte)
    == bytes_at(all, before, byte) + picked_bytes(group, byte, mask, group_size)
  claim forks_at(all, after) == forks_at(all, before) + picked_forks(group, mask, group_size)
  claim keys_at(all, after) == keys_at(all, before) + picked_keys(all, at, mask, group_size)

  end = min(at + group_size, row.size)
  flags.positions_join(row, from, end, at + group_size)
  flags.positions_join(row, from, at, at + group_size)
  flags.mask_has_positions(mask, group_size, row, at)
  prove after == before + set_bits(mask, group_size).map(bit => at + bit)
}

proof fn draft_moves_on(
  before: Draft,
  after: Draft,
  group: Group,
  all: [u64],
  byte: Byte,
  extra_bits: Size,
  from: Int,
  at: Int,
) {
  require group.is_of(all, at), 0 <= from <= at < all.size
  require before.is_of(all, byte, extra_bits, from, at),
    after.follows(before, group, all, at, byte, extra_bits)
  claim after.is_of(all, byte, extra_bits, from, min(at + group_size, all.size))

  prove every k in 0..group_size {
    has_bit(edges_in(group, byte), k) == is_set(edge_flags(all, byte), at + k)
      and has_bit(leaves_found(group, byte), k) == is_set(leaf_flags(all, byte), at + k)
  } by {
    fork_tells(all, at + k, byte)
  }

  mask_picks(group, all, edge_flags(all, byte), edges_in(group, byte), byte, from, at)
  mask_picks(
    group,
    all,
    leaf_flags(all, byte),
    leaves_found(group, byte),
    max(byte - 1, 0),
    from,
    at,
  )
}

proof fn next_bytes_have_extras(all: [u64], leaves: [Int], byte: Byte, width: Size) {
  require width <= min(8, 8 * byte)
  claim rows.high_bits(bytes_at(all, leaves, max(byte - 1, 0)), width)
    == packed(keys_at(all, leaves), 8 * byte - width, width)

  bytes = bytes_at(all, leaves, max(byte - 1, 0)).map(item => u64(item))
  whole = keys_at(all, leaves)
  prove every index in 0..leaves.size {
    every k in 0..width {
      has_bit(bytes[index], 8 - width + k) == has_bit(whole[index], 8 * byte - width + k)
    }
  }
}

proof fn draft_has_rows(
  draft: Draft,
  all: [u64],
  byte: Byte,
  extra_bits: Size,
  from: Int,
  to: Int,
) {
  require draft.is_of(all, byte, extra_bits, from, to)
  claim draft.rows(byte, extra_bits) == rows_of(all, byte, extra_bits, from, to)
  claim draft.edges > 0 or rows_of(all, byte, extra_bits, from, to) == Rows {}

  unfold draft.is_of(all, byte, extra_bits, from, to)
  unfold draft.rows(byte, extra_bits)
  width = min(extra_bits, 8 * byte)
  if width <= 8 {
    next_bytes_have_extras(all, positions(leaf_flags(all, byte), from, to), byte, width)
  }

  prove every n, index in positions(edge_flags(all, byte), from, to) {
    starts_node(draft.forks[n], byte) == (fork_before(all, index) > byte + 1)
      and has_child(draft.forks[n], byte) == (cut_off(all, index) <= byte)
  }
}
