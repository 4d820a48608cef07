// Why the pieces' shares join into the plain levels, and why the finished levels hold every key.
part of build

spec fn is_piece(shares: [Share], number: Int, all: [u64], root: Byte, extra_bits: Size) -> Bool {
  opaque

  are_shares(
    shares,
    all,
    root,
    extra_bits,
    number * piece_size,
    min(number * piece_size + piece_size, all.size),
  )
}

spec fn are_pieces(pieces: [List<Share>], all: [u64], root: Byte, extra_bits: Size) -> Bool {
  pieces.size == all.size.ceil_div(piece_size)
    and every number, shares in pieces { is_piece(shares, number, all, root, extra_bits) }
}

spec fn is_deepest(count: Int, pieces: [List<Share>]) -> Bool {
  (every shares in pieces { shares.size <= count })
    and (count == 0 or any shares in pieces { shares.size == count })
}

spec fn rows_across(pieces: [List<Share>], depth: Int) -> Rows {
  last = pieces.last() else return Rows {}
  rows_across(pieces[..pieces.size - 1], depth).then(rows_at(last, depth))
}

spec fn joined_rows(shares: [read Share]) -> Rows {
  Rows {
    labels: shares.flat_map(share => share.labels),
    starts: shares.flat_map(share => share.starts.flags()),
    has_child: shares.flat_map(share => share.has_child.flags()),
    extras: shares.flat_map(share => share.extras.flags()),
  }
}

spec fn is_small(rows: Rows) -> Bool {
  rows.labels.size <= 1 << 56
    and rows.starts.size <= 1 << 56
    and rows.has_child.size <= 1 << 56
    and rows.extras.size <= 1 << 56
}

spec fn is_ready(share: Share, node_count: Int, width: Int) -> Bool {
  opaque

  claim if result { 0 < node_count <= share.labels.size == share.has_child.size } by {
    flags.rank_grows(share.starts.flags(), 0, share.starts.size)
  }

  is_level(share.rows(), width) and ones_in(share.starts.flags()) == node_count
}

spec fn children_above(shares: [Share], depth: Int) -> Int {
  if 0 < depth <= shares.size { ones_in(shares[depth - 1].has_child.flags()) } else { 1 }
}

spec fn are_levels(shares: [Share], root: Byte, extra_bits: Size) -> Bool {
  shares.size <= root + 1
    and children_above(shares, shares.size) == 0
    and every depth, share in shares {
      is_ready(share, children_above(shares, depth), min(extra_bits, 8 * (root - depth)))
    }
}

// A level has these rows, whether it's dense or sparse.
spec fn shows(built: Level, rows: Rows) -> Bool {
  opaque

  built.targets.has_child.bits.flags() == rows.has_child
    and built.targets.edge_count() == rows.labels.size
    and built.targets.extras.flags() == rows.extras
    and every edge, label in rows.labels {
      built.labels.has_edge(node_of(rows.starts, edge), label, edge)
    }
}

proof fn keys_are_sorted(times: [Int], first: Int) {
  require times.size > 0, first <= times[0], is_sorted(times)

  // A lemma's numbers have no limit, but `key_of` takes Ints.
  require Int.min_value() <= first <= times[times.size - 1] <= Int.max_value()
  claim are_keys(keys_of(times, first), root_byte(key_of(times[times.size - 1], first)))

  prove every index, time in times { first <= time <= times[times.size - 1] } by {
    forks.order_carries(times, 0, index)
  }
}

proof fn joins_by_row(pieces: [List<Share>], depth: Int) {
  claim joined_rows(pieces.filter_map(piece => piece.get(depth))) == rows_across(pieces, depth)

  if pieces.size > 0 { joins_by_row(pieces[..pieces.size - 1], depth) }
}

proof fn level_is_small(all: [u64], byte: Byte, extra_bits: Size) {
  require all.size <= 1 << 48
  claim is_small(level_rows(all, byte, extra_bits))
}

proof fn pieces_are_shallow(pieces: [List<Share>], all: [u64], root: Byte, extra_bits: Size) {
  require are_pieces(pieces, all, root, extra_bits)
  claim every number, shares in pieces {
    shares.size <= root + 1 and (shares.size == 0 or shares[shares.size - 1].labels.size > 0)
  } by {
    unfold is_piece(shares, number, all, root, extra_bits)
  }
}

proof fn pieces_make_level(
  pieces: [List<Share>],
  all: [u64],
  root: Byte,
  extra_bits: Size,
  depth: Int,
  count: Int,
) {
  require are_pieces(pieces, all, root, extra_bits), 0 <= depth <= root, 0 <= count <= pieces.size
  decreases count
  claim rows_across(pieces[..count], depth)
    == rows_of(all, root - depth, extra_bits, 0, min(count * piece_size, all.size))

  if count > 0 {
    pieces_make_level(pieces, all, root, extra_bits, depth, count - 1)
    (from, to) = ((count - 1) * piece_size, min(count * piece_size, all.size))
    unfold is_piece(pieces[count - 1], count - 1, all, root, extra_bits)
    plain.rows_join(all, root - depth, extra_bits, 0, from, to)
  }
}

proof fn deepest_is_last(pieces: [List<Share>], depth: Int) {
  claim if every shares in pieces { shares.size <= depth } { rows_across(pieces, depth) == Rows {} }
  claim every shares in pieces {
    rows_at(shares, depth).labels.size <= rows_across(pieces, depth).labels.size
  }

  if pieces.size > 0 { deepest_is_last(pieces[..pieces.size - 1], depth) }
}

proof fn joined_are_shares(
  joined: [Share],
  pieces: [List<Share>],
  all: [u64],
  root: Byte,
  extra_bits: Size,
) {
  require are_pieces(pieces, all, root, extra_bits), is_deepest(joined.size, pieces)
  require every depth, share in joined { share.rows() == rows_across(pieces, depth) }
  require every depth in 0..root + 1 {
    rows_across(pieces, depth) == level_rows(all, root - depth, extra_bits)
  }

  claim are_shares(joined, all, root, extra_bits, 0, all.size)

  deepest_is_last(pieces, joined.size - 1)
  prove every depth in 0..root + 1 { rows_at(joined, depth) == rows_across(pieces, depth) } by {
    deepest_is_last(pieces, depth)
  }
}

proof fn shares_are_levels(shares: [Share], all: [u64], root: Byte, extra_bits: Size) {
  require are_keys(all, root), are_shares(shares, all, root, extra_bits, 0, all.size)
  claim are_levels(shares, root, extra_bits)

  shape.has_one_root(all, root, all.size)
  shape.level_is_whole(all, root, root, extra_bits)
  lowest = root + 1 - shares.size
  shape.level_is_whole(all, root, lowest, extra_bits)
  prove rows_at(shares, shares.size - 1) == level_rows(all, lowest, extra_bits)
  if lowest > 0 { shape.level_is_whole(all, root, lowest - 1, extra_bits) }

  prove every depth, share in shares {
    is_ready(share, children_above(shares, depth), min(extra_bits, 8 * (root - depth)))
  } by {
    shape.nodes_have_parents(all, root, lowest, root - depth)
    share_is_ready(shares, all, root, extra_bits, depth)
  }
}

proof fn share_is_ready(shares: [Share], all: [u64], root: Byte, extra_bits: Size, depth: Int) {
  require are_keys(all, root), are_shares(shares, all, root, extra_bits, 0, all.size)
  require 0 <= depth < shares.size, shape.node_count(all, root - depth) > 0

  spec width = min(extra_bits, 8 * (root - depth))
  claim is_ready(shares[depth], children_above(shares, depth), width)

  shape.has_one_root(all, root, all.size)
  shape.level_is_whole(all, root, root - depth, extra_bits)
  if depth > 0 {
    shape.level_is_whole(all, root, root - depth + 1, extra_bits)
  }
}

// The levels are the plain ones of these keys.
spec fn show_keys(levels: [Level], all: [u64], root: Byte, extra_bits: Size) -> Bool {
  levels.size <= root + 1
    and nodes_at(levels, levels.size, 1) == 0
    and every depth, built in levels {
      built.targets.cut == Cut(8 * (root - depth), extra_bits)
        and shows(built, level_rows(all, root - depth, extra_bits))
    }
}

proof fn path_is_held(
  levels: [Level],
  all: [u64],
  root: Byte,
  extra_bits: Size,
  index: Int,
  depth: Int,
) {
  require show_keys(levels, all, root, extra_bits), 0 <= depth < levels.size
  require 0 <= index < all.size, 1 <= forks.cut_off(all, index) <= root - depth + 1
  decreases levels.size - depth

  spec byte = root - depth
  spec node = shape.node_taken(all, byte, index)
  claim holds(levels[depth..], node, all[index])

  (key, built, rows) = (all[index], levels[depth], level_rows(all, byte, extra_bits))
  edge = shape.edge_taken(all, byte, index)
  shape.key_steps_down(all, byte, extra_bits, index)
  if flags.is_set(rows.has_child, edge) {
    flags.rank_grows(rows.has_child, edge, rows.has_child.size)
    path_is_held(levels, all, root, extra_bits, index, depth + 1)
  } else {
    leaf_keeps_key(built.targets, all, byte, extra_bits, index)
  }

  prove built.targets.lead_to(levels[depth + 1..], edge, key)
}

proof fn leaf_keeps_key(targets: Targets, all: [u64], byte: Byte, extra_bits: Size, index: Int) {
  require targets.cut == Cut(8 * byte, extra_bits),
    targets.extras.flags() == level_rows(all, byte, extra_bits).extras
  require 0 <= index < all.size, forks.cut_off(all, index) == byte + 1

  spec leaf = flags.rank_of(plain.leaf_flags(all, byte), index)
  claim targets.keeps(leaf, all[index])

  width = targets.cut.extra
  prove every k in 0..width {
    flags.is_set(targets.extras.flags(), leaf * width + k)
      == has_bit(all[index], 8 * byte - width + k)
  } by {
    shape.leaf_has_bit(all, byte, extra_bits, index, k)
  }
}

proof fn levels_hold_keys(
  levels: [Level],
  shares: [Share],
  all: [u64],
  root: Byte,
  extra_bits: Size,
  count: Int,
) {
  require are_keys(all, root), are_shares(shares, all, root, extra_bits, 0, all.size)
  require are_complete(levels, 1, 8 * root, extra_bits), levels.size == shares.size
  require every depth, built in levels { shows(built, shares[depth].rows()) }
  require 0 <= count <= all.size
  decreases count
  claim every index in 0..count { holds(levels, 0, all[index]) }

  if count == 0 { return }
  levels_hold_keys(levels, shares, all, root, extra_bits, count - 1)
  if forks.cut_off(all, count - 1) == 0 {
    prove all[count - 1] == all[count - 2]
  } else {
    shape.has_one_root(all, root, count)
    path_is_held(levels, all, root, extra_bits, count - 1, 0)
  }
}
