// Builds a trie by joining the shares that pieces of its keys have in each level.
part proofs/build

import parallel
import ../model/edges { node_of }
import ../model/flags { ones_in }
import ../model/forks { is_sorted }
import ../model/plain { Rows, rows_of }
import ../model/shape { are_keys, is_level, level_rows }
import ./bits { Bits }
import ./dense { Dense }
import ./front { bitmap_count }
import ./keys { Byte, has_no_fall, key_of, keys_of, root_byte }
import ./level { Cut, Labels, Level, Targets, are_complete, are_linked, holds, nodes_at }
import ./piece { Share, are_shares, piece_size, rows_at, shares_of }
import ./rank { Ranked }
import ./sparse { Sparse }
import ./trie { Trie, is_small_front }

// Returns the trie of each time less `first`, or none if they're out of order. They may repeat.
pub fn trie_of(times: [Int], first: Int, extra_bits: Size) -> Trie? {
  proved require times.size > 0 and first <= times[0]
  claim (result is not none) == is_sorted(times)
  claim if result is some(trie) {
    trie.largest_key == key_of(times[times.size - 1], first)
      and trie.is_remade()
      and every key in keys_of(times, first) { holds(trie.levels, 0, key) }
  }

  Trie.new(try levels_of(times, first, extra_bits), key_of(times[times.size - 1], first))
}

fn levels_of(times: [Int], first: Int, extra_bits: Size) -> List<Level>? {
  require not times.is_empty()
  proved require first <= times[0]
  spec all = keys_of(times, first)
  spec top = root_byte(key_of(times[times.size - 1], first))
  claim (result is not none) == is_sorted(times)
  claim if result is some(levels) { are_complete(levels, 1, 8 * top, extra_bits) }
  claim if result is some(levels) {
    every key in all { holds(levels, 0, key) }
  }

  largest_key = key_of(times[times.size - 1], first)
  shares = try all_shares(times, first, root_byte(largest_key), extra_bits)
  proof keys_are_sorted(times, first)
  proof shares_are_levels(shares, all, top, extra_bits)
  spec whole = shares
  levels = finish(shares, largest_key, extra_bits, times.size)
  proof levels_hold_keys(levels, whole, all, top, extra_bits, all.size)
  levels
}

// Returns one share for each whole level, or none if the times are out of order.
fn all_shares(times: [Int], first: Int, root: Byte, extra_bits: Size) -> List<Share>? {
  proved require times.size > 0
  spec all = keys_of(times, first)
  claim (result is not none) == is_sorted(times)
  claim if result is some(shares) { are_shares(shares, all, root, extra_bits, 0, all.size) }

  if times.size <= piece_size { return shares_of(times, first, 0, root, extra_bits) }
  pieces = try pieces_of(times, first, root, extra_bits)
  count = level_count(pieces)
  prove every depth in 0..root + 1 {
    rows_across(pieces, depth) == level_rows(all, root - depth, extra_bits)
      and is_small(rows_across(pieces, depth))
  } by {
    pieces_make_level(pieces, all, root, extra_bits, depth, pieces.size)
    level_is_small(all, root - depth, extra_bits)
  }

  prove count <= root + 1 by { pieces_are_shallow(pieces, all, root, extra_bits) }
  joined = parallel.filled_by(count, depth => join_level(pieces, depth))
  proof joined_are_shares(joined, pieces, all, root, extra_bits)
  joined
}

fn pieces_of(times: [Int], first: Int, root: Byte, extra_bits: Size) -> List<List<Share>>? {
  spec all = keys_of(times, first)
  claim (result is not none) == is_sorted(times)
  claim if result is some(pieces) { are_pieces(pieces, all, root, extra_bits) }

  found = parallel.filled_by(times.size.ceil_div(piece_size), number => {
    shares_of(times, first, number * piece_size, root, extra_bits)
  })

  var pieces = List<List<Share>>()
  for number, piece in take found {
    invariant pieces.size == number and has_no_fall(times, 0, number * piece_size)
    invariant every done, shares in pieces {
      not is_sorted(times) or is_piece(shares, done, all, root, extra_bits)
    }

    pieces.push(try piece)
  }

  pieces
}

fn level_count(pieces: [List<Share>]) -> Size {
  claim is_deepest(result, pieces)

  var count: Size = 0
  for shares in pieces { count = max(count, shares.size) }
  count
}

fn join_level(pieces: [List<Share>], depth: Int) -> Share {
  proved require is_small(rows_across(pieces, depth))
  claim result.rows() == rows_across(pieces, depth)

  proof joins_by_row(pieces, depth)
  join(pieces.filter_map(piece => piece.get(depth)))
}

fn join(shares: [read Share]) -> Share {
  proved require is_small(joined_rows(shares))
  claim result.rows() == joined_rows(shares)

  (labels, (starts, has_child, extras)) = parallel.both_complete(
    () => join_labels(shares),
    () => (
      join_bits(shares, share => share.starts),
      join_bits(shares, share => share.has_child),
      join_bits(shares, share => share.extras),
    ),
  )

  Share { labels, starts, has_child, extras }
}

fn join_labels(shares: [read Share]) -> List<u8> {
  spec whole = shares.flat_map(share => share.labels)
  proved require whole.size <= 1 << 56
  claim result == whole

  var labels = List<u8>()
  prove every count in 0..shares.size + 1 {
    shares[..count].sum(share => share.labels.size)
      == shares[..count].flat_map(share => share.labels).size
  }

  prove shares.sum(share => share.labels.size) == whole.size
  labels.reserve_exact(shares.sum(share => share.labels.size) + sparse.lanes)
  for share in shares { labels.extend(share.labels) }
  labels
}

fn join_bits(shares: [read Share], row_of: fn(Share) -> read Bits) -> Bits {
  spec whole = shares.flat_map(share => row_of(share).flags())
  proved require whole.size <= 1 << 56
  claim result.flags() == whole

  var bits = Bits.zeros(0)
  prove every count in 0..shares.size + 1 {
    shares[..count].sum(share => row_of(share).size)
      == shares[..count].flat_map(share => row_of(share).flags()).size
  }

  prove shares.sum(share => row_of(share).size) == whole.size
  bits.reserve(shares.sum(share => row_of(share).size))
  for index, share in shares {
    invariant bits.flags() == shares[..index].flat_map(done => row_of(done).flags())

    bits.append(row_of(share))
  }

  bits
}

// Levels are dense from the root down, until the first that isn't worth it.
fn finish(
  take shares: List<Share>,
  largest_key: u64,
  extra_bits: Size,
  key_count: Size,
) -> List<Level> {
  spec root = root_byte(largest_key)
  proved require are_levels(shares, root, extra_bits)
  claim are_complete(result, 1, 8 * root, extra_bits) and result.size == shares.size
  claim every depth, level in result { shows(level, shares[depth].rows()) }

  var levels = List<Level>(), is_dense = true, node_count: Size = 1
  levels.reserve_exact(shares.size)
  leaf_count = count_leaves(shares)
  spec whole = shares
  for depth, share in take shares {
    invariant levels.size == depth
      and node_count == nodes_at(levels, depth, 1) == children_above(whole, depth)
    invariant are_linked(levels, 1, 8 * root, extra_bits)  // The levels so far fit together.

    cut = Cut(8 * (root_byte(largest_key) - depth), extra_bits)
    is_dense = is_dense
      and (is_worth_bitmaps(node_count, share.labels.size, key_count)
        or is_small_front(bitmap_count(largest_key, cut.shift), leaf_count))
    next = level_of(share, cut, node_count, is_dense)
    node_count = next.targets.has_child.ones
    levels.push(next)
  }

  levels
}

fn count_leaves(shares: [Share]) -> Size {
  proved require shares.size <= 8
  proved require every share in shares { share.has_child.size == share.labels.size }

  shares.sum(share => share.labels.size - share.has_child.count_ones())
}

fn level_of(take share: Share, cut: Cut, node_count: Size, is_dense: Bool) -> Level {
  proved require is_ready(share, node_count, cut.extra)
  claim result.fits(node_count, cut.shift, cut.extra)
  claim result.targets.has_child.ones == ones_in(share.has_child.flags())
  claim shows(result, share.rows())

  proof unfold is_ready(share, node_count, cut.extra)
  Share { labels, starts, has_child, extras } = take share
  stored: Labels = if is_dense {
    :dense(Dense.of(labels, starts, node_count))
  } else {
    :sparse(Sparse.new(labels, starts))
  }

  Level { labels: stored, targets: Targets(cut, Ranked.new(has_child), extras) }
}

// Bitmaps are quicker to search, so they may take a sixteenth of a bit more for each key. That also
// keeps a thin root, such as one stray time makes, from turning the busy levels below it sparse.
fn is_worth_bitmaps(node_count: Size, edge_count: Size, key_count: Size) -> Bool {
  proved require node_count <= 1 << 48

  dense_bits = 320 * node_count                  // A bitmap and its rank counts.
  sparse_bits = 9 * edge_count + 2 * node_count  // Labels, their marks, and select's samples.
  dense_bits <= sparse_bits + key_count / 16
}
