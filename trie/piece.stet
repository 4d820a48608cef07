// A file's keys are cut into pieces, which can be built side by side. This builds what one piece
// adds to each level of the trie.

part proofs/piece

import masks
import ../model/fields { packed }
import ../model/flags { is_set, positions, set_bits }
import ../model/forks { cut_off, fork_before, fork_of, is_sorted, key_at }
import ../model/plain { Rows, edge_flags, keys_at, leaf_flags, rows_of }
import ./bits { Bits }
import ./keys {
  Byte, Group, group_size, has_child, has_edge, has_leaf, has_no_fall, key_of, keys_of, starts_node,
}
import ./rows
import ./sparse

// The most keys in a piece. Its drafts then stay in the cache until they're packed.
pub const piece_size = 8192

// A piece's part of a level, in the sparse form. Its first node may have begun in an earlier piece.
pub data Share { labels: List<u8>, starts: Bits, has_child: Bits, extras: Bits }

pub spec fn Share.rows(self) -> Rows {
  Rows {
    labels: @labels,
    starts: @starts.flags(),
    has_child: @has_child.flags(),
    extras: @extras.flags(),
  }
}

// These are the shares of the keys `from..to`, from the root down to the last level that they
// reach.
pub spec fn are_shares(
  shares: [Share],
  all: [u64],
  root: Byte,
  extra_bits: Size,
  from: Int,
  to: Int,
) -> Bool {
  shares.size <= root + 1
    and (shares.size == 0 or shares[shares.size - 1].labels.size > 0)
    and every depth in 0..root + 1 {
      rows_at(shares, depth) == rows_of(all, root - depth, extra_bits, from, to)
    }
}

pub spec fn rows_at(shares: [Share], depth: Int) -> Rows {
  if 0 <= depth < shares.size { shares[depth].rows() } else { Rows {} }
}

// A share before it's packed. Its lists have junk past the counts, where vectors run over.
data Draft {
  edges: Size = 0,
  labels: List<u8> = [],
  forks: List<u8> = [],
  leaves: Size = 0,
  next_bytes: List<u8> = [],    // The byte after each leaf's label, which has its extra bits,
  wide_extras: List<u64> = [],  // or else its whole key, if it keeps more than 8.
}

type Lane = u8 where it < 16

// A shuffle by entry `mask` moves the lanes that it picks to the front, in each half of 16 bytes.
const packings: List<[Lane; 16]> = List.filled_by(256, mask => packing_of(mask))

// How many times ahead to fetch, so that memory is read while the groups before are worked on.
const lookahead = 256

// Returns a share of each level from the root down to the last that the piece reaches, or none if
// the times are out of order.
pub fn shares_of(
  times: [Int],
  first: Int,
  start: Size,
  root: Byte,
  extra_bits: Size,
) -> List<Share>? {
  proved require start < times.size
  spec stop = min(start + piece_size, times.size)
  claim (result is not none) == has_no_fall(times, start, start + piece_size)
  claim if is_sorted(times) and result is some(shares) {
    are_shares(shares, keys_of(times, first), root, extra_bits, start, stop)
  }

  var drafts = List.filled(root + 1, Draft {})
  end = min(start + piece_size, times.size)
  if not add_keys(edit drafts, times, first, start, end, extra_bits) { return none }
  spec all = keys_of(times, first)
  spec filled = drafts
  prove every byte in 0..root + 1 {
    if is_sorted(times) {
      filled[byte].rows(byte, extra_bits) == rows_of(all, byte, extra_bits, start, end)
        and (filled[byte].edges > 0 or rows_of(all, byte, extra_bits, start, end) == Rows {})
    }
  } by {
    draft_has_rows(filled[byte], all, byte, extra_bits, start, end)
  }

  lowest = drafts.find_where(draft => draft.edges > 0) else root + 1
  var shares = List<Share>()
  shares.reserve_exact(root + 1 - lowest)
  for depth in 0..root + 1 - lowest {
    invariant shares.size == depth and drafts.size == root + 1
    invariant every byte in 0..root + 1 - depth { drafts[byte] == filled[byte] }

    shares.push(share_of(edit drafts[root - depth], root - depth, extra_bits))
  }

  shares
}

// Adds to a draft for each byte of a key, from the lowest. Returns whether the times are in order.
simd fn add_keys(
  edit drafts: [Draft],
  times: [Int],
  first: Int,
  start: Size,
  end: Size,
  extra_bits: Size,
) -> Bool {
  require drafts.size <= 8
  proved require start < end == min(start + piece_size, times.size)
  proved require every draft in drafts { draft == Draft {} }
  spec all = keys_of(times, first)
  claim result == has_no_fall(times, start, end)
  claim every draft in drafts { draft.has_room() }
  claim every byte, draft in drafts {
    not is_sorted(times) or draft.is_of(all, byte, extra_bits, start, end)
  }

  var sorted_so_far = true
  for index in start..min(start + lookahead, end) by 8 { times.prefetch(index) }

  spec var done = start
  for at in start..end by group_size {
    invariant done == at and (at - start) % group_size == 0
    invariant sorted_so_far == has_no_fall(times, start, done)  // No fall so far has been missed.
    invariant every draft in drafts { draft.has_room() }
    invariant every byte, draft in drafts {
      not is_sorted(times) or draft.is_of(all, byte, extra_bits, start, done)
    }

    for line in 0..8 { times.prefetch(at + lookahead + 8 * line) }
    group = keys.group_at(times, first, at, edit sorted_so_far)
    spec before = drafts
    for byte in 0..drafts.size {
      add_group(edit drafts[byte], group, times, first, at, end - at, byte, extra_bits)
    }

    spec done = min(at + group_size, times.size)
    prove every byte, draft in drafts {
      not is_sorted(times) or draft.is_of(all, byte, extra_bits, start, done)
    } by {
      if is_sorted(times) {
        draft_moves_on(before[byte], draft, group, all, byte, extra_bits, start, at)
      }
    }
  }

  sorted_so_far
}

inline fn add_group(
  edit draft: Draft,
  group: Group,
  times: [Int],
  first: Int,
  at: Size,
  keys_left: Size,
  byte: Byte,
  extra_bits: Size,
) {
  proved require draft.has_room() and at < times.size
  proved require every lane in times.size - at..group_size { group.forks[lane] == 0 }
  claim draft.has_room()
  claim draft.follows(old draft, group, keys_of(times, first), at, byte, extra_bits)

  proof flags.set_bits_are_counted(0, group_size)
  is_edge = edges_in(group, byte)
  if is_edge == 0 { return }
  add_edges(edit draft, group, byte, is_edge, keys_left)
  is_leaf = leaves_in(group, byte)
  if is_leaf == 0 { return }
  if min(extra_bits, 8 * byte) > 8 {
    add_whole_keys(edit draft.wide_extras, times, first, at, is_leaf)
  } else {
    add_next_bytes(edit draft, group, max(byte - 1, 0), is_leaf, keys_left)
  }
}

inline fn edges_in(group: Group, byte: Byte) -> u64 {
  claim every k in 0..group_size { has_bit(result, k) == has_edge(group.forks[k], byte) }

  masks.bitmask_x64(k => has_edge(group.forks[k], byte))
}

inline fn leaves_in(group: Group, byte: Byte) -> u64 {
  claim every k in 0..group_size { has_bit(result, k) == has_leaf(group.forks[k], byte) }

  masks.bitmask_x64(k => has_leaf(group.forks[k], byte))
}

// Most levels have far fewer edges than keys, so a list is only zeroed a step at a time.
fn make_room(edit bytes: List<u8>, keys_left: Size) {
  claim bytes.size == old bytes.size + min(keys_left + group_size, 1024)
  claim bytes[..old bytes.size] == old bytes

  step = min(keys_left + group_size, 1024)
  if bytes.is_empty() { bytes.reserve_exact(keys_left + step) }
  bytes.grow_by(step, 0)
}

inline fn add_edges(edit draft: Draft, group: Group, byte: Byte, mask: u64, keys_left: Size) {
  proved require draft.has_room()
  claim draft.has_room()
  claim draft.labels[..draft.edges]
    == (old draft.labels)[..old draft.edges] + picked_bytes(group, byte, mask, group_size)
  claim draft.forks[..draft.edges]
    == (old draft.forks)[..old draft.edges] + picked_forks(group, mask, group_size)

  if draft.edges + group_size > draft.labels.size {
    make_room(edit draft.labels, keys_left)
    make_room(edit draft.forks, keys_left)
  }

  (from, to) = (draft.edges, draft.edges + group_size)
  draft.edges += pick_edges(
    edit draft.labels[from..to],
    edit draft.forks[from..to],
    group,
    byte,
    mask,
  )
}

// Moves the labels and forks of the keys that a mask picks to the front. Returns how many it picks.
inline fn pick_edges(
  edit labels: [u8],
  edit kept_forks: [u8],
  group: Group,
  byte: Byte,
  mask: u64,
) -> Size {
  require labels.size == group_size, kept_forks.size == group_size
  claim result <= group_size
  claim labels[..result] == picked_bytes(group, byte, mask, group_size)
  claim kept_forks[..result] == picked_forks(group, mask, group_size)

  var count = 0
  for tile in 0..8 {
    spec lanes = set_bits(mask, 8 * tile)

    invariant count == lanes.size
    invariant every n, lane in lanes { labels[n] == group.byte_at(lane, byte) }
    invariant every n, lane in lanes { kept_forks[n] == group.forks[lane] }

    picks = u8.wrap(mask >> (8 * tile))
    moved = pack(halves_of(group, tile, byte), picks)
    put_half(edit labels, count, moved, 0)
    put_half(edit kept_forks, count, moved, 8)
    proof flags.set_bits_of_byte(mask, tile, 8)
    count += picks.count_ones()
  }

  count
}

// Returns one byte of each of a tile's keys, and then their forks.
inline fn halves_of(group: Group, tile: Byte, byte: Byte) -> [u8; 16] {
  claim every k in 0..16 {
    result[k]
      == if k < 8 { group.byte_at(8 * tile + k, byte) } else { group.forks[8 * tile + k - 8] }
  }

  var both = [u8(0); 16]
  for k in 0..8 { both[k] = group.tiles[tile][8 * byte + k] }
  for k in 0..8 { both[8 + k] = group.forks[8 * tile + k] }
  both
}

// Moves the lanes that are picked to the front of each half.
inline fn pack(halves: [u8; 16], picks: u8) -> [u8; 16] {
  claim set_bits(picks, 8).size == picks.count_ones()
  claim every n, lane in set_bits(picks, 8) {
    result[n] == halves[lane] and result[8 + n] == halves[8 + lane]
  }

  var moved = [u8(0); 16]
  order = packings[Int(picks)]
  proof packing_is_right(picks)
  for k in 0..16 { moved[k] = halves[Int(order[k])] }

  moved
}

inline fn put_half(edit bytes: [u8], at: Int, halves: [u8; 16], from: Int) {
  proved require 0 <= at <= bytes.size - 8 and 0 <= from <= 8
  claim every n in 0..at + 8 {
    bytes[n] == if n < at { (old bytes)[n] } else { halves[from + n - at] }
  }

  for k in 0..8 { bytes[at + k] = halves[from + k] }
}

inline fn add_next_bytes(edit draft: Draft, group: Group, byte: Byte, mask: u64, keys_left: Size) {
  require byte < 7
  proved require draft.has_room()
  claim draft.has_room()
  claim draft.next_bytes[..draft.leaves]
    == (old draft.next_bytes)[..old draft.leaves] + picked_bytes(group, byte, mask, group_size)

  if draft.leaves + group_size > draft.next_bytes.size {
    make_room(edit draft.next_bytes, keys_left)
  }

  (from, to) = (draft.leaves, draft.leaves + group_size)
  draft.leaves += pick_bytes(edit draft.next_bytes[from..to], group, byte, mask)
}

inline fn pick_bytes(edit kept: [u8], group: Group, byte: Byte, mask: u64) -> Size {
  require kept.size == group_size, byte < 7
  claim result <= group_size
  claim kept[..result] == picked_bytes(group, byte, mask, group_size)

  var count = 0
  for tile in 0..8 {
    spec lanes = set_bits(mask, 8 * tile)

    invariant count == lanes.size
    invariant every n, lane in lanes { kept[n] == group.byte_at(lane, byte) }

    picks = u8.wrap(mask >> (8 * tile))
    put_half(edit kept, count, pack(bytes_from(group, tile, byte), picks), 0)
    proof flags.set_bits_of_byte(mask, tile, 8)
    count += picks.count_ones()
  }

  count
}

// Returns one byte of each of a tile's keys, and then the next byte of each, to fill a vector.
inline fn bytes_from(group: Group, tile: Byte, byte: Byte) -> [u8; 16] {
  require byte < 7
  claim every k in 0..16 { result[k] == group.tiles[tile][8 * byte + k] }

  var bytes = [u8(0); 16]
  for k in 0..16 { bytes[k] = group.tiles[tile][8 * byte + k] }
  bytes
}

fn add_whole_keys(edit whole_keys: List<u64>, times: [Int], first: Int, at: Size, mask: u64) {
  proved require every k in 0..group_size { not has_bit(mask, k) or at + k < times.size }
  claim whole_keys == old whole_keys + picked_keys(keys_of(times, first), at, mask, group_size)

  var left = mask
  spec var from = 0
  while left != 0 {
    invariant every k in 0..group_size { has_bit(left, k) == (k >= from and has_bit(mask, k)) }
    invariant whole_keys == old whole_keys + picked_keys(keys_of(times, first), at, mask, from)

    lane = masks.first_set_bit(left)
    proof flags.set_bits_skip_zeros(mask, from, lane)
    prove set_bits(mask, lane + 1) == set_bits(mask, from) + [lane]
    whole_keys.push(key_of(times[at + lane], first))
    left = masks.clear_first_set_bit(left)
    spec from = lane + 1
  }

  proof flags.set_bits_skip_zeros(mask, from, group_size)
}

fn share_of(edit draft: Draft, byte: Byte, extra_bits: Size) -> Share {
  proved require draft.has_room()
  claim result.rows() == (old draft).rows(byte, extra_bits)

  claim result.labels.size == old draft.edges

  width = min(extra_bits, 8 * byte)
  draft.forks.grow_to(draft.edges + 64, 0)
  draft.next_bytes.grow_to(draft.leaves + 16, 0)
  Share {
    labels: sparse.copy_labels(draft.labels[..draft.edges]),
    starts: rows.of_flags(draft.forks, draft.edges, fork => starts_node(fork, byte)),
    has_child: rows.of_flags(draft.forks, draft.edges, fork => has_child(fork, byte)),
    extras: if width <= 8 {
      rows.of_high_bits(edit draft.next_bytes, draft.leaves, width)
    } else {
      rows.of_fields(draft.wide_extras, 8 * byte - width, width)
    },
  }
}

fn packing_of(mask: Int) -> [Lane; 16] {
  var order: [Lane; 16] = [0; 16], count = 0
  for bit in 0..8 {
    if (mask >> bit) & 1 == 1 {
      order[count] = u8(bit)
      order[8 + count] = u8(8 + bit)
      count += 1
    }
  }

  order
}

// The build works this out, so that a proof can rely on it.
const are_packings_right: Bool = every mask in 0..256 {
  every bit in 0..8 { moves_lane(mask, bit) }
}

fn moves_lane(mask: Int, bit: Int) -> Bool {
  require 0 <= mask < 256, 0 <= bit < 8

  to = bits.low_bits(u64(mask), bit).count_ones()
  (mask >> bit) & 1 == 0
    or (to < 8 and packings[mask][to] == bit and packings[mask][8 + to] == 8 + bit)
}
