// Builds what one run of a file's keys adds to each level of the trie.
import masks
import ./bits { Bits }
import ./keys { Byte, Group, group_size, has_child, has_edge, has_leaf, key_of, starts_node }
import ./rows
import ./sparse

// The most keys in a run. Its drafts then stay in the cache until they're packed.
pub const piece_size = 8192

// A run's part of a level, in the sparse form. Its first node may have begun in an earlier run.
pub data Share { labels: List<u8>, starts: Bits, has_child: Bits, extras: Bits }

// A share before it's packed. Its lists have junk past the counts, where vectors run over.
data Draft {
  edges: Size = 0,
  labels: List<u8> = [],
  forks: List<u8> = [],
  leaves: Size = 0,
  next_bytes: List<u8> = [],    // The byte after each leaf's label, which has its extra bits,
  wide_extras: List<u64> = [],  // or else its whole key, if it keeps more than 8.
}

type Lane = u8 where it < 16

// A shuffle by entry `mask` moves the lanes that it picks to the front, in each half of 16 bytes.
const packings: List<[Lane; 16]> = List.filled_by(256, mask => packing_of(mask))

// How many times ahead to fetch, so that memory is read while the groups before are worked on.
const lookahead = 256

// Returns a share of each level from the root down to the last that the run reaches, or none if the
// times are out of order.
pub fn shares_of(
  times: [Int],
  first: Int,
  start: Size,
  root: Byte,
  extra_bits: Size,
) -> List<Share>? {
  var drafts = List.filled(root + 1, Draft {})
  end = min(start + piece_size, times.size)
  if not add_keys(edit drafts, times, first, start, end, extra_bits) { return none }
  lowest = drafts.find_where(draft => draft.edges > 0) else root + 1
  List.filled_by(
    root + 1 - lowest,
    depth => share_of(edit drafts[root - depth], root - depth, extra_bits),
  )
}

// Adds to a draft for each byte of a key, from the lowest. Returns whether the times are in order.
simd fn add_keys(
  edit drafts: [Draft],
  times: [Int],
  first: Int,
  start: Size,
  end: Size,
  extra_bits: Size,
) -> Bool {
  require drafts.size <= 8

  var is_sorted = true
  for index in start..min(start + lookahead, end) by 8 { times.prefetch(index) }
  for at in start..end by group_size {
    for line in 0..8 { times.prefetch(at + lookahead + 8 * line) }
    group = keys.group_at(times, first, at, edit is_sorted)
    for byte, edit draft in drafts {
      is_edge = masks.bitmask_x64(k => has_edge(group.forks[k], byte))
      if is_edge == 0 { continue }
      if draft.edges + group_size > draft.labels.size {
        make_room(edit draft.labels, end - at)
        make_room(edit draft.forks, end - at)
      }

      add_edges(edit draft, group, byte, is_edge)
      is_leaf = masks.bitmask_x64(k => has_leaf(group.forks[k], byte))
      if is_leaf == 0 { continue }
      if min(extra_bits, 8 * byte) > 8 {
        add_whole_keys(edit draft.wide_extras, times[at..], first, is_leaf)
        continue
      }

      if draft.leaves + group_size > draft.next_bytes.size {
        make_room(edit draft.next_bytes, end - at)
      }

      add_next_bytes(edit draft, group, max(byte - 1, 0), is_leaf)
    }
  }

  is_sorted
}

// Most levels have far fewer edges than keys, so a list is only zeroed a step at a time.
fn make_room(edit bytes: List<u8>, keys_left: Size) {
  step = min(keys_left + group_size, 1024)
  if bytes.is_empty() { bytes.reserve_exact(keys_left + step) }
  bytes.grow_by(step, 0)
}

inline fn add_edges(edit draft: Draft, group: Group, byte: Byte, mask: u64) {
  edit labels = draft.labels[draft.edges..draft.edges + group_size]
  edit forks = draft.forks[draft.edges..draft.edges + group_size]
  var count = 0
  for tile in 0..8 {
    picks = u8.wrap(mask >> (8 * tile))
    var both = [u8(0); 16], packed = [u8(0); 16]
    for k in 0..8 { both[k] = group.tiles[tile][8 * byte + k] }
    for k in 0..8 { both[8 + k] = group.forks[8 * tile + k] }
    order = packings[Int(picks)]
    for k in 0..16 { packed[k] = both[Int(order[k])] }
    for k in 0..8 { labels[count + k] = packed[k] }
    for k in 0..8 { forks[count + k] = packed[8 + k] }
    count += picks.count_ones()
  }

  draft.edges += count
}

inline fn add_next_bytes(edit draft: Draft, group: Group, byte: Byte, mask: u64) {
  require byte < 7

  edit next_bytes = draft.next_bytes[draft.leaves..draft.leaves + group_size]
  var count = 0
  for tile in 0..8 {
    picks = u8.wrap(mask >> (8 * tile))
    var bytes = [u8(0); 16], packed = [u8(0); 16]
    for k in 0..16 { bytes[k] = group.tiles[tile][8 * byte + k] }
    order = packings[Int(picks)]
    for k in 0..16 { packed[k] = bytes[Int(order[k])] }
    for k in 0..8 { next_bytes[count + k] = packed[k] }
    count += picks.count_ones()
  }

  draft.leaves += count
}

fn add_whole_keys(edit whole_keys: List<u64>, times: [Int], first: Int, mask: u64) {
  var left = mask
  while left != 0 {
    whole_keys.push(key_of(times[masks.first_set_bit(left)], first))
    left = masks.clear_first_set_bit(left)
  }
}

fn share_of(edit draft: Draft, byte: Byte, extra_bits: Size) -> Share {
  width = min(extra_bits, 8 * byte)
  draft.forks.grow_to(draft.edges + 64, 0)
  draft.next_bytes.grow_to(draft.leaves + 16, 0)
  Share {
    labels: sparse.copy_labels(draft.labels[..draft.edges]),
    starts: rows.of_flags(draft.forks, draft.edges, fork => starts_node(fork, byte)),
    has_child: rows.of_flags(draft.forks, draft.edges, fork => has_child(fork, byte)),
    extras: if width <= 8 {
      rows.of_high_bits(edit draft.next_bytes, draft.leaves, width)
    } else {
      rows.of_fields(draft.wide_extras, 8 * byte - width, width)
    },
  }
}

fn packing_of(mask: Int) -> [Lane; 16] {
  var order: [Lane; 16] = [0; 16], count = 0
  for bit in 0..8 {
    if (mask >> bit) & 1 == 1 {
      order[count] = u8(bit)
      order[8 + count] = u8(8 + bit)
      count += 1
    }
  }

  order
}
