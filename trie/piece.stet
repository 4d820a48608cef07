// Builds what one run of a file's keys adds to each level of the trie.
import masks
import ./bits { Bits, low_bits }
import ./keys { Byte, Group, group_size, has_child, has_edge, has_leaf, key_of, starts_node }
import ./rows
import ./sparse

// The most keys in a run. Its groups then stay in the cache while each level is built from them.
pub const piece_size = 8192

// A run's part of a level, in the sparse form. Its first node may have begun in an earlier run.
pub data Share { labels: List<u8>, starts: Bits, has_child: Bits, extras: Bits }

// Room for a level's bytes before they're packed, and for the vectors that run past their end.
data Scratch { labels: List<u8>, forks: List<u8>, next_bytes: List<u8> }

// Entry `mask` lists the positions of its ones, so a shuffle by it moves those lanes to the front.
const packings: List<[u8; 8]> = List.filled_by(256, mask => packing_of(mask))

// Returns a share of each level from the root down, or none if the times are out of order.
pub fn shares_of(
  times: [Int],
  first: Int,
  start: Size,
  root: Byte,
  extra_bits: Size,
) -> List<Share>? {
  end = min(start + piece_size, times.size)
  groups = try keys.groups_of(times, first, start, end)
  room = (groups.size + 1) * group_size
  var scratch = Scratch {
    labels: List.filled(room, u8(0)),
    forks: List.filled(room, u8(0)),
    next_bytes: List.filled(room, u8(0)),
  }

  shares = List.filled_by(root + 1, depth => {
    byte = root - depth
    width = min(extra_bits, 8 * byte)
    (edges, leaves) =
      gather(groups, byte, edit scratch.labels, edit scratch.forks, edit scratch.next_bytes)
    Share {
      labels: sparse.copy_labels(scratch.labels[..edges]),
      starts: rows.of_flags(scratch.forks, edges, fork => starts_node(fork, byte)),
      has_child: rows.of_flags(scratch.forks, edges, fork => has_child(fork, byte)),
      extras: if width <= 8 {
        rows.of_high_bits(edit scratch.next_bytes, leaves, width)
      } else {
        wide_extras(groups, times[start..end], first, byte, width)
      },
    }
  })

  shares
}

// Collects the label and fork of each of a level's edges, and the byte after each leaf's label.
// Returns the numbers of edges and of leaves.
simd fn gather(
  groups: [Group],
  byte: Byte,
  edit labels: [u8],
  edit forks: [u8],
  edit next_bytes: [u8],
) -> (Size, Size) {
  next_byte = max(byte - 1, 0)
  var edges: Size = 0, leaves: Size = 0
  for group in groups {
    is_edge = masks.bitmask_x64(k => has_edge(group.forks[k], byte))
    if is_edge == 0 { continue }
    pack(is_edge, edit labels[edges..edges + 64], (tile, k) => group.tiles[tile][8 * byte + k])
    pack(is_edge, edit forks[edges..edges + 64], (tile, k) => group.forks[8 * tile + k])
    edges += is_edge.count_ones()

    is_leaf = masks.bitmask_x64(k => has_leaf(group.forks[k], byte))
    if is_leaf == 0 { continue }
    pack(
      is_leaf,
      edit next_bytes[leaves..leaves + 64],
      (tile, k) => group.tiles[tile][8 * next_byte + k],
    )
    leaves += is_leaf.count_ones()
  }

  (edges, leaves)
}

type Eighth = Int where 0 <= it < 8

// Writes the bytes that `mask` picks at the front of `out`, and leaves junk after them.
inline fn pack(mask: u64, edit out: [u8], byte_at: fn(Eighth, Eighth) -> u8) {
  require out.size == 64

  var count = 0
  for tile in 0..8 {
    picks = u8.wrap(mask >> (8 * tile))
    var bytes = [u8(0); 8], order = [u8(0); 8], packed = [u8(0); 8]
    for k in 0..8 { bytes[k] = byte_at(tile, k) }
    for k in 0..8 { order[k] = packings[Int(picks)][k] }
    for k in 0..8 { packed[k] = bytes[Int(order[k] & 7)] }
    for k in 0..8 { out[count + k] = packed[k] }
    count += picks.count_ones()
  }
}

// Extra bits that don't fit in the next byte come from the times themselves.
simd fn wide_extras(groups: [Group], times: [Int], first: Int, byte: Byte, width: Size) -> Bits {
  require width <= 8 * byte

  var extras = Bits.zeros(0)
  for number, group in groups {
    var is_leaf = masks.bitmask_x64(k => has_leaf(group.forks[k], byte))
    while is_leaf != 0 {
      time = times[number * group_size + masks.first_set_bit(is_leaf)]
      extras.push_field(low_bits(key_of(time, first) >> (8 * byte - width), width), width)
      is_leaf = masks.clear_first_set_bit(is_leaf)
    }
  }

  extras.shrink_to_fit()
  extras
}

fn packing_of(mask: Int) -> [u8; 8] {
  var order = [u8(0); 8], count = 0
  for bit in 0..8 {
    if (mask >> bit) & 1 == 1 {
      order[count] = u8(bit)
      count += 1
    }
  }

  order
}
