// Lays out a run of keys for vector code, which builds a level from one byte of each.
//
// A key's bytes are numbered from 0, the lowest, so a byte's number is its level's shift over 8.
import masks

// Keys are handled in groups, with a bit of a mask for each.
pub const group_size = 64

// Item 8 * byte + k is that byte of the kth of eight keys.
pub type Tile = [u8; 64]

// A key needs an edge for each byte from the one where it leaves the key before, down to the one
// where it differs from both neighbours and is cut off. Its fork has the number of the first of
// those in its high half and of the last in its low half, each plus 1. A repeated key's is 0.
pub data Group { tiles: [Tile; 8], forks: [u8; 64] }

pub type Byte = Int where 0 <= it < 8

// The file's first key starts above the root, so it's the first of its node on every level.
const above_root: u8 = 9

// A key is the time since the file's first event, so no level is spent on what all its times share.
// That always fits in a u64, though it may not in an Int.
pub inline fn key_of(time: Int, first: Int) -> u64 {
  claim if first <= time { result == time - first }

  u64.wrap(time) -% u64.wrap(first)
}

// The root branches on the highest byte that any key uses.
pub fn root_byte(largest_key: u64) -> Byte { max(largest_key.bit_width() - 1, 0) / 8 }

pub inline fn has_edge(fork: u8, byte: Byte) -> Bool {
  (fork >= u8(16 * (byte + 1))) & (fork & 15 <= u8(byte + 1))
}

pub inline fn has_leaf(fork: u8, byte: Byte) -> Bool { fork & 15 == u8(byte + 1) }

pub inline fn starts_node(fork: u8, byte: Byte) -> Bool { fork >= u8(16 * (byte + 2)) }

pub inline fn has_child(fork: u8, byte: Byte) -> Bool { fork & 15 <= u8(byte) }

// Returns the keys of the 64 times from `at`, repeating the file's last if there are fewer. Sets
// `is_sorted` to false if one of those times is earlier than the time before it.
pub inline fn group_at(times: [Int], first: Int, at: Size, edit is_sorted: Bool) -> Group {
  require at < times.size

  end = min(at + group_size, times.size)
  last_after = fork_after(times, first, end)
  if 0 < at and at + group_size <= times.size {
    return group_of(times[at - 1..at + group_size], first, false, last_after, edit is_sorted)
  }

  var padded = [times[end - 1]; 65]
  padded[0] = times[max(at - 1, 0)]
  padded[1..end - at + 1].copy_from(times[at..end])
  group_of(padded, first, at == 0, last_after, edit is_sorted)
}

// `window` has the time before a group, and then the group's.
inline fn group_of(
  window: [Int],
  first: Int,
  is_first: Bool,
  last_after: u8,
  edit is_sorted: Bool,
) -> Group {
  require window.size == group_size + 1

  var tiles = [[u8(0); 64]; 8], changes = [u64(0); 8], falls = [0; 8]
  for tile in 0..8 {
    var keys = [u64(0); 8], flips = [u64(0); 8]
    for k in 0..8 {
      before = window[8 * tile + k]
      time = window[8 * tile + k + 1]
      keys[k] = key_of(time, first)
      flips[k] = keys[k] ^ key_of(before, first)
      falls[k] |= if time < before { -1 } else { 0 }
    }

    var bytes = [u8(0); 64], flipped = [u8(0); 64]
    for k in 0..64 { bytes[k] = u8.wrap(keys[k / 8] >> (8 * (k % 8))) }
    for k in 0..64 { flipped[k] = u8.wrap(flips[k / 8] >> (8 * (k % 8))) }
    for k in 0..64 { tiles[tile][k] = bytes[8 * (k % 8) + k / 8] }
    changes[tile] = masks.bitmask_x64(k => flipped[k] != 0)
  }

  var any_fall = 0
  for k in 0..8 { any_fall |= falls[k] }
  is_sorted = is_sorted & (any_fall == 0)

  // Each key's `changed` has a bit for each byte in which it differs from the key before.
  var changed = [u8(0); 64], befores = [u8(0); 64]
  for k in 0..64 { changed[k] = u8.wrap(changes[k / 8] >> (8 * (k % 8))) }
  for k in 0..64 {
    befores[k] = max(low_widths[Int(changed[k] & 15)], high_widths[Int(changed[k] >> 4)])
  }

  if is_first { befores[0] = above_root }
  Group { tiles, forks: forks_of(befores, last_after) }
}

// A byte's bit width, by its low half and by its high half.
const low_widths: [u8; 16] = [0, 1, 2, 2, 3, 3, 3, 3, 4, 4, 4, 4, 4, 4, 4, 4]
const high_widths: [u8; 16] = [0, 5, 6, 6, 7, 7, 7, 7, 8, 8, 8, 8, 8, 8, 8, 8]

// Returns 1 more than the byte where the next different key leaves that of `times[end - 1]`. If
// there's none, that's the root's byte, which cuts the last key off as early as it can be.
inline fn fork_after(times: [Int], first: Int, end: Size) -> u8 {
  last = times[end - 1]
  next = if end < times.size and times[end] > last {
    end
  } else {
    end + times[end..].partition_point(time => time <= last)
  }

  key = key_of(last, first)
  flips = if next < times.size { key ^ key_of(times[next], first) } else { key }
  u8(root_byte(flips) + 1)
}

// Takes 1 more than the byte where each key leaves the one before, or 0 for a repeat.
inline fn forks_of(befores: [u8; 64], last_after: u8) -> [u8; 64] {
  var afters = [u8(0); 64], forks = [u8(0); 64]
  for k in 0..64 {
    afters[k] = if k < 63 { befores[(k + 1) % 64] } else { last_after }
  }

  // A key that's repeated is cut off by the next different key. Each pass looks twice as far.
  if masks.bitmask_x64(k => afters[k] == 0) != 0 {
    for pass in 0..6 {
      var ahead = [u8(0); 64]
      for k in 0..64 { ahead[k] = afters[(k + (1 << pass)) % 64] }
      for k in 0..64 {
        afters[k] = if afters[k] == 0 { ahead[k] } else { afters[k] }
      }
    }
  }

  for k in 0..64 { forks[k] = (befores[k] <<% 4) | min(befores[k], afters[k]) }
  forks
}
