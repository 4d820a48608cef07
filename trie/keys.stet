// Lays out a run of keys for vector code, which builds a level from one byte of each.
//
// A key's bytes are numbered from 0, the lowest, so a byte's number is its level's shift over 8.
import masks

// Keys are handled in groups, with a bit of a mask for each.
pub const group_size = 64

// Item 8 * byte + k is that byte of the kth of eight keys.
pub type Tile = [u8; 64]

// A key needs an edge for each byte from the one where it leaves the key before, down to the one
// where it differs from both neighbours and is cut off. Its fork has the number of the first of
// those in its high half and of the last in its low half, each plus 1. A repeated key's is 0.
pub data Group { tiles: [Tile; 8], forks: [u8; 64] }

pub type Byte = Int where 0 <= it < 8

// The file's first key starts above the root, so it's the first of its node on every level.
const above_root: u8 = 9

// A key is the time since the file's first event, so no level is spent on what all its times share.
// That always fits in a u64, though it may not in an Int.
pub inline fn key_of(time: Int, first: Int) -> u64 {
  claim if first <= time { result == time - first }

  u64.wrap(time) -% u64.wrap(first)
}

// The root branches on the highest byte that any key uses.
pub fn root_byte(largest_key: u64) -> Byte { max(largest_key.bit_width() - 1, 0) / 8 }

pub inline fn has_edge(fork: u8, byte: Byte) -> Bool {
  (fork >= u8(16 * (byte + 1))) & (fork & 15 <= u8(byte + 1))
}

pub inline fn has_leaf(fork: u8, byte: Byte) -> Bool { fork & 15 == u8(byte + 1) }

pub inline fn starts_node(fork: u8, byte: Byte) -> Bool { fork >= u8(16 * (byte + 2)) }

pub inline fn has_child(fork: u8, byte: Byte) -> Bool { fork & 15 <= u8(byte) }

// Returns the keys of `times[start..end]`, and repeats the file's last to fill its last group.
// Returns none if one of those times is earlier than the time before it.
pub simd fn groups_of(times: [Int], first: Int, start: Size, end: Size) -> List<Group>? {
  require start < end <= times.size, end == times.size or (end - start) % group_size == 0

  var groups = List<Group>(), is_sorted = true
  groups.reserve_exact((end - start).ceil_div(group_size))
  for at in start..end by group_size {
    if 0 < at <= times.size - group_size {
      groups.push(transpose(times[at - 1..at + group_size], first, edit is_sorted))
    } else {
      var padded = [0; 65]
      for k in 0..65 { padded[k] = times[(at - 1 + k).clamp(0, times.size - 1)] }
      groups.push(transpose(padded, first, edit is_sorted))
    }
  }

  if not is_sorted { return none }
  if start == 0 { groups[0].forks[0] = above_root }
  add_cuts(edit groups, fork_after(times, first, end))
  groups
}

// `window` has the time before a group, and then the group's. This only finds where each key leaves
// the one before, and puts that in the low half of its fork.
inline fn transpose(window: [Int], first: Int, edit is_sorted: Bool) -> Group {
  require window.size == group_size + 1

  var tiles = [[u8(0); 64]; 8], changes = [u64(0); 8], falls = [0; 8]
  for tile in 0..8 {
    var keys = [u64(0); 8], flips = [u64(0); 8]
    for k in 0..8 {
      before = window[8 * tile + k]
      time = window[8 * tile + k + 1]
      keys[k] = key_of(time, first)
      flips[k] = keys[k] ^ key_of(before, first)
      falls[k] |= if time < before { -1 } else { 0 }
    }

    var bytes = [u8(0); 64], flipped = [u8(0); 64]
    for k in 0..64 { bytes[k] = u8.wrap(keys[k / 8] >> (8 * (k % 8))) }
    for k in 0..64 { flipped[k] = u8.wrap(flips[k / 8] >> (8 * (k % 8))) }
    for k in 0..64 { tiles[tile][k] = bytes[8 * (k % 8) + k / 8] }
    changes[tile] = masks.bitmask_x64(k => flipped[k] != 0)
  }

  var any_fall = 0
  for k in 0..8 { any_fall |= falls[k] }
  is_sorted = is_sorted & (any_fall == 0)

  var changed = [u8(0); 64], forks = [u8(0); 64]
  for k in 0..64 { changed[k] = u8.wrap(changes[k / 8] >> (8 * (k % 8))) }
  for k in 0..64 {
    forks[k] = max(low_widths[Int(changed[k] & 15)], high_widths[Int(changed[k] >> 4)])
  }

  Group { tiles, forks }
}

// A byte's bit width, by its low half and by its high half.
const low_widths: [u8; 16] = [0, 1, 2, 2, 3, 3, 3, 3, 4, 4, 4, 4, 4, 4, 4, 4]
const high_widths: [u8; 16] = [0, 5, 6, 6, 7, 7, 7, 7, 8, 8, 8, 8, 8, 8, 8, 8]

// Returns 1 more than the byte where the next different key leaves that of `times[end - 1]`.
fn fork_after(times: [Int], first: Int, end: Size) -> u8 {
  last = times[end - 1]
  next = if end < times.size and times[end] > last {
    end
  } else {
    end + times[end..].partition_point(time => time <= last)
  }

  key = key_of(last, first)
  flips = if next < times.size { key ^ key_of(times[next], first) } else { key }
  u8(root_byte(flips) + 1)
}

// Completes the forks, from the last to the first, since a key's cut depends on the next key.
inline fn add_cuts(edit groups: [Group], last_after: u8) {
  var after = last_after
  for edit group in reverse groups {
    befores = group.forks
    if masks.bitmask_x64(k => befores[k] == 0) == 0 {
      var afters = [after; 64]
      for k in 0..63 { afters[k] = befores[k + 1] }
      for k in 0..64 {
        group.forks[k] = (befores[k] <<% 4) | min(befores[k], afters[k])
      }

      after = befores[0]
    } else {
      for edit fork in reverse group.forks {
        before = fork
        fork = (before <<% 4) | min(before, after)
        after = if before == 0 { after } else { before }
      }
    }
  }
}
