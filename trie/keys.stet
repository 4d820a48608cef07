// Lays out a group of keys for vector code, which builds a level from one byte of each.
//
// A key's bytes are numbered from 0, the lowest, so a byte's number is its level's shift over 8.

part proofs/keys

import masks
import ../model/forks {
  byte_width, fork_ahead, fork_before, fork_of, is_sorted, key_at, repeats_look_ahead,
}

// Keys are handled in groups, with a bit of a mask for each.
pub const group_size = 64

// Item 8 * byte + k is that byte of the kth of eight keys.
pub type Tile = [u8; 64]

// A key needs an edge for each byte from the one where it leaves the key before, down to the one
// where it differs from both neighbours and is cut off. Its fork has the number of the first of
// those in its high half and of the last in its low half, each plus 1. A repeated key's is 0.
pub data Group { tiles: [Tile; 8], forks: [u8; 64] }

pub type Byte = Int where 0 <= it < 8

// The file's first key starts above the root, so it's the first of its node on every level.
const above_root: u8 = 9

// A key is the time since the file's first event, so no level is spent on what all its times share.
// That always fits in a u64, though it may not in an Int.
pub inline fn key_of(time: Int, first: Int) -> u64 {
  claim if first <= time { result == time - first }

  u64.wrap(time) -% u64.wrap(first)
}

pub spec fn keys_of(times: [Int], first: Int) -> [u64] {
  opaque

  claim result.size == times.size
  claim every index in 0..times.size { result[index] == u64.wrap(times[index]) -% u64.wrap(first) }

  times.map(time => u64.wrap(time) -% u64.wrap(first))
}

// None of the times at `from..to` is earlier than the one before it.
pub spec fn has_no_fall(times: [Int], from: Int, to: Int) -> Bool {
  every index in max(from, 1)..min(to, times.size) { times[index - 1] <= times[index] }
}

// The root branches on the highest byte that any key uses.
pub fn root_byte(largest_key: u64) -> Byte {
  claim result + 1 == max(byte_width(largest_key), 1)

  max(largest_key.bit_width() - 1, 0) / 8
}

pub spec fn Group.byte_at(self, lane: Int, byte: Byte) -> u8 {
  require 0 <= lane < group_size

  @tiles[lane / 8][8 * byte + lane % 8]
}

// It's the group of the keys from `at`.
pub spec fn Group.is_of(self, keys: [u64], at: Int) -> Bool {
  (every lane in 0..group_size { @forks[lane] == fork_of(keys, at + lane) })
    and every lane in 0..group_size {
      every byte in 0..8 {
        @byte_at(lane, byte) == byte_of(key_at(keys, at + lane), byte)
      }
    }
}

pub inline fn has_edge(fork: u8, byte: Byte) -> Bool {
  (fork >= u8(16 * (byte + 1))) & (fork & 15 <= u8(byte + 1))
}

pub inline fn has_leaf(fork: u8, byte: Byte) -> Bool { fork & 15 == u8(byte + 1) }

pub inline fn starts_node(fork: u8, byte: Byte) -> Bool { fork >= u8(16 * (byte + 2)) }

pub inline fn has_child(fork: u8, byte: Byte) -> Bool { fork & 15 <= u8(byte) }

// Returns the keys of the 64 times from `at`, repeating the file's last if there are fewer. Sets
// `sorted_so_far` to false if one of those times is earlier than the time before it.
pub inline fn group_at(times: [Int], first: Int, at: Size, edit sorted_so_far: Bool) -> Group {
  require at < times.size
  claim sorted_so_far == (old sorted_so_far and has_no_fall(times, at, at + group_size))
  claim if is_sorted(times) { result.is_of(keys_of(times, first), at) }
  claim every lane in times.size - at..group_size { result.forks[lane] == 0 }

  end = min(at + group_size, times.size)
  last_after = fork_after(times, first, end)
  if 0 < at and at + group_size <= times.size {
    window = times[at - 1..at + group_size]
    group = group_of(window, first, false, last_after, edit sorted_so_far)
    proof window_is_right(group, window, times, first, at, last_after)
    return group
  }

  var padded = [times[end - 1]; 65]
  padded[0] = times[max(at - 1, 0)]
  padded[1..end - at + 1].copy_from(times[at..end])
  group = group_of(padded, first, at == 0, last_after, edit sorted_so_far)
  proof window_is_right(group, padded, times, first, at, last_after)
  group
}

// `window` has the time before a group, and then the group's.
inline fn group_of(
  window: [Int],
  first: Int,
  is_first: Bool,
  last_after: u8,
  edit sorted_so_far: Bool,
) -> Group {
  require window.size == group_size + 1
  proved require 1 <= last_after <= 9
  claim sorted_so_far == (old sorted_so_far and is_sorted(window))
  claim result.is_of_window(keys_of(window, first), is_first, last_after)

  spec keys = keys_of(window, first)
  var tiles = [[u8(0); 64]; 8], changes = [u64(0); 8], falls = [0; 8]
  for tile in 0..8 {
    invariant every lane in 0..8 * tile {
      u64(byte_of(changes[lane / 8], lane % 8)).bit_width() == fork_before(keys, lane + 1)
    }

    invariant (every k in 0..8 { falls[k] == 0 }) == has_no_fall(window, 0, 8 * tile + 1)

    changes[tile] = fill_tile(edit tiles[tile], window, first, 8 * tile, edit falls)
  }

  sorted_so_far = sorted_so_far & are_zeros(falls)
  var befores = widths_of(changes)
  if is_first { befores[0] = above_root }
  prove befores == befores_in(keys, is_first)
  Group { tiles, forks: forks_of(befores, last_after) }
}

// Fills in the tile of the eight times after `at`, and notes those that fall. Returns a bit for
// each byte in which a key differs from the one before.
inline fn fill_tile(
  edit tile: Tile,
  window: [Int],
  first: Int,
  at: Size,
  edit falls: [Int; 8],
) -> u64 {
  require at + 8 < window.size
  spec all = keys_of(window, first)
  claim every k in 0..8 {
    every byte in 0..8 { tile[8 * byte + k] == byte_of(all[at + k + 1], byte) }
  }

  claim every k in 0..8 {
    u64(byte_of(result, k)).bit_width() == fork_before(all, at + k + 1)
  }

  claim (every k in 0..8 { falls[k] == 0 })
    == ((every k in 0..8 { (old falls)[k] == 0 }) and has_no_fall(window, at + 1, at + 9))

  var keys = [u64(0); 8], flips = [u64(0); 8]
  for k in 0..8 {
    before = window[at + k]
    time = window[at + k + 1]
    keys[k] = key_of(time, first)
    flips[k] = keys[k] ^ key_of(before, first)
    falls[k] |= if time < before { -1 } else { 0 }
  }

  (bytes, flipped) = (bytes_of(keys), bytes_of(flips))
  for k in 0..64 { tile[k] = bytes[8 * (k % 8) + k / 8] }

  changes = masks.bitmask_x64(k => flipped[k] != 0)
  prove every k in 0..8 { u64(byte_of(changes, k)).bit_width() == byte_width(flips[k]) } by {
    prove every byte in 0..8 { flipped[8 * k + byte] == byte_of(flips[k], byte) }
    changes_give_width(changes, k, flips[k])
  }

  changes
}

inline fn bytes_of(words: [u64; 8]) -> [u8; 64] {
  claim every k in 0..64 { result[k] == byte_of(words[k / 8], k % 8) }

  var bytes = [u8(0); 64]
  for k in 0..64 { bytes[k] = u8.wrap(words[k / 8] >> (8 * (k % 8))) }
  bytes
}

inline fn are_zeros(falls: [Int; 8]) -> Bool {
  claim result == every k in 0..8 { falls[k] == 0 }

  var any_fall = 0
  for k in 0..8 { any_fall |= falls[k] }

  any_fall == 0
}

// Returns the bit width of each byte of some words.
inline fn widths_of(words: [u64; 8]) -> [u8; 64] {
  claim every k in 0..64 { result[k] == u64(byte_of(words[k / 8], k % 8)).bit_width() }

  bytes = bytes_of(words)
  var widths = [u8(0); 64]
  for k in 0..64 {
    widths[k] = max(low_widths[Int(bytes[k] & 15)], high_widths[Int(bytes[k] >> 4)])
  }

  widths
}

// A byte's bit width, by its low half and by its high half.
const low_widths: [u8; 16] = [0, 1, 2, 2, 3, 3, 3, 3, 4, 4, 4, 4, 4, 4, 4, 4]
const high_widths: [u8; 16] = [0, 5, 6, 6, 7, 7, 7, 7, 8, 8, 8, 8, 8, 8, 8, 8]

// Returns 1 more than the byte where the next different key leaves that of `times[end - 1]`. If
// there's none, that's the root's byte, which cuts the last key off as early as it can be.
inline fn fork_after(times: [Int], first: Int, end: Size) -> u8 {
  proved require 0 < end <= times.size
  claim 1 <= result <= 8
  claim if is_sorted(times) { result == fork_ahead(keys_of(times, first), end - 1) }

  last = times[end - 1]
  next = if end < times.size and times[end] > last {
    end
  } else {
    end + times[end..].partition_point(time => time <= last)
  }

  proof if is_sorted(times) {
    prove every index in end - 1..next { times[index] == last }

    repeats_look_ahead(keys_of(times, first), end - 1, next - 1)
    if next < times.size { forks.next_key_differs(keys_of(times, first), next) }
  }

  key = key_of(last, first)
  flips = if next < times.size { key ^ key_of(times[next], first) } else { key }
  u8(root_byte(flips) + 1)
}

// Takes 1 more than the byte where each key leaves the one before, or 0 for a repeat.
inline fn forks_of(befores: [u8; 64], last_after: u8) -> [u8; 64] {
  proved require last_after > 0 and every k in 0..64 { befores[k] <= 9 }
  claim every k in 0..64 {
    result[k] == 16 * befores[k] + min(befores[k], next_fork(befores, last_after, k))
  }

  afters = afters_of(befores, last_after)
  var packed = [u8(0); 64]
  for k in 0..64 { packed[k] = (befores[k] <<% 4) | min(befores[k], afters[k]) }

  packed
}

inline fn afters_of(befores: [u8; 64], last_after: u8) -> [u8; 64] {
  proved require last_after > 0
  claim every k in 0..64 { result[k] == next_fork(befores, last_after, k) }

  var afters = [u8(0); 64]
  for k in 0..64 {
    afters[k] = if k < 63 { befores[(k + 1) % 64] } else { last_after }
  }

  // A key that's repeated is cut off by the next different key. Each pass looks twice as far.
  if masks.bitmask_x64(k => afters[k] == 0) != 0 {
    for pass in 0..6 {
      invariant every k in 0..64 { has_looked(befores, last_after, k, afters[k], 1 << pass) }

      afters = look_ahead(afters, 1 << pass)
    }
  }

  afters
}

inline fn look_ahead(afters: [u8; 64], distance: Size) -> [u8; 64] {
  claim every k in 0..64 {
    result[k] == if afters[k] == 0 { afters[(k + distance) % 64] } else { afters[k] }
  }

  var ahead = [u8(0); 64], found = [u8(0); 64]
  for k in 0..64 { ahead[k] = afters[(k + distance) % 64] }
  for k in 0..64 {
    found[k] = if afters[k] == 0 { ahead[k] } else { afters[k] }
  }

  found
}
