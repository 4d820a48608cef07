// Where each of a file's sorted keys leaves its neighbours, which decides the trie's shape. A key's
// bytes are numbered from 0, the lowest. This is only for proofs.

// This means what a list's own `is_sorted` does. A lemma can't call that one, since a proof's lists
// may hold numbers too large for an Int. It would pass here, and fail in a caller's release.
pub spec fn is_sorted(items: [Int]) -> Bool {
  every index in 1..items.size { items[index - 1] <= items[index] }
}

pub proof fn order_carries(items: [Int], early: Int, late: Int) {
  require is_sorted(items)
  decreases late - early
  claim if 0 <= early <= late < items.size { items[early] <= items[late] }

  if early < late { order_carries(items, early, late - 1) }
}

// The last key is repeated past the end.
pub spec fn key_at(keys: [u64], index: Int) -> u64 { keys.get(min(index, keys.size - 1)) else 0 }

// How many bytes a number needs.
pub spec fn byte_width(word: u64) -> Int {
  opaque

  claim 0 <= result <= 8 and (result == 0) == (word == 0)

  (word.bit_width() + 7) / 8
}

// 1 more than the byte where a key leaves the one before it, or 0 for a repeat.
pub spec fn fork_before(keys: [u64], index: Int) -> Int {
  claim 0 <= result <= 9

  if index <= 0 { 9 } else { byte_width(key_at(keys, index) ^ key_at(keys, index - 1)) }
}

// The same for the next different key. If there's none, it's for the root's byte.
pub spec fn fork_ahead(keys: [u64], index: Int) -> Int {
  decreases keys.size - index
  claim 1 <= result <= 9

  if index + 1 >= keys.size { return max(byte_width(key_at(keys, index)), 1) }
  if fork_before(keys, index + 1) > 0 {
    fork_before(keys, index + 1)
  } else {
    fork_ahead(keys, index + 1)
  }
}

// 1 more than the byte where a key is cut off, or 0 for a repeat.
pub spec fn cut_off(keys: [u64], index: Int) -> Int {
  min(fork_before(keys, index), fork_ahead(keys, index))
}

pub spec fn fork_of(keys: [u64], index: Int) -> u8 {
  opaque

  u8(16 * fork_before(keys, index) + cut_off(keys, index))
}

pub proof fn repeats_look_ahead(keys: [u64], from: Int, to: Int) {
  require 0 <= from <= to, every index in from..to + 1 { key_at(keys, index) == key_at(keys, to) }
  decreases to - from
  claim fork_ahead(keys, from) == fork_ahead(keys, to)

  if from < to {
    repeats_look_ahead(keys, from + 1, to)
    prove key_at(keys, from) == key_at(keys, from + 1)
  }
}

pub proof fn next_key_differs(keys: [u64], next: Int) {
  require 0 < next < keys.size, key_at(keys, next - 1) != key_at(keys, next)
  claim fork_ahead(keys, next - 1) == byte_width(key_at(keys, next - 1) ^ key_at(keys, next))
}
