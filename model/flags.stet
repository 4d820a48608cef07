// A row of bits as a plain list of flags, and how to count its ones. This is only for proofs.

pub spec fn is_set(flags: [Bool], at: Int) -> Bool { 0 <= at < flags.size and flags[at] }

// The number of ones before `at`.
pub spec fn rank_of(flags: [Bool], at: Int) -> Int {
  decreases at
  claim 0 <= result <= max(at, 0)

  if at <= 0 { 0 } else { rank_of(flags, at - 1) + Int(is_set(flags, at - 1)) }
}

pub spec fn ones_in(flags: [Bool]) -> Int { rank_of(flags, flags.size) }

// Bit `at` of some words, with the lowest first.
pub spec fn bit_at(words: [u64], at: Int) -> Bool {
  0 <= at < 64 * words.size and has_bit(words[at / 64], at % 64)
}

// The first `size` bits of some words.
pub spec fn unpacked(words: [u64], size: Int) -> [Bool] {
  opaque

  claim result.size == max(size, 0)
  claim every at in 0..size { result[at] == bit_at(words, at) }

  range_list(0, size).map(at => bit_at(words, at))
}

pub proof fn rank_grows(flags: [Bool], from: Int, to: Int) {
  decreases to - from
  claim if from <= to { 0 <= rank_of(flags, to) - rank_of(flags, from) <= to - from }
  claim if from < to and is_set(flags, from) { rank_of(flags, from) < rank_of(flags, to) }

  if from < to { rank_grows(flags, from, to - 1) }
}

// A one in `from..=to` has a rank between theirs, which it shares with no other one.
pub proof fn ranks_between(flags: [Bool], from: Int, to: Int) {
  claim every at in from..to + 1 {
    if is_set(flags, at) {
      rank_of(flags, from) + Int(at != from and is_set(flags, from)) <= rank_of(flags, at)
        and rank_of(flags, at) < rank_of(flags, to + 1) - Int(at != to and is_set(flags, to))
    }
  }
}

pub proof fn rank_skips_zeros(flags: [Bool], from: Int, to: Int) {
  require from <= to, every at in from..to { not is_set(flags, at) }
  decreases to - from
  claim rank_of(flags, to) == rank_of(flags, from)

  if from < to { rank_skips_zeros(flags, from, to - 1) }
}

// Two stretches that have the same flags have as many ones.
pub proof fn same_ranks(a: [Bool], in_a: Int, b: [Bool], in_b: Int, size: Int) {
  require size >= 0, every at in in_a..in_a + size { is_set(a, at) == is_set(b, at - in_a + in_b) }
  decreases size
  claim rank_of(a, in_a + size) - rank_of(a, in_a) == rank_of(b, in_b + size) - rank_of(b, in_b)

  if size > 0 { same_ranks(a, in_a, b, in_b, size - 1) }
}

// A word's lowest `count` bits.
pub spec fn lowest(word: u64, count: Int) -> u64 {
  if count >= 64 { word } else if count <= 0 { 0 } else { word & ((u64(1) <<% count) -% 1) }
}

pub proof fn one_more_bit(word: u64, count: Int) {
  require 0 <= count < 64
  claim lowest(word, count + 1).count_ones()
    == lowest(word, count).count_ones() + Int(has_bit(word, count))
}

// Counting the low bits of a word that holds the flags from `from` counts those flags.
pub proof fn count_lowest(word: u64, count: Int, flags: [Bool], from: Int) {
  require 0 <= count <= 64, every k in 0..count { has_bit(word, k) == is_set(flags, from + k) }
  decreases count
  claim lowest(word, count).count_ones() == rank_of(flags, from + count) - rank_of(flags, from)

  if count > 0 {
    count_lowest(word, count - 1, flags, from)
    one_more_bit(word, count - 1)
  }
}

pub proof fn same_bits(a: u64, b: u64) {
  require every k in 0..64 { has_bit(a, k) == has_bit(b, k) }
  claim a == b
}

// Where the ones in `from..to` are.
pub spec fn positions(flags: [Bool], from: Int, to: Int) -> [Int] {
  decreases to - from
  claim result.size == if from <= to { rank_of(flags, to) - rank_of(flags, from) } else { 0 }
  claim result.size <= max(to - from, 0)

  if to <= from { return [] }
  if is_set(flags, to - 1) {
    positions(flags, from, to - 1) + [to - 1]
  } else {
    positions(flags, from, to - 1)
  }
}

pub proof fn positions_join(flags: [Bool], from: Int, middle: Int, to: Int) {
  require from <= middle <= to
  decreases to - middle
  claim positions(flags, from, to) == positions(flags, from, middle) + positions(flags, middle, to)

  if middle < to { positions_join(flags, from, middle, to - 1) }
}

// Where the ones in a mask's lowest `count` bits are.
pub spec fn set_bits(mask: u64, count: Int) -> [Int] {
  decreases count
  claim result.size <= max(count, 0)
  claim every bit in result { 0 <= bit < count }

  if count <= 0 { return [] }
  if has_bit(mask, count - 1) {
    set_bits(mask, count - 1) + [count - 1]
  } else {
    set_bits(mask, count - 1)
  }
}

pub proof fn mask_has_positions(mask: u64, count: Int, flags: [Bool], from: Int) {
  require 0 <= count <= 64, every k in 0..count { has_bit(mask, k) == is_set(flags, from + k) }
  decreases count
  claim positions(flags, from, from + count) == set_bits(mask, count).map(bit => from + bit)

  if count > 0 { mask_has_positions(mask, count - 1, flags, from) }
}

pub proof fn set_bits_skip_zeros(mask: u64, from: Int, to: Int) {
  require from <= to, every k in from..to { not has_bit(mask, k) }
  decreases to - from
  claim set_bits(mask, to) == set_bits(mask, from)

  if from < to { set_bits_skip_zeros(mask, from, to - 1) }
}

pub proof fn set_bits_of_byte(mask: u64, byte: Int, count: Int) {
  require 0 <= byte < 8, 0 <= count <= 8
  decreases count

  spec in_byte = set_bits(byte_of(mask, byte), count)
  claim set_bits(mask, 8 * byte + count)
    == set_bits(mask, 8 * byte) + in_byte.map(bit => 8 * byte + bit)

  if count > 0 {
    set_bits_of_byte(mask, byte, count - 1)
    prove has_bit(byte_of(mask, byte), count - 1) == has_bit(mask, 8 * byte + count - 1)
  }
}

pub proof fn set_bits_are_counted(mask: u64, count: Int) {
  require 0 <= count <= 64
  decreases count
  claim set_bits(mask, count).size == lowest(mask, count).count_ones()
  claim every n, bit in set_bits(mask, count) {
    has_bit(mask, bit) and lowest(mask, bit).count_ones() == n
  }

  if count > 0 {
    set_bits_are_counted(mask, count - 1)
    one_more_bit(mask, count - 1)
  }
}
