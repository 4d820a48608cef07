// Packs a byte for each edge or leaf into a row of bits.

import masks
import ../model/fields { bit_in, loaded_bit, packed }
import ./bits { Bits, Width, low_bits }

const each_byte: u64 = 0x0101_0101_0101_0101

// Returns a bit for each of the first `count` items. It reads up to 64 items past those.
pub simd fn of_flags(items: [u8], count: Size, is_set: fn(u8) -> Bool) -> Bits {
  proved require count + 64 <= items.size
  claim result.size == count
  claim every at in 0..count { result.flags()[at] == is_set(items[at]) }

  Bits.of_words(count, word => mask_of(items, word, is_set), mask_of(items, count / 64, is_set))
}

inline fn mask_of(items: [u8], word: Size, is_set: fn(u8) -> Bool) -> u64 {
  require 64 * word + 64 <= items.size
  claim every k in 0..64 { has_bit(result, k) == is_set(items[64 * word + k]) }

  lanes = items[64 * word..64 * word + 64]
  masks.bitmask_x64(k => is_set(lanes[k]))
}

// Returns the highest `width` bits of each of the first `count` items. It overwrites the items, and
// up to 16 past them.
pub simd fn of_high_bits(edit items: [u8], count: Size, width: Size) -> Bits {
  require width <= 8
  proved require count + 16 <= items.size
  claim result.flags() == high_bits((old items)[..count], width)

  squeeze_all(edit items[..count.round_up(8)], count, width)
  size = count * width
  first_bits(items, size)
}

// It reads up to 8 bytes past those bits.
inline fn first_bits(bytes: [u8], size: Size) -> Bits {
  proved require size / 8 + 8 <= bytes.size
  claim result.size == size
  claim every at in 0..size { result.flags()[at] == bit_in(bytes, at) } by {
    loaded_bit(bytes, 8 * (at / 64), at % 64)
  }

  whole = bytes[..size / 64 * 8]
  Bits.of_words(size, index => whole.load_le64(8 * index), bytes.load_le64(whole.size))
}

pub spec fn high_bits(items: [u8], width: Size) -> [Bool] {
  claim result.size == items.size * width

  packed(items.map(item => u64(item)), 8 - width, width)
}

// Moves the high bits of the first `_count` bytes to the front. The code works on whole words and
// never reads `_count`, but the claims need it to say where the row ends.
inline fn squeeze_all(edit words: [u8], _count: Size, width: Size) {
  require width <= 8
  proved require words.size == _count.round_up(8)
  spec row = high_bits((old words)[.._count], width)
  claim every at in 0..row.size { bit_in(words, at) == row[at] }

  for index in 0..words.size / 8 {
    invariant every done in 0..index { has_fields(words.load_le64(8 * done), row, done, width) }

    spec before = words
    word = squeeze(words.load_le64(8 * index), width)
    proof squeezed_has_fields(word, old words, _count, index, width)
    words.store_le64(8 * index, word)
    prove every done in 0..index { words.load_le64(8 * done) == before.load_le64(8 * done) }
  }

  spec squeezed = words
  for index in 0..words.size / 8 {
    invariant every at in 0..min(8 * (index * width), row.size) { bit_in(words, at) == row[at] }
    invariant every at in 8 * index..words.size { words[at] == squeezed[at] }

    prove index * width <= 8 * index
    prove words.load_le64(8 * index) == squeezed.load_le64(8 * index)
    store(edit words, index * width, words.load_le64(8 * index))
  }
}

inline fn store(edit bytes: [u8], start: Size, word: u64) {
  proved require start + 8 <= bytes.size
  claim every at in 0..8 * start + 64 {
    bit_in(bytes, at)
      == if at < 8 * start { bit_in(old bytes, at) } else { has_bit(word, at - 8 * start) }
  }

  claim every at in start + 8..bytes.size { bytes[at] == (old bytes)[at] }

  bytes.store_le64(start, word)
}

// Packs the highest `width` bits of each of a word's bytes into its low end.
inline fn squeeze(bytes: u64, width: Size) -> u64 {
  require width <= 8
  claim is_squeezed(result, bytes, width)

  // Each step closes the gap between two neighbouring fields, in lanes of twice the size.
  var word = (bytes >> (8 - width)) & (each_byte * ((u64(1) << width) - 1))
  word = (word & 0x00ff_00ff_00ff_00ff) | ((word & 0xff00_ff00_ff00_ff00) >> (8 - width))
  word = (word & 0x0000_ffff_0000_ffff) | ((word & 0xffff_0000_ffff_0000) >> (16 - 2 * width))
  (word & 0x0000_0000_ffff_ffff) | ((word & 0xffff_ffff_0000_0000) >> (32 - 4 * width))
}

spec fn is_squeezed(word: u64, bytes: u64, width: Size) -> Bool {
  every byte in 0..8 {
    every k in 0..8 {
      k >= width or has_bit(word, byte * width + k) == has_bit(bytes, 8 * byte + 8 - width + k)
    }
  }
}

proof fn squeezed_bit(word: u64, bytes: u64, width: Size, byte: Int, k: Int) {
  require is_squeezed(word, bytes, width), 0 <= byte < 8, 0 <= k < width <= 8
  claim has_bit(word, byte * width + k) == has_bit(bytes, 8 * byte + 8 - width + k)
}

// A word starts with the row's fields from `8 * index`, as far as the row goes.
spec fn has_fields(word: u64, row: [Bool], index: Int, width: Size) -> Bool {
  opaque

  start = 8 * (index * width)
  every at in max(start, 0)..min(start + 8 * width, row.size) {
    row[at] == has_bit(word, at - start)
  }
}

proof fn squeezed_has_fields(word: u64, items: [u8], count: Size, index: Size, width: Size) {
  require width <= 8, count <= items.size, 8 * index + 8 <= items.size
  require is_squeezed(word, items.load_le64(8 * index), width)

  spec row = high_bits(items[..count], width)
  claim has_fields(word, row, index, width)

  start = 8 * (index * width)
  prove every at in start..min(start + 8 * width, row.size) {
    row[at] == has_bit(word, at - start)
  } by {
    (byte, k) = (at / width - 8 * index, at % width)
    squeezed_bit(word, items.load_le64(8 * index), width, byte, k)
    loaded_bit(items, 8 * index, 8 * byte + 8 - width + k)
  }
}

// Returns `width` bits of each item, from bit `lowest` up.
pub fn of_fields(items: [u64], lowest: Width, width: Width) -> Bits {
  claim result.flags() == packed(items, lowest, width)

  var row = Bits.zeros(0)
  row.reserve(items.size * width)
  for index, item in items {
    invariant row.size == index * width
    invariant every at in 0..row.size { packed(items, lowest, width).get(at) == row.flags()[at] }

    field = low_bits(item >> lowest, width)
    prove every at in row.size..row.size + width {
      packed(items, lowest, width).get(at) == has_bit(field, at - row.size)
    } by {
      fields.packed_bit(items, lowest, width, index, at - row.size)
    }

    row.push_field(field, width)
  }

  row
}
