// Rows of bits that are packed from fields of one width, or into bytes. This is only for proofs.

// `width` bits of each item, from bit `lowest` up.
pub spec fn packed(items: [u64], lowest: Int, width: Int) -> [Bool] {
  opaque

  require width >= 0
  claim result.size == items.size * width

  range_list(0, items.size * width)
    .map(at => has_bit(items.get(at / max(width, 1)) else 0, lowest + at % max(width, 1)))
}

pub proof fn packed_bit(items: [u64], lowest: Int, width: Int, index: Int, k: Int) {
  require 0 <= index < items.size, 0 <= k < width
  claim 0 <= index * width + k < items.size * width
  claim packed(items, lowest, width)[index * width + k] == has_bit(items[index], lowest + k)

  unfold packed(items, lowest, width)
  prove (index * width + k) / width == index and (index * width + k) % width == k
}

pub proof fn packed_at(items: [u64], lowest: Int, width: Int, at: Int) {
  require width >= 0, 0 <= at < items.size * width
  claim width > 0 and 0 <= at / width < items.size
  claim packed(items, lowest, width)[at] == has_bit(items[at / width], lowest + at % width)

  unfold packed(items, lowest, width)
}

pub proof fn packed_join(early: [u64], late: [u64], lowest: Int, width: Int) {
  require width >= 0
  claim packed(early + late, lowest, width)
    == packed(early, lowest, width) + packed(late, lowest, width)

  whole = packed(early + late, lowest, width)
  middle = early.size * width
  prove whole.size == middle + late.size * width
  prove every at in 0..middle { whole[at] == packed(early, lowest, width)[at] } by {
    packed_at(early + late, lowest, width, at)
    packed_at(early, lowest, width, at)
  }

  prove every at in 0..late.size * width {
    whole[middle + at] == packed(late, lowest, width)[at]
  } by {
    packed_at(late, lowest, width, at)
    packed_bit(early + late, lowest, width, early.size + at / width, at % width)
    prove (early.size + at / width) * width + at % width == middle + at
  }
}

// Only the bits that are packed matter.
pub proof fn same_fields(a: [u64], in_a: Int, b: [u64], in_b: Int, width: Int) {
  require width >= 0, a.size == b.size
  require every index in 0..a.size {
    every k in 0..width { has_bit(a[index], in_a + k) == has_bit(b[index], in_b + k) }
  }

  claim packed(a, in_a, width) == packed(b, in_b, width)

  prove every at in 0..a.size * width {
    packed(a, in_a, width)[at] == packed(b, in_b, width)[at]
  } by {
    packed_at(a, in_a, width, at)
    packed_at(b, in_b, width, at)
  }
}

// Bit `at` of some bytes, with the lowest first.
pub spec fn bit_in(bytes: [u8], at: Int) -> Bool {
  0 <= at < 8 * bytes.size and has_bit(bytes[at / 8], at % 8)
}

pub proof fn loaded_bit(bytes: [u8], at: Int, k: Int) {
  require 0 <= at <= bytes.size - 8, 0 <= k < 64
  claim has_bit(bytes.load_le64(at), k) == bit_in(bytes, 8 * at + k)

  prove byte_of(bytes.load_le64(at), k / 8) == bytes[at + k / 8] by { cases k / 8 }

  bit_of_byte(bytes.load_le64(at), k / 8, k % 8)
}

pub proof fn bit_of_byte(word: u64, byte: Int, k: Int) {
  require 0 <= byte < 8, 0 <= k < 8
  claim has_bit(byte_of(word, byte), k) == has_bit(word, 8 * byte + k)
}

// The bytes of some words, with the lowest first.
pub spec fn bytes_of(words: [u64]) -> [u8] {
  opaque

  claim result.size == 8 * words.size
  claim every at in 0..result.size { result[at] == byte_of(words[at / 8], at % 8) }

  range_list(0, 8 * words.size).map(at => byte_of(words[at / 8], at % 8))
}

pub proof fn bytes_join(early: [u64], late: [u64]) {
  claim bytes_of(early + late) == bytes_of(early) + bytes_of(late)
}

pub proof fn same_bytes(a: u64, b: u64) {
  require every k in 0..8 { byte_of(a, k) == byte_of(b, k) }
  claim a == b
}

// The input starts with these bytes, or would if it hadn't been cut short.
pub spec fn agrees(input: [u8], bytes: [u8]) -> Bool {
  opaque

  every at in 0..min(input.size, bytes.size) { input[at] == bytes[at] }
}

pub proof fn agrees_by_parts(input: [u8], early: [u8], late: [u8]) {
  require agrees(input, early + late)
  claim agrees(input, early)
  claim if early.size <= input.size {
    input[..early.size] == early and agrees(input[early.size..], late)
  }

  unfold agrees(input, early + late)
  unfold agrees(input, early)
  if early.size <= input.size { unfold agrees(input[early.size..], late) }
}
