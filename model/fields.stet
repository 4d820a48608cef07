// Rows of bits that are packed from fields of one width, or into bytes. This is only for proofs.

// `width` bits of each item, from bit `lowest` up.
pub spec fn packed(items: [u64], lowest: Int, width: Int) -> [Bool] {
  opaque

  require width >= 0
  claim result.size == items.size * width

  range_list(0, items.size * width)
    .map(at => has_bit(items.get(at / max(width, 1)) else 0, lowest + at % max(width, 1)))
}

pub proof fn packed_bit(items: [u64], lowest: Int, width: Int, index: Int, k: Int) {
  require 0 <= index < items.size, 0 <= k < width
  claim 0 <= index * width + k < items.size * width
  claim packed(items, lowest, width)[index * width + k] == has_bit(items[index], lowest + k)
}

pub proof fn packed_join(early: [u64], late: [u64], lowest: Int, width: Int) {
  require width >= 0
  claim packed(early + late, lowest, width)
    == packed(early, lowest, width) + packed(late, lowest, width)

  whole = packed(early + late, lowest, width)
  middle = early.size * width
  prove every at in 0..middle { whole[at] == packed(early, lowest, width)[at] }
}

// Bit `at` of some bytes, with the lowest first.
pub spec fn bit_in(bytes: [u8], at: Int) -> Bool {
  0 <= at < 8 * bytes.size and has_bit(bytes[at / 8], at % 8)
}

pub proof fn loaded_bit(bytes: [u8], at: Int, k: Int) {
  require 0 <= at <= bytes.size - 8, 0 <= k < 64
  claim has_bit(bytes.load_le64(at), k) == bit_in(bytes, 8 * at + k)

  prove byte_of(bytes.load_le64(at), k / 8) == bytes[at + k / 8]
}

// The bytes of some words, with the lowest first.
pub spec fn bytes_of(words: [u64]) -> [u8] {
  opaque

  claim result.size == 8 * words.size
  claim every at in 0..result.size { result[at] == byte_of(words[at / 8], at % 8) }

  range_list(0, 8 * words.size).map(at => byte_of(words[at / 8], at % 8))
}

pub proof fn same_bytes(a: u64, b: u64) {
  require every k in 0..8 { byte_of(a, k) == byte_of(b, k) }
  claim a == b
}

// The input starts with these bytes, or would if it hadn't been cut short.
pub spec fn agrees(input: [u8], bytes: [u8]) -> Bool {
  opaque

  every at in 0..min(input.size, bytes.size) { input[at] == bytes[at] }
}

pub proof fn agrees_by_parts(input: [u8], early: [u8], late: [u8]) {
  require agrees(input, early + late)
  claim agrees(input, early)
  claim if early.size <= input.size {
    input[..early.size] == early and agrees(input[early.size..], late)
  }
}
