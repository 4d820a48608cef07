// Packs a byte for each edge or leaf into a row of bits.
import masks
import ./bits { Bits, Width, low_bits }

const each_byte: u64 = 0x0101_0101_0101_0101

// Returns a bit for each of the first `count` items. It reads up to 64 items past those.
pub simd fn of_flags(items: [u8], count: Size, is_set: fn(u8) -> Bool) -> Bits {
  Bits.of_words(count, word => mask_of(items, word, is_set), mask_of(items, count / 64, is_set))
}

inline fn mask_of(items: [u8], word: Size, is_set: fn(u8) -> Bool) -> u64 {
  lanes = items[64 * word..64 * word + 64]
  masks.bitmask_x64(k => is_set(lanes[k]))
}

// Returns the highest `width` bits of each of the first `count` items. It overwrites the items, and
// up to 16 past them.
pub simd fn of_high_bits(edit items: [u8], count: Size, width: Size) -> Bits {
  require width <= 8

  edit words = items[..count.round_up(8)]

  // Each step closes the gap between two neighbouring fields, in lanes of twice the size.
  field = each_byte * ((u64(1) << width) - 1)
  for index in 0..words.size / 8 {
    var word = (words.load_le64(8 * index) >> (8 - width)) & field
    word = (word & 0x00ff_00ff_00ff_00ff) | ((word & 0xff00_ff00_ff00_ff00) >> (8 - width))
    word = (word & 0x0000_ffff_0000_ffff) | ((word & 0xffff_0000_ffff_0000) >> (16 - 2 * width))
    word = (word & 0x0000_0000_ffff_ffff) | ((word & 0xffff_ffff_0000_0000) >> (32 - 4 * width))
    words.store_le64(8 * index, word)
  }

  for index in 0..words.size / 8 { words.store_le64(index * width, words.load_le64(8 * index)) }
  size = count * width
  whole = items[..size / 64 * 8]
  Bits.of_words(size, index => whole.load_le64(8 * index), items.load_le64(whole.size))
}

// Returns `width` bits of each item, from bit `lowest` up.
pub fn of_fields(items: [u64], lowest: Width, width: Width) -> Bits {
  var fields = Bits.zeros(0)
  fields.reserve(items.size * width)
  for item in items { fields.push_field(low_bits(item >> lowest, width), width) }
  fields
}
