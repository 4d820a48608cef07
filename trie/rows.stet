// Packs and joins rows of bits, in the form that they're saved in: lowest first, and padded with
// zeros to a whole byte.
import masks

// A field that starts anywhere in a byte still ends inside the word that starts there.
pub type Width = Int where 0 <= it <= 56

// At least a word of zeros follows the row's bits, so it can be read a word at a time.
pub data Row { bytes: List<u8>, size: Size }

const each_byte: u64 = 0x0101_0101_0101_0101

pub inline fn low_bits(word: u64, width: Int) -> u64 {
  require 0 <= width < 64

  word & ((u64(1) << width) - 1)
}

inline fn zeros(size: Size) -> List<u8> { List.filled(size / 8 + 16, u8(0)) }

// Returns a bit for each of the first `count` items. It reads up to 64 items past those.
pub simd fn of_flags(items: [u8], count: Size, is_set: fn(u8) -> Bool) -> Row {
  var bytes = zeros(count)
  for word in 0..=count / 64 {
    lanes = items[64 * word..64 * word + 64]
    bytes.store_le64(8 * word, masks.bitmask_x64(k => is_set(lanes[k])))
  }

  last = count / 64 * 8
  bytes.store_le64(last, low_bits(bytes.load_le64(last), count % 64))
  Row { bytes, size: count }
}

// Returns the highest `width` bits of each of the first `count` items. It overwrites the items, and
// up to 8 past them.
pub simd fn of_high_bits(edit items: [u8], count: Size, width: Width) -> Row {
  require width <= 8

  items.store_le64(count, 0)
  edit words = items[..count.round_up(8)]

  // Each step closes the gap between two neighbouring fields, in lanes of twice the size.
  field = each_byte * ((u64(1) << width) - 1)
  for index in 0..words.size / 8 {
    var word = (words.load_le64(8 * index) >> (8 - width)) & field
    word = (word & 0x00ff_00ff_00ff_00ff) | ((word & 0xff00_ff00_ff00_ff00) >> (8 - width))
    word = (word & 0x0000_ffff_0000_ffff) | ((word & 0xffff_0000_ffff_0000) >> (16 - 2 * width))
    word = (word & 0x0000_0000_ffff_ffff) | ((word & 0xffff_ffff_0000_0000) >> (32 - 4 * width))
    words.store_le64(8 * index, word)
  }

  var bytes = zeros(count * width)
  for index in 0..words.size / 8 { bytes.store_le64(index * width, words.load_le64(8 * index)) }
  Row { bytes, size: count * width }
}

// Returns the lowest `width` bits of each field.
pub fn of_low_bits(fields: [u64], width: Width) -> Row {
  var bytes = zeros(fields.size * width), pending: u64 = 0
  for index, field in fields {
    at = index * width
    pending |= low_bits(field, width) << (at % 8)
    bytes.store_le64(at / 8, pending)
    pending >>= (at % 8 + width) / 8 * 8
  }

  Row { bytes, size: fields.size * width }
}

pub simd fn Row.count_ones(self) -> Size {
  var ones = 0
  for word in 0..@size.ceil_div(64) { ones += @bytes.load_le64(8 * word).count_ones() }
  ones
}

// Adds this row to the row of `size` bits that `out` ends with.
pub simd fn Row.append_to(self, edit out: List<u8>, edit size: Size) {
  used = size % 8
  size += @size
  if used == 0 {
    out.extend(@bytes[..@size.ceil_div(8)])
    return
  }

  out[out.size - 1] |= @bytes[0] <<% used
  count = (used + @size).ceil_div(8) - 1
  lower = @bytes[..count]
  upper = @bytes[1..count + 1]
  for index in 0..count {
    out.push((lower[index] >> (8 - used)) | (upper[index] <<% used))
  }
}
