// A growing row of bits, packed into words with the lowest bit first.

pub type Width = Int where 0 <= it < 64

// There's always a word for the position just past the end, and its unused bits are zero.
pub type Bits { pub readonly words: List<u64>, pub readonly size: Size }
  where words.size == size / 64 + 1

pub fn Bits.zeros(size: Size) -> Bits {
  claim result.size == size

  Bits { words: List.filled(size / 64 + 1, u64(0)), size }
}

pub inline fn Bits.has(self, at: Int) -> Bool {
  require 0 <= at < @size

  (@words[at >> 6] >> (at & 63)) & 1 == 1
}

pub inline fn Bits.prefetch(self, at: Int) { @words.prefetch(at >> 6) }

pub inline fn Bits.set(edit self, at: Int) {
  require 0 <= at < @size

  @words[at >> 6] |= u64(1) << (at & 63)
}

pub simd fn Bits.count_ones(self) -> Size { @words.sum(word => word.count_ones()) }

pub inline fn Bits.push(edit self, bit: Bool) {
  @words[@size >> 6] |= u64(Int(bit)) << (@size & 63)
  @size += 1
  if @size & 63 == 0 { @words.push(0) }
}

// Returns the number that's held in `width` bits from `at`.
pub inline fn Bits.field(self, at: Int, width: Width) -> u64 {
  require 0 <= at <= @size - width

  offset = at & 63
  var value = @words[at >> 6] >> offset
  if offset + width > 64 { value |= @words[(at >> 6) + 1] <<% (64 - offset) }
  low_bits(value, width)
}

pub inline fn Bits.push_field(edit self, value: u64, width: Width) {
  require value >> width == 0

  offset = @size & 63
  @words[@size >> 6] |= value <<% offset
  @size += width
  if offset + width >= 64 { @words.push(value >> (64 - offset)) }
}

pub fn Bits.shrink_to_fit(edit self) { @words.shrink_to_fit() }

pub fn Bits.memory_size(self) -> Int { 8 * @words.size }

// Appends the bits, padded with zeros to a whole byte.
pub fn Bits.write(self, edit out: List<u8>) {
  end = out.size + @size.ceil_div(8)
  for word in @words { out.put_le64(word) }
  out.truncate(end)
}

// Undoes `write`. Returns none if the padding isn't zero, since rank and select would count it.
pub fn Bits.from_bytes(bytes: [u8], size: Size) -> Bits? {
  require bytes.size == size.ceil_div(8)

  words = List.filled_by(size / 64 + 1, index => bytes[8 * index..].load_le64_padded())
  if words[size / 64] >> (size & 63) != 0 { return none }
  Bits { words, size }
}

pub inline fn low_bits(word: u64, width: Width) -> u64 { word & ((u64(1) << width) - 1) }
