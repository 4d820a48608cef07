// A growing row of bits, packed into words with the lowest bit first.

pub type Width = Int where 0 <= it < 64

// There's always a word for the position just past the end, and its unused bits are zero.
pub type Bits { pub readonly words: List<u64>, pub readonly size: Size }
  where words.size == size / 64 + 1

pub fn Bits.zeros(size: Size) -> Bits {
  claim result.size == size

  Bits { words: List.filled(size / 64 + 1, u64(0)), size }
}

pub inline fn Bits.has(self, at: Int) -> Bool {
  require 0 <= at < @size

  (@words[at >> 6] >> (at & 63)) & 1 == 1
}

pub inline fn Bits.prefetch(self, at: Int) { @words.prefetch(at >> 6) }

pub inline fn Bits.set_words(edit self, first: Size, words: [u64]) {
  require 64 * (first + words.size) <= @size

  @words[first..first + words.size].copy_from(words)
}

// Returns the position of the first one after `at`, or the size if there's none.
pub inline fn Bits.next_one(self, at: Int) -> Int {
  require 0 <= at < @size

  var index = at >> 6
  var word = @words[index] & ((u64.max_value() - 1) <<% (at & 63))
  while word == 0 {
    index += 1
    if index == @words.size { return @size }
    word = @words[index]
  }

  index * 64 + word.trailing_zeros()
}

pub simd fn Bits.count_ones(self) -> Size { @words.sum(word => word.count_ones()) }

pub inline fn Bits.push(edit self, bit: Bool) {
  @words[@size >> 6] |= u64(Int(bit)) << (@size & 63)
  @size += 1
  if @size & 63 == 0 { @words.push(0) }
}

// Returns the number that's held in `width` bits from `at`.
pub inline fn Bits.field(self, at: Int, width: Width) -> u64 {
  require 0 <= at <= @size - width

  offset = at & 63
  var value = @words[at >> 6] >> offset
  if offset + width > 64 { value |= @words[(at >> 6) + 1] <<% (64 - offset) }
  low_bits(value, width)
}

pub inline fn Bits.push_field(edit self, value: u64, width: Width) {
  require value >> width == 0

  offset = @size & 63
  @words[@size >> 6] |= value <<% offset
  @size += width
  if offset + width >= 64 { @words.push(value >> (64 - offset)) }
}

pub simd fn Bits.append(edit self, more: Bits) {
  offset = @size & 63
  count = (offset + more.size) / 64
  @words[@size >> 6] |= more.words[0] <<% offset

  // The shift down is in two steps, since it's by 64 when the offset is 0.
  inner = min(count, more.words.size - 1)
  lower = more.words[..inner]
  upper = more.words[1..inner + 1]
  for index in 0..inner {
    @words.push((lower[index] >> 1 >> (63 - offset)) | (upper[index] <<% offset))
  }

  if inner < count { @words.push(more.words[inner] >> 1 >> (63 - offset)) }
  @size += more.size
}

// Makes room for `more` bits, and no others.
pub fn Bits.reserve(edit self, more: Size) { @words.reserve_exact(((@size & 63) + more) / 64) }

pub fn Bits.shrink_to_fit(edit self) { @words.shrink_to_fit() }

pub fn Bits.memory_size(self) -> Int { 8 * @words.size }

// Appends the bits, padded with zeros to a whole byte.
pub fn Bits.write(self, edit out: List<u8>) {
  out.put_le64s(@words[..@size / 64], word => word)
  out.extend(@words[@size / 64].le_bytes()[..(@size & 63).ceil_div(8)])
}

// Undoes `write`. Returns none if the padding isn't zero, since rank and select would count it.
pub fn Bits.from_bytes(bytes: [u8], size: Size) -> Bits? {
  require bytes.size == size.ceil_div(8)

  whole = bytes[..size / 64 * 8]
  last = bytes[whole.size..].load_le64_padded()
  if last >> (size & 63) != 0 { return none }
  Bits.of_words(size, index => whole.load_le64(8 * index), last)
}

// Takes each whole word from `word_at`, and any bits that are left from the low end of `last`.
pub inline fn Bits.of_words(size: Size, word_at: fn(Size) -> u64, last: u64) -> Bits {
  var words = List<u64>()
  words.reserve_exact(size / 64 + 1)
  for index in 0..size / 64 { words.push(word_at(index)) }
  words.push(low_bits(last, size & 63))
  Bits { words, size }
}

pub inline fn low_bits(word: u64, width: Width) -> u64 { word & ((u64(1) << width) - 1) }
