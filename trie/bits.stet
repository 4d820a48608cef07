// A growing row of bits, packed into words with the lowest bit first.

import ../model/fields { bytes_of }
import ../model/flags { bit_at, count_lowest, is_set, lowest, ones_in, rank_of, unpacked }

pub type Width = Int where 0 <= it < 64

// There's always a word for the position just past the end, and its unused bits are zero.
pub type Bits { pub readonly words: List<u64>, pub readonly size: Size }
  where words.size == size / 64 + 1
  claim every at in @size..64 * @words.size { not bit_at(@words, at) }

pub spec fn Bits.flags(self) -> [Bool] { unpacked(@words, @size) }

pub spec fn Bits.whole_words(self) -> [u64] { @words[..@size / 64] }

// Counting the ones in a word, or in its low bits, moves a rank along.
pub proof fn count_word(bits: Bits, index: Int, count: Int) {
  require 0 <= index < bits.words.size, 0 <= count <= 64
  claim lowest(bits.words[index], count).count_ones()
    == rank_of(bits.flags(), 64 * index + count) - rank_of(bits.flags(), 64 * index)
  claim if count < 64 {
    has_bit(bits.words[index], count) == is_set(bits.flags(), 64 * index + count)
  }

  count_lowest(bits.words[index], count, bits.flags(), 64 * index)
}

pub fn Bits.zeros(size: Size) -> Bits {
  claim result.size == size
  claim every at in 0..size { not result.flags()[at] }

  Bits { words: List.filled(size / 64 + 1, u64(0)), size }
}

pub inline fn Bits.has(self, at: Int) -> Bool {
  require 0 <= at < @size
  claim result == @flags()[at]

  (@words[at >> 6] >> (at & 63)) & 1 == 1
}

pub inline fn Bits.prefetch(self, at: Int) { @words.prefetch(at >> 6) }

pub inline fn Bits.set_words(edit self, first: Size, words: [u64]) {
  require 64 * (first + words.size) <= @size
  claim @size == old @size
  claim every at in 0..@size {
    @flags()[at]
      == if 0 <= at - 64 * first < 64 * words.size {
        bit_at(words, at - 64 * first)
      } else {
        (old self).flags()[at]
      }
  }

  @words[first..first + words.size].copy_from(words)
}

// Returns the position of the first one after `at`, or the size if there's none.
pub inline fn Bits.next_one(self, at: Int) -> Int {
  require 0 <= at < @size
  claim at < result <= @size
  claim result == @size or @flags()[result]
  claim every between in at + 1..result { not @flags()[between] }

  var index = at >> 6
  var word = @words[index] & ((u64.max_value() - 1) <<% (at & 63))
  while word == 0 {
    invariant at / 64 <= index < @words.size
    invariant every k in 0..64 {
      has_bit(word, k) == (64 * index + k > at and has_bit(@words[index], k))
    }

    invariant every between in at + 1..64 * index { not bit_at(@words, between) }

    index += 1
    if index == @words.size { return @size }
    word = @words[index]
  }

  index * 64 + word.trailing_zeros()
}

pub simd fn Bits.count_ones(self) -> Size {
  claim result == ones_in(@flags())

  var ones = 0
  for index, word in @words {
    invariant ones == rank_of(@flags(), 64 * index)

    proof count_word(self, index, 64)
    ones += word.count_ones()
  }

  ones
}

// Returns the number that's held in `width` bits from `at`.
pub inline fn Bits.field(self, at: Int, width: Width) -> u64 {
  require 0 <= at <= @size - width
  claim every k in 0..64 { has_bit(result, k) == (k < width and @flags()[at + k]) }

  offset = at & 63
  var value = @words[at >> 6] >> offset
  if offset + width > 64 { value |= @words[(at >> 6) + 1] <<% (64 - offset) }
  low_bits(value, width)
}

pub inline fn Bits.push_field(edit self, value: u64, width: Width) {
  require value >> width == 0
  claim @size == old @size + width
  claim every at in 0..@size {
    @flags()[at]
      == if at < old @size { (old self).flags()[at] } else { has_bit(value, at - old @size) }
  }

  offset = @size & 63
  @words[@size >> 6] |= value <<% offset
  @size += width
  if offset + width >= 64 { @words.push(value >> (64 - offset)) }
}

pub simd fn Bits.append(edit self, more: Bits) {
  claim @flags() == (old self).flags() + more.flags()

  spec before = @words
  offset = @size & 63
  count = (offset + more.size) / 64
  @words[@size >> 6] |= more.words[0] <<% offset

  // The shift down is in two steps, since it's by 64 when the offset is 0.
  inner = min(count, more.words.size - 1)
  lower = more.words[..inner]
  upper = more.words[1..inner + 1]
  spec start = @words
  for index in 0..inner {
    invariant @words.size == start.size + index and @size == old @size
    invariant every at in start.size..@words.size {
      @words[at] == moved_up(more.words, offset, at - start.size + 1)
    }

    @words.push((lower[index] >> 1 >> (63 - offset)) | (upper[index] <<% offset))
  }

  if inner < count { @words.push(more.words[inner] >> 1 >> (63 - offset)) }
  prove every at in 0..64 * @words.size {
    bit_at(@words, at) == (bit_at(before, at) or bit_at(more.words, at - @size))
  } by {
    if at / 64 >= @size / 64 { moved_bit(more.words, offset, at / 64 - @size / 64, at % 64) }
  }

  @size += more.size
}

// Word `index` of some words that have been moved up by `offset` bits.
spec fn moved_up(words: [u64], offset: Width, index: Int) -> u64 {
  ((words.get(index - 1) else 0) >> 1 >> (63 - offset)) | ((words.get(index) else 0) <<% offset)
}

proof fn moved_bit(words: [u64], offset: Width, index: Int, k: Width) {
  claim has_bit(moved_up(words, offset, index), k) == bit_at(words, 64 * index + k - offset)

  (below, above) = (words.get(index - 1) else 0, words.get(index) else 0)
  prove has_bit((below >> 1 >> (63 - offset)) | (above <<% offset), k)
    == if k < offset { has_bit(below, 64 + k - offset) } else { has_bit(above, k - offset) } by bits
}

// Makes room for `more` bits, and no others.
pub fn Bits.reserve(edit self, more: Size) { @words.reserve_exact(((@size & 63) + more) / 64) }

pub fn Bits.shrink_to_fit(edit self) { @words.shrink_to_fit() }

pub fn Bits.memory_size(self) -> Int { 8 * @words.size }

pub spec fn Bits.encoding(self) -> [u8] { bytes_of(@words)[..@size.ceil_div(8)] }

// Appends the bits, padded with zeros to a whole byte.
pub fn Bits.write(self, edit out: List<u8>) {
  claim out == old out + @encoding()

  put_words(edit out, @words[..@size / 64])
  last = @words[@size / 64].le_bytes()
  out.extend(last[..(@size & 63).ceil_div(8)])
}

pub inline fn put_words(edit out: List<u8>, words: [u64]) {
  claim out == old out + bytes_of(words)

  out.put_le64s(words, word => word)
}

// Undoes `write`. Returns none if the padding isn't zero, since rank and select would count it.
pub fn Bits.from_bytes(bytes: [u8], size: Size) -> Bits? {
  require bytes.size == size.ceil_div(8)
  claim if result is some(bits) { bits.size == size }
  claim every saved: Bits {
    if saved.size == size and bytes == saved.encoding() { result == saved }
  } by {
    words_read_back(saved, bytes)
  }

  whole = bytes[..size / 64 * 8]
  last = bytes[whole.size..].load_le64_padded()
  if last >> (size & 63) != 0 { return none }
  Bits.of_words(size, index => whole.load_le64(8 * index), last)
}

proof fn words_read_back(saved: Bits, bytes: [u8]) {
  require bytes == saved.encoding()

  spec count = saved.size / 64
  spec last = saved.words[count]
  claim every index in 0..count {
    bytes[..8 * count].load_le64(8 * index) == saved.words[index]
  }

  claim bytes[8 * count..].load_le64_padded() == last
  claim last >> (saved.size & 63) == 0 and low_bits(last, saved.size & 63) == last

  flags.same_bits(low_bits(last, saved.size & 63), last)
  prove every k in 0..8 { (bytes[8 * count..].get(k) else 0) == byte_of(last, k) }

  fields.same_bytes(bytes[8 * count..].load_le64_padded(), last)
}

// Takes each whole word from `word_at`, and any bits that are left from the low end of `last`.
pub inline fn Bits.of_words(size: Size, word_at: fn(Size) -> u64, last: u64) -> Bits {
  claim result.size == size and result.words[size / 64] == low_bits(last, size & 63)
  claim every index in 0..size / 64 { result.words[index] == word_at(index) }

  var words = List<u64>()
  words.reserve_exact(size / 64 + 1)
  for index in 0..size / 64 { words.push(word_at(index)) }
  words.push(low_bits(last, size & 63))
  Bits { words, size }
}

pub inline fn low_bits(word: u64, width: Width) -> u64 { word & ((u64(1) << width) - 1) }
