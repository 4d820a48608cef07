// Select: where the nth one is. It's for bits whose ones are never far apart, since it scans
// forward from a sample.

import ../model/flags { is_set, lowest, ones_in, rank_of }
import ./bits { Bits, count_word }

const ones_per_sample = 32
const each_byte: u64 = 0x0101_0101_0101_0101

// Entry 8 * byte + n is the position of that byte's nth one.
const ones_in_byte: List<u8> = list_ones_in_bytes()

pub type Selectable { pub readonly bits: Bits, pub readonly ones: Size, samples: List<Size> }
  claim @ones == ones_in(@bits.flags()) and @ones <= @bits.size
  claim @samples.size == @ones.ceil_div(ones_per_sample) + 1
  claim every n in 0..@samples.size - 1 { is_nth(@bits.flags(), n * ones_per_sample, @samples[n]) }
  claim @samples[@samples.size - 1] == @bits.size

// The nth one, counting from 0, is at `at`.
pub spec fn is_nth(row: [Bool], n: Int, at: Int) -> Bool {
  is_set(row, at) and rank_of(row, at) == n
}

pub simd fn Selectable.new(take bits: Bits) -> Selectable {
  claim result.bits == bits

  spec row = bits.flags()
  var samples = List<Size>(), ones = 0
  samples.reserve_exact(bits.count_ones().ceil_div(ones_per_sample) + 1)
  for index, word in bits.words {
    invariant ones == rank_of(row, 64 * index) and samples.size == ones.ceil_div(ones_per_sample)
    invariant every n, sample in samples { is_nth(row, n * ones_per_sample, sample) }

    proof count_word(bits, index, 64)
    ones_after = ones + word.count_ones()
    while samples.size * ones_per_sample < ones_after {
      invariant ones <= samples.size * ones_per_sample < ones_after + ones_per_sample

      bit = select_in_word(word, samples.size * ones_per_sample - ones)
      proof count_word(bits, index, bit)
      samples.push(index * 64 + bit)
    }

    ones = ones_after
  }

  samples.push(bits.size)  // `estimate` reads the sample after the one that `select` does.
  proof flags.rank_skips_zeros(row, bits.size, 64 * bits.words.size)
  bits.shrink_to_fit()
  Selectable { bits, ones, samples }
}

pub fn Selectable.memory_size(self) -> Int { @bits.memory_size() + 8 * @samples.size }

// Returns the position of the nth one, counting from 0.
pub inline fn Selectable.select(self, n: Int) -> Int {
  require 0 <= n < @ones
  claim is_nth(@bits.flags(), n, result)
  claim 0 <= result < @bits.size

  spec row = @bits.flags()
  sample = @samples[n / ones_per_sample]
  var index = sample >> 6, to_skip = n % ones_per_sample
  var word = @bits.words[index] & (u64.max_value() <<% (sample & 63))
  spec var from = sample & 63
  proof flags.rank_skips_zeros(row, @bits.size, 64 * @bits.words.size)
  while to_skip >= word.count_ones() {
    invariant word == @bits.words[index] & (u64.max_value() <<% from)
    invariant rank_of(row, 64 * index + from) + to_skip == n

    proof count_between(@bits, index, from, 64)
    to_skip -= word.count_ones()
    index += 1
    word = @bits.words[index]
    spec from = 0
  }

  bit = select_in_word(word, to_skip)
  prove bit >= from and has_bit(@bits.words[index], bit)
  proof count_between(@bits, index, from, bit)
  proof count_word(@bits, index, bit)
  index * 64 + bit
}

proof fn count_between(bits: Bits, index: Int, from: Int, to: Int) {
  require 0 <= index < bits.words.size, 0 <= from < 64, from <= to <= 64
  claim lowest(bits.words[index] & (u64.max_value() <<% from), to).count_ones()
    == rank_of(bits.flags(), 64 * index + to) - rank_of(bits.flags(), 64 * index + from)
  decreases to

  word = bits.words[index] & (u64.max_value() <<% from)
  if to == from {
    prove lowest(word, to) == 0
  } else {
    count_between(bits, index, from, to - 1)
    count_word(bits, index, to - 1)
    flags.one_more_bit(word, to - 1)
  }
}

// Returns roughly where the nth one is, without reading the bits.
pub inline fn Selectable.estimate(self, n: Int) -> Int {
  require 0 <= n < @ones
  claim 0 <= result <= 1 << 56

  before = @samples[n / ones_per_sample]
  after = @samples[n / ones_per_sample + 1]
  before + (after - before) * (n % ones_per_sample) / ones_per_sample
}

// Returns the position of a word's nth one, with no branches. The word must have more than n ones.
inline fn select_in_word(word: u64, n: Int) -> Int {
  require 0 <= n < 64
  proved require n < word.count_ones()
  claim 0 <= result < 64
  claim has_bit(word, result) and lowest(word, result).count_ones() == n

  totals = byte_totals(word)
  byte = bytes_passed(totals, n)
  shift = byte * 8
  ones_passed = total_before(totals, byte)
  prove ones_passed == lowest(word, 8 * byte).count_ones()
  proof count_into_byte(word, byte, 8)
  proof table_is_right(byte_of(word, byte), n - ones_passed)
  bit = Int(ones_in_byte[8 * Int(u8.wrap(word >> shift)) + n - ones_passed])
  proof count_into_byte(word, byte, bit)
  shift + bit
}

// Byte i of the result is the number of ones in bytes 0 to i.
inline fn byte_totals(word: u64) -> u64 {
  claim every i in 0..8 { byte_of(result, i) == lowest(word, 8 * i + 8).count_ones() } by bits

  pairs = word -% ((word >> 1) & 0x5555_5555_5555_5555)
  nibbles = (pairs & 0x3333_3333_3333_3333) +% ((pairs >> 2) & 0x3333_3333_3333_3333)
  ((nibbles +% (nibbles >> 4)) & 0x0f0f_0f0f_0f0f_0f0f) *% each_byte
}

// Returns the total of the bytes before this one.
inline fn total_before(totals: u64, byte: Int) -> Int {
  proved require 0 <= byte < 8
  claim result == if byte == 0 { 0 } else { byte_of(totals, byte - 1) }

  Int(u8.wrap((totals <<% 8) >> (8 * byte)))
}

// Counts the totals that are at most n.
inline fn bytes_passed(totals: u64, n: Int) -> Int {
  require 0 <= n < 64
  proved require every i in 0..7 { byte_of(totals, i) <= byte_of(totals, i + 1) }
  proved require n < byte_of(totals, 7) <= 64
  claim 0 <= result < 8
  claim n < byte_of(totals, result) and (result == 0 or byte_of(totals, result - 1) <= n)

  // A byte keeps its top bit through the subtraction if its total is at most n.
  top_bits = each_byte << 7
  passed = (((u64(n) *% each_byte) | top_bits) -% totals) & top_bits
  prove totals & top_bits == 0
  prove if totals & top_bits == 0 {
    passed.count_ones()
      == Int(byte_of(totals, 0) <= n)
        + Int(byte_of(totals, 1) <= n)
        + Int(byte_of(totals, 2) <= n)
        + Int(byte_of(totals, 3) <= n)
        + Int(byte_of(totals, 4) <= n)
        + Int(byte_of(totals, 5) <= n)
        + Int(byte_of(totals, 6) <= n)
        + Int(byte_of(totals, 7) <= n)
  } by bits

  passed.count_ones()
}

proof fn count_into_byte(word: u64, byte: Int, bits: Int) {
  require 0 <= byte < 8, 0 <= bits <= 8
  claim lowest(word, 8 * byte + bits).count_ones()
    == lowest(word, 8 * byte).count_ones() + lowest(byte_of(word, byte), bits).count_ones()

  claim bits == 8 or has_bit(word, 8 * byte + bits) == has_bit(byte_of(word, byte), bits)
}

fn list_ones_in_bytes() -> List<u8> {
  var positions = List.filled(256 * 8, u8(0))
  for byte in 0..256 {
    var n = 0
    for bit in 0..8 {
      if (byte >> bit) & 1 == 1 {
        positions[8 * byte + n] = u8(bit)
        n += 1
      }
    }
  }

  positions
}

proof fn table_is_right(byte: u8, n: Int) {
  require 0 <= n < byte.count_ones()

  spec bit = Int(ones_in_byte[8 * Int(byte) + n])
  claim bit < 8 and has_bit(byte, bit) and lowest(byte, bit).count_ones() == n
}

pub proof fn bits_decide_samples(a: Selectable, b: Selectable) {
  require a.bits == b.bits
  claim a == b

  prove every n in 0..a.samples.size { a.samples[n] == b.samples[n] } by {
    flags.rank_grows(a.bits.flags(), a.samples[n], b.samples[n])
    flags.rank_grows(a.bits.flags(), b.samples[n], a.samples[n])
  }
}
