// Select: where the nth one is. It's for bits whose ones are never far apart, since it scans
// forward from a sample.
import ./bits { Bits }

const ones_per_sample = 32
const each_byte: u64 = 0x0101_0101_0101_0101

// Entry 8 * byte + n is the position of that byte's nth one.
const ones_in_byte: List<u8> = list_ones_in_bytes()

pub type Selectable { pub readonly bits: Bits, pub readonly ones: Size, samples: List<Size> }

pub simd fn Selectable.new(take bits: Bits) -> Selectable {
  var samples = List<Size>(), ones = 0
  samples.reserve_exact(bits.count_ones().ceil_div(ones_per_sample) + 1)
  for index, word in bits.words {
    ones_after = ones + word.count_ones()
    while samples.size * ones_per_sample < ones_after {
      samples.push(index * 64 + select_in_word(word, samples.size * ones_per_sample - ones))
    }

    ones = ones_after
  }

  samples.push(bits.size)  // `estimate` reads the sample after the one that `select` does.
  bits.shrink_to_fit()
  Selectable { bits, ones, samples }
}

pub fn Selectable.memory_size(self) -> Int { @bits.memory_size() + 8 * @samples.size }

// Returns the position of the nth one, counting from 0.
pub inline fn Selectable.select(self, n: Int) -> Int {
  require 0 <= n < @ones

  sample = @samples[n / ones_per_sample]
  var index = sample >> 6, to_skip = n % ones_per_sample
  var word = @bits.words[index] & (u64.max_value() <<% (sample & 63))
  while to_skip >= word.count_ones() {
    to_skip -= word.count_ones()
    index += 1
    word = @bits.words[index]
  }

  index * 64 + select_in_word(word, to_skip)
}

// Returns roughly where the nth one is, without reading the bits.
pub inline fn Selectable.estimate(self, n: Int) -> Int {
  require 0 <= n < @ones

  before = @samples[n / ones_per_sample]
  after = @samples[n / ones_per_sample + 1]
  before + (after - before) * (n % ones_per_sample) / ones_per_sample
}

// Returns the position of a word's nth one, with no branches. The word must have more than n ones.
inline fn select_in_word(word: u64, n: Int) -> Int {
  require 0 <= n < 64

  pairs = word -% ((word >> 1) & 0x5555_5555_5555_5555)
  nibbles = (pairs & 0x3333_3333_3333_3333) +% ((pairs >> 2) & 0x3333_3333_3333_3333)

  // Byte i of this is the number of ones in bytes 0 to i.
  totals = ((nibbles +% (nibbles >> 4)) & 0x0f0f_0f0f_0f0f_0f0f) *% each_byte

  // A byte keeps its top bit through the subtraction if its total is at most n.
  top_bits = each_byte << 7
  passed = (((u64(n) *% each_byte) | top_bits) -% totals) & top_bits
  shift = passed.count_ones() * 8
  ones_passed = Int(u8.wrap((totals <<% 8) >> shift))
  shift + Int(ones_in_byte[8 * Int(u8.wrap(word >> shift)) + n - ones_passed])
}

fn list_ones_in_bytes() -> List<u8> {
  var positions = List.filled(256 * 8, u8(0))
  for byte in 0..256 {
    var n = 0
    for bit in 0..8 {
      if (byte >> bit) & 1 == 1 {
        positions[8 * byte + n] = u8(bit)
        n += 1
      }
    }
  }

  positions
}
