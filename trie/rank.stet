// Rank: how many ones come before a position, in constant time.
import ./bits { Bits, low_bits }

// A count from the start of a block has to fit in a u16.
const block_words = 1024

// The counts add a quarter to the size of the bits.
pub type Ranked {
  pub readonly bits: Bits,
  pub readonly ones: Size,
  before_block: List<Size>,
  before_word: List<u16>,  // These start again at each block.
}

pub simd fn Ranked.new(take bits: Bits) -> Ranked {
  var before_word = List.filled(bits.words.size, u16(0)), ones = 0
  before_block = List<Size>.filled_by(bits.words.size.ceil_div(block_words), block => {
    words = bits.words.chunk_up_to(block, block_words)
    edit counts = before_word[block * block_words..block * block_words + words.size]
    var in_block = 0
    for index, word in words {
      counts[index] = u16(in_block)
      in_block += word.count_ones()
    }

    ones += in_block
    ones - in_block
  })

  bits.shrink_to_fit()
  Ranked { bits, ones, before_block, before_word }
}

// Returns the number of ones before `at`.
pub inline fn Ranked.rank(self, at: Int) -> Int {
  require 0 <= at <= @bits.size

  index = at >> 6
  lower_bits = low_bits(@bits.words[index], at & 63)
  @before_block[index / block_words] + Int(@before_word[index]) + lower_bits.count_ones()
}

// Starts fetching what `rank(at)` will read.
pub inline fn Ranked.prefetch(self, at: Int) {
  @bits.prefetch(at)
  @before_word.prefetch(at >> 6)
}

pub fn Ranked.memory_size(self) -> Int {
  @bits.memory_size() + 8 * @before_block.size + 2 * @before_word.size
}
