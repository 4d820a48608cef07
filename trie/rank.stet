// Rank: how many ones come before a position, in constant time.

import ../model/flags { ones_in, rank_of }
import ./bits { Bits, count_word, low_bits }

// A count from the start of a block has to fit in a u16.
const block_words = 1024

// The counts add a quarter to the size of the bits.
pub type Ranked {
  pub readonly bits: Bits,
  pub readonly ones: Size,
  before_block: List<Size>,
  before_word: List<u16>,  // These start again at each block.
}
  claim @ones == ones_in(@bits.flags()) and @ones <= @bits.size
  claim @before_block.size == @bits.words.size.ceil_div(block_words)
  claim @before_word.size == @bits.words.size
  claim every block, ones in @before_block {
    ones == rank_of(@bits.flags(), 64 * block_words * block)
  }
  claim every index, ones in @before_word { ones == rank_in_block(@bits.flags(), index) }

spec fn rank_in_block(row: [Bool], index: Int) -> Int {
  rank_of(row, 64 * index) - rank_of(row, 64 * block_words * (index / block_words))
}

pub simd fn Ranked.new(take bits: Bits) -> Ranked {
  claim result.bits == bits

  spec row = bits.flags()
  var before_word = List.filled(bits.words.size, u16(0)), ones = 0
  before_block = List<Size>.filled_by(bits.words.size.ceil_div(block_words), block => {
    spec done = min(block * block_words, bits.words.size)

    invariant ones == rank_of(row, 64 * done) and before_word.size == bits.words.size
    invariant every at in 0..done { before_word[at] == rank_in_block(row, at) }

    words = bits.words.chunk_up_to(block, block_words)
    edit counts = before_word[block * block_words..block * block_words + words.size]
    var in_block = 0
    for index, word in words {
      invariant ones + in_block == rank_of(row, 64 * (done + index)) and 0 <= in_block <= 64 * index
      invariant every at in 0..index { counts[at] == rank_in_block(row, done + at) }

      proof count_word(bits, done + index, 64)
      counts[index] = u16(in_block)
      in_block += word.count_ones()
    }

    ones += in_block
    ones - in_block
  })

  proof flags.rank_skips_zeros(row, bits.size, 64 * bits.words.size)
  bits.shrink_to_fit()
  Ranked { bits, ones, before_block, before_word }
}

// Returns the number of ones before `at`.
pub inline fn Ranked.rank(self, at: Int) -> Int {
  require 0 <= at <= @bits.size
  claim result == rank_of(@bits.flags(), at)

  index = at >> 6
  proof count_word(@bits, index, at & 63)
  lower_bits = low_bits(@bits.words[index], at & 63)
  @before_block[index / block_words] + Int(@before_word[index]) + lower_bits.count_ones()
}

// Starts fetching what `rank(at)` will read.
pub inline fn Ranked.prefetch(self, at: Int) {
  @bits.prefetch(at)
  @before_word.prefetch(at >> 6)
}

pub fn Ranked.memory_size(self) -> Int {
  @bits.memory_size() + 8 * @before_block.size + 2 * @before_word.size
}
