// A growing row of bits, packed into words with the lowest bit first.

// There's always a word for the position just past the end, and its unused bits are zero.
pub type Bits { pub readonly words: List<u64>, pub readonly size: Size }
  where words.size == size / 64 + 1

pub fn Bits.zeros(size: Size) -> Bits {
  claim result.size == size

  Bits { words: List.filled(size / 64 + 1, u64(0)), size }
}

pub inline fn Bits.has(self, at: Int) -> Bool {
  require 0 <= at < @size

  (@words[at >> 6] >> (at & 63)) & 1 == 1
}

pub inline fn Bits.set(edit self, at: Int) {
  require 0 <= at < @size

  @words[at >> 6] |= u64(1) << (at & 63)
}

pub simd fn Bits.count_ones(self) -> Size { @words.sum(word => word.count_ones()) }

pub inline fn Bits.push(edit self, bit: Bool) {
  @words[@size >> 6] |= u64(Int(bit)) << (@size & 63)
  @size += 1
  if @size & 63 == 0 { @words.push(0) }
}
