// Packs the flags one at a time, with none of the code that the tests check.
pub fn bits_of(flags: [Bool]) -> Bits {
  var words = List.filled(flags.size / 64 + 1, u64(0))
  for at, flag in flags { words[at / 64] |= u64(Int(flag)) << (at % 64) }
  Bits { words, size: flags.size }
}

test "bits read back as they were packed" (pattern: List<Bool>) {
  flags = pattern.repeat(9)  // This makes most of them cross a word.
  bits = bits_of(flags)
  expect List.filled_by(bits.size, at => bits.has(at)) == flags
}

test "fields of any width read back as they were pushed" (fields: List<(u64, Width)>) {
  var bits = Bits.zeros(0), at = 0
  for (word, width) in fields { bits.push_field(low_bits(word, width), width) }
  for (word, width) in fields {
    expect bits.field(at, width) == word % (u64(1) << width)
    at += width
  }

  expect bits.size == at
}

test "rows are joined with no gaps" (patterns: List<List<Bool>>) {
  repeats = each(1, 9, 64)
  rows = patterns.map(pattern => pattern.repeat(repeats))
  var joined = Bits.zeros(0)
  for row in rows { joined.append(bits_of(row)) }
  expect joined == bits_of(rows.flatten())
}

test "bits survive a trip through bytes" (pattern: List<Bool>) {
  bits = bits_of(pattern.repeat(each(1, 8, 64)))
  var bytes = List<u8>()
  bits.write(edit bytes)
  expect Bits.from_bytes(bytes, bits.size) == bits
}

expect Bits.from_bytes([0b1000], 3) is none
