pub fn bits_of(flags: [Bool]) -> Bits {
  var bits = Bits.zeros(0)
  for flag in flags { bits.push(flag) }
  bits
}

test "bits read back as they were pushed" (pattern: List<Bool>) {
  flags = pattern.repeat(9)  // This makes most of them cross a word.
  bits = bits_of(flags)
  expect List.filled_by(bits.size, at => bits.has(at)) == flags
}
