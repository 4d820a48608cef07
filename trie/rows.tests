import ./bits { bits_of }

// What lies past the items mustn't reach the row.
fn with_junk(items: [u8]) -> List<u8> { concat([items, List.filled(64, u8(255))]) }

test "flags are packed in order" (pattern: List<u8>) {
  items = pattern.repeat(each(1, 9, 64))
  expect of_flags(with_junk(items), items.size, item => item > 99)
    == bits_of(items.map(item => item > 99))
}

test "the high bits of bytes are packed in order" (pattern: List<u8>) {
  width = each(0..=8)
  items = pattern.repeat(7)
  var scratch = with_junk(items)
  flags = items.flat_map(item => List.filled_by(width, bit => (item >> (8 - width + bit)) & 1 == 1))
  expect of_high_bits(edit scratch, items.size, width) == bits_of(flags)
}
