fn plain_bytes(flags: [Bool]) -> List<u8> {
  var bytes = List.filled(flags.size.ceil_div(8), u8(0))
  for at, flag in flags {
    if flag { bytes[at / 8] |= u8(1) << (at % 8) }
  }

  bytes
}

fn flags_of(value: u64, width: Width) -> List<Bool> {
  List.filled_by(width, bit => (value >> bit) & 1 == 1)
}

fn expect_row(row: Row, flags: [Bool]) {
  expect row.size == flags.size and row.count_ones() == flags.count(flag => flag)
  expect row.bytes.starts_with(plain_bytes(flags) + List.filled(8, u8(0)))
}

// What lies past the items mustn't reach the row.
fn with_junk(items: [u8]) -> List<u8> { concat([items, List.filled(64, u8(255))]) }

test "flags are packed in order" (pattern: List<u8>) {
  items = pattern.repeat(each(1, 9, 64))
  expect_row(
    of_flags(with_junk(items), items.size, item => item > 99),
    items.map(item => item > 99),
  )
}

test "the high bits of bytes are packed in order" (pattern: List<u8>) {
  width = each(0..=8)
  items = pattern.repeat(7)
  var scratch = with_junk(items)
  expected = items.flat_map(item => flags_of(u64(item) >> (8 - width), width))
  expect_row(of_high_bits(edit scratch, items.size, width), expected)
}

test "fields of any width are packed in order" (fields: List<u64>, width: Width) {
  expect_row(of_low_bits(fields, width), fields.flat_map(field => flags_of(field, width)))
}

test "rows are joined with no gaps" (patterns: List<List<u8>>) {
  var out: List<u8> = [7], size: Size = 0
  for items in patterns {
    of_flags(with_junk(items), items.size, item => item > 99).append_to(edit out, edit size)
  }

  expect out == concat([[u8(7)], plain_bytes(patterns.flatten().map(item => item > 99))])
}
