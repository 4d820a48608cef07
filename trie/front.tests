import ./build

// These have a front two levels down, with bitmaps for 0x000 to 0x101. The last two are cut off
// above it.
fn busy_then_lone() -> List<Int> {
  List.filled_by(0xfe00, index => index << 8) + [0xff_8421, 0x101_3456]
}

fn front_of(keys: [Int], extra_bits: Size) -> Front {
  trie = build.trie_of(keys, 0, extra_bits) else panic("the keys are sorted")
  top = trie.top else panic("the root is dense")
  copy top.front
}

test "leaves above the front are kept beside it, and their slots aren't ruled out" {
  front = front_of(busy_then_lone(), 4)
  expect front.shift == 8 and front.heads.size == 0x102
  expect front.early_leaves
    == [Stretch { low: 0xff_8000, high: 0xff_8fff }, Stretch { low: 0x100_0000, high: 0x10f_ffff }]
  expect front.rules_out(0xff_7000, 0xff_7fff) and front.rules_out(0xff_9000, 0xff_9000)
  for key in [0xff_8000, 0xff_8fff, 0x100_0000, 0x101_3456] {
    expect not front.rules_out(u64(key), u64(key)) and front.span(u64(key), u64(key)) is none
  }
}

test "a span counts edges, and not the marks of a leaf above" {
  front = front_of(busy_then_lone(), 56)
  expect front.span(0x100, 0x3ff) == Span { first: 1, count: 3, has_low: true, has_high: true }
  expect front.span(0xfd_fe00, 0xff_8420)
    == Span { first: 0xfdfe, count: 2, has_low: true, has_high: false }
  expect front.span(0xff_8422, 0x101_3455) is some(span) and span.count == 0
}
