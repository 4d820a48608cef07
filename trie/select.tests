import ./bits { bits_of }

fn expect_selects(flags: [Bool]) {
  var positions = List<Int>()
  for at, flag in flags {
    if flag { positions.push(at) }
  }

  selectable = Selectable.new(bits_of(flags))
  expect selectable.ones == positions.size
  for n, position in positions {
    expect selectable.select(n) == position
    expect selectable.bits.next_one(position) == (positions.get(n + 1) else flags.size)
  }
}

test "select agrees with a list of positions" (pattern: List<Bool>) {
  expect_selects(pattern.repeat(30))
}

test "select is right for ones that are packed tight or words apart" {
  period = each(1, 2, 63, 64, 65, 256)
  size = each(1, 64, 65, 16_384, 16_400)
  expect_selects(List.filled_by(size, at => at % period == 0))
}

test "each one of a word is found" (word: u64) {
  var n = 0
  for bit in 0..64 {
    if (word >> bit) & 1 == 1 {
      expect select_in_word(word, n) == bit
      n += 1
    }
  }
}

test "an estimate is exact for evenly spaced ones" {
  selectable = Selectable.new(bits_of(List.filled_by(640, at => at % 10 == 0)))
  for n in 0..64 { expect selectable.estimate(n) == 10 * n }
}
