import ./bits { bits_of }

fn expect_ranks(flags: [Bool]) {
  ranked = Ranked.new(bits_of(flags))

  var ones = 0
  for at, flag in flags {
    expect ranked.rank(at) == ones
    if flag { ones += 1 }
  }

  expect ranked.rank(flags.size) == ones and ranked.ones == ones
}

test "rank agrees with counting" (pattern: List<Bool>) { expect_ranks(pattern.repeat(9)) }

test "rank is right at the edges of words and blocks" {
  size = each(0, 63, 64, 65, 65_535, 65_536, 140_000)
  period = each(1, 7)
  expect_ranks(List.filled_by(size, at => at % period == 0))
}
