import ./bits { bits_of }

test "a span stays inside its node, however wide that is" {
  width = each(1, 2, 31, 32, 33, 64, 65, 128)
  middle = List.filled_by(width, index => u8(2 * index))
  starts = bits_of(List.filled_by(width + 2, edge => edge <= 1 or edge == width + 1))
  sparse = Sparse.new(concat([[u8(200)], middle, [u8(255)]]), starts)

  for low in 0..256 {
    for high in [low, min(low + 3, 255), 255] {
      span = sparse.span(1, u8(low), u8(high))
      expect span.first == 1 + middle.count(label => label < low)
      expect span.count == middle.count(label => low <= label <= high)
      expect span.count == 0
        or (span.has_low, span.has_high) == (middle.has(u8(low)), middle.has(u8(high)))
    }
  }
}
