test "seek stays inside its node, however wide that is" {
  width = each(1, 2, 31, 32, 33, 64, 65, 128)
  middle = List.filled_by(width, index => u8(2 * index))
  var starts = Bits.zeros(0)
  for edge in 0..width + 2 { starts.push(edge <= 1 or edge == width + 1) }
  sparse = Sparse.new(concat([[u8(200)], middle, [u8(255)]]), starts)

  expect sparse.edges_of(1) == (1, width + 1)
  for label in 0..256 {
    expected = (1 + middle.count(other => other < label), middle.has(u8(label)))
    expect sparse.seek(1, width + 1, u8(label)) == expected
  }
}
