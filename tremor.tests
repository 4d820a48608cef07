test "a tremor on either endpoint counts" {
  filter = build([100, 150, 200])
  expect filter.might_hold(150, 160) and filter.might_hold(140, 150)
  expect not filter.might_hold(101, 149) and not filter.might_hold(151, 199)
}

test "a range's instants can come in either order" {
  filter = build([100, 150, 200])
  expect filter.might_hold(160, 140) and not filter.might_hold(149, 101)
}

test "a file with no events holds nothing" {
  expect not build([]).might_hold(Int.min_value(), Int.max_value())
}

test "there are no false alarms before the first event or after the last" {
  filter = build([1 << 60, (1 << 60) + (1 << 40)])
  expect not filter.might_hold(0, (1 << 60) - 1)
  expect not filter.might_hold((1 << 60) + (1 << 40) + 1, Int.max_value())
}

test "times may repeat" {
  filter = build([7, 7, 7])
  expect filter.might_hold(7, 7) and not filter.might_hold(8, 9)
}

test "times that are out of order are refused" {
  expect build([1, 5, 5, 4, 2]) fails OutOfOrder { index: 3 }
  expect "{OutOfOrder { index: 3 }}" == "the time at index 3 is earlier than the one before it"
}

test "a large file's first time that's out of order is reported, whichever piece it's in" {
  index = each(1, 8191, 8192, 8193, 16_384, 19_999)
  var times = List.filled_by(20_000, at => at << 20)
  times[19_999] = 0
  times[index] = each(Int.min_value(), times[index - 1] - 1)
  expect build(times) fails OutOfOrder { index }
}

test "a filter's size in memory is little more than its saved size" {
  filter = build(List.filled_by(20_000, index => index * index * 977))
  saved_size = filter.save().size
  expect saved_size < filter.memory_size() < saved_size * 11 / 10
  expect load(filter.save()).memory_size() == filter.memory_size()
  expect build([]).memory_size() == 0
}
