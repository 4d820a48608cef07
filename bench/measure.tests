test "a plain list counts both endpoints" {
  ranges = [(1, 9), (1, 10), (10, 10), (11, 19), (20, 30), (21, 30)].map(((from, to)) => Range {
    from,
    to,
  })

  expect ask_list([10, 20], ranges) == [false, true, true, false, true, false]
}

test "false alarms are a share of the empty ranges" {
  tally =
    tally_of([true, false, true, false, false, false], [true, true, false, false, false, false])
  expect tally == Tally { empty: 4, false_alarms: 1, missed: 1 }
  expect tally.false_alarm_percent() == 25.0
}
