// Returns none if the times from `start` to `end` are out of order.
fn groups_of(times: [Int], start: Size, end: Size) -> List<Group>? {
  var groups = List<Group>(), sorted_so_far = true
  for at in start..end by 64 {
    groups.push(group_at(times, times[0], at, edit sorted_so_far))
  }

  if sorted_so_far { groups } else { none }
}

fn forks_in(times: [Int]) -> List<u8> {
  groups = groups_of(times, 0, times.size) else panic("the times are sorted")
  groups.flat_map(group => group.forks.list())[..times.size].list()
}

test "forks, worked by hand" {
  // The paths are 00, 02 10 05, 02 10 06, 02 20, 03 00 and 03 01.
  times = [0, 0x02_1005, 0x02_1006, 0x02_1006, 0x02_2099, 0x03_00ff, 0x03_0100]
  expect forks_in(times) == [0x93, 0x31, 0x11, 0, 0x22, 0x32, 0x22]
}

test "repeats change no forks, even if they cross a group's ends" {
  repeats = each(2, 63, 64, 150)
  distinct = List.filled_by(70, index => index.pow(4) - 1000)
  expected = forks_in(distinct).flat_map(fork => concat([[fork], List.filled(repeats - 1, u8(0))]))
  expect forks_in(distinct.flat_map(time => List.filled(repeats, time))) == expected
}

test "a tile has each byte of each key" (first: i32, steps: List<u32>) {
  var times: List<Int> = [first]
  for step in steps.repeat(5) { times.push(times[times.size - 1] + Int(step) * 1_000_003) }
  groups = groups_of(times, 0, times.size) else panic("the times are sorted")
  for index, time in times {
    tile = groups[index / 64].tiles[index / 8 % 8]
    expect List.filled_by(8, byte => tile[8 * byte + index % 8])
      == u64(time - first).le_bytes().list()
  }
}

test "a time that's out of order is seen by its own piece, wherever it is" {
  for index in 1..200 {
    var times = List.filled_by(200, at => at)
    times[index] = Int.min_value()
    expect (groups_of(times, 0, 128) is none) == (index < 128)
    expect (groups_of(times, 128, 200) is none) == (index >= 128)
  }
}
