import ../tremor { ExtraBits }

fn segment_of(times: [Int], extra_bits: ExtraBits) -> Segment {
  Segment.new(tremor.build(times, extra_bits).events else panic("a segment has events"))
}

test "a trim moves the start to the first time that can't be ruled out, and never back" {
  // With no extra bits, the second event stands for 0x500 to 0x5ff.
  (extra_bits, instant, start) = each((56, 1, 0x550), (0, 0x100, 0x500), (0, 0x551, 0x551))
  var trimmed = segment_of([0, 0x550, 0x900], extra_bits)
  trimmed.trim(instant)
  trimmed.trim(-1)
  expect trimmed.start == start
  expect not trimmed.might_hold(0, start - 1) and trimmed.might_hold(0, start)
}

test "a segment can be trimmed when its events are as far apart as times go" {
  var trimmed = segment_of([Int.min_value(), -1, Int.max_value()], 56)
  trimmed.trim(Int.min_value() + 1)
  expect trimmed.start == -1
  trimmed.trim(0)
  expect trimmed.start == Int.max_value()
}

test "a segment is read back with its start" {
  var trimmed = segment_of([-900, -500, -20], 56), saved = List<u8>()
  start = each(-900, -500, -20)
  trimmed.trim(start)
  trimmed.write(edit saved)

  var input = cursor.new(saved)
  expect Segment.read(edit input).start == start
  expect input.is_at_end()
}
