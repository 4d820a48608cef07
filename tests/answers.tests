import tremor { ExtraBits }
import ./model
import ./plain_writer
import ./samples { Gaps }

fn expect_right_answers(times: [Int], extra_bits: ExtraBits) {
  filter = tremor.build(times, extra_bits)
  reloaded = tremor.load(filter.save())
  stretches = model.stretches_of(times, extra_bits)
  samples.each_range(samples.critical_instants(times, stretches), (from, to) => {
    answer = filter.might_hold(from, to)
    expect answer or not model.list_holds(times, from, to)
    expect answer == model.touches(stretches, from, to)
    expect reloaded.might_hold(from, to) == answer
  })
}

test "a range that holds a tremor is never called empty" (
  times: List<Int>,
  extra_bits: ExtraBits,
  from: Int,
  to: Int,
) {
  filter = tremor.build(times.sorted(), extra_bits)
  for time in times {
    expect filter.might_hold(time, time)
    expect filter.might_hold(from, time) and filter.might_hold(time, to)
    expect filter.might_hold(min(from, time), max(to, time))
  }
}

test "a few events get the model's answers" (first: Int, gaps: Gaps, extra_bits: ExtraBits) {
  expect_right_answers(samples.times_from(first, gaps), extra_bits)
}

test "thousands of events get the model's answers" {
  scale = each(1, 5, 8, 12, 27, 50)
  expect_right_answers(samples.bursts(scale, 3000, scale), each(0, 4, 11))
}

// These fill their top levels, which makes those dense.
test "evenly busy files get the model's answers" {
  gap = each(1, 3, 1000, 5000, 1 << 48)
  times = List.filled_by(6000, index => (index - 3000) * gap + (index * index) % gap)
  expect_right_answers(times, each(0, 5))
}

// Their nodes below the front are wide, and a few slots have a leaf or nothing.
test "a file with a directory gets the model's answers" {
  expect_right_answers(samples.wide_nodes(each(0, 24)), each(0, 4))
}

// These are cut off above the level where searches start.
test "lone events between busy times get the model's answers" {
  busy = List.filled_by(9000, index => index * 263 + index * index % 200)
  lone = [0x30_1234, 0x31_ffff, 0x32_0000, 0x70_8000, 0xff_ffff]
  times = each(busy + lone, busy + lone[..1].list(), (busy + lone).map(time => time << 30))
  expect_right_answers(times, each(0, 4, 9, 56))
}

// Which levels are dense is up to the release that saved a file.
test "a file gets the model's answers, wherever its dense levels end" {
  scale = each(5, 20, 44)
  dense_levels = each(0..=4)
  times = samples.bursts(scale, 600, scale)
  filter = tremor.load(plain_writer.saved_of(times, 4, shape => shape.depth < dense_levels))
  stretches = model.stretches_of(times, 4)
  samples.each_range(samples.critical_instants(times, stretches), (from, to) => {
    expect filter.might_hold(from, to) == model.touches(stretches, from, to)
  })
}

test "every set of some awkward times gets the model's answers" {
  awkward = [Int.min_value(), Int.min_value() + 1, -256, -1, 0, 255, 256, 65_535, Int.max_value()]
  extra_bits = each(0, 4, 56)
  for chosen in 0..1 << awkward.size {
    var times = List<Int>()
    for index, time in awkward {
      if (chosen >> index) & 1 == 1 { times.push(time) }
    }

    expect_right_answers(times, extra_bits)
  }
}

test "with every bit kept, there are no false alarms" (first: Int, gaps: Gaps) {
  times = samples.times_from(first, gaps)
  filter = tremor.build(times, 56)
  samples.each_range(samples.critical_instants(times, []), (from, to) => {
    expect filter.might_hold(from, to) == model.list_holds(times, from, to)
  })
}
