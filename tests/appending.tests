import tremor { ExtraBits }
import tremor/index { AppendError, Index }
import ../bench/growth { grow }
import ./archives { might_hold, search, three_files }
import ./model
import ./samples { Gaps }

test "an append adds times and changes the stamp" {
  var archive = three_files()
  archive.append("A", "a1", "a2", [9_000_000, 15_000_000])
  expect search(archive, "A a2", 52_000, 52_000) == "A might hold"
  expect search(archive, "A a2", 15_000_000, 15_000_000) == "A might hold"
  expect search(archive, "A a2", 15_000_001, Int.max_value()) == ""
  expect search(archive, "A a1", 15_000_001, Int.max_value()) == "A stale"
}

test "an append with no times changes only the stamp" {
  var archive = three_files()
  archive.append("A", "a1", "a2", [])
  archive.append("C", "c1", "c2", [])
  expect search(archive, "A a1, A a2, C c2", 1000, 1000) == "A stale, A might hold"
}

test "an append is refused with the first reason that applies, and changes nothing" {
  var archive = three_files()
  archive.append("A", "a1", "a2", [9_000_000, 15_000_000])
  saved = archive.save()
  expect archive.append("D", "d1", "d2", [2, 1]) fails :unknown_name
  expect archive.append("A", "a1", "a3", [2, 1]) fails :wrong_stamp
  expect archive.append("A", "a2", "a3", [2, 1]) fails :out_of_order(1)
  expect archive.append("A", "a2", "a3", [14_999_999, 16_000_000]) fails :before_last
  expect archive.append("B", "b1", "b2", [29_999_999]) fails :before_last
  expect search(archive, "A a2, D d2", 15_000_001, Int.max_value()) == "D not indexed"
  expect archive.save() == saved
  expect "{AppendError.out_of_order(1)}"
    == "the new time at position 1 is earlier than the one before it"
}

fn expect_sound_growth(times: [Int], extra_bits: ExtraBits, put_count: Size, batch_size: Size) {
  var archive = Index.new(extra_bits)
  file = grow(edit archive, "F", times, put_count, batch_size)
  (first, last) = (times[0], times[times.size - 1])
  samples.each_range(samples.critical_instants(times, []), (from, to) => {
    answer = might_hold(archive, file.stamp, from, to)
    truth = model.list_holds(times, from, to)
    expect answer or not truth
    if extra_bits == 56 or to < first or from > last { expect answer == truth }
  })
}

test "a grown file hides no tremor, and is exact at its ends or with every bit kept" {
  (scale, extra_bits) = each((1, 4), (12, 0), (44, 4), (44, 56), (50, 56))
  (put_count, batch_size) = each((0, 1), (1, 255), (300, 256), (7, 100), (2, 900))
  times = samples.bursts(scale, 900, scale)
  expect_sound_growth(times, extra_bits, put_count, batch_size)
}

// Each time comes 100 times, so segments end among equal times.
test "a grown file whose times repeat hides no tremor, and is exact at its ends" (
  first: Int,
  gaps: Gaps,
  extra_bits: ExtraBits,
) {
  times = samples.times_from(first, gaps).flat_map(time => List.filled(100, time))
  expect_sound_growth(times, extra_bits, put_count: gaps.size, batch_size: 43)
}

test "a file's last time is known exactly, whether or not it's in a segment yet" {
  times = List.filled_by(each(1, 255, 256, 257, 512), at => at << 40)
  last = times[times.size - 1]
  var archive = Index.new(0)
  file = grow(edit archive, "F", times)
  expect archive.append("F", file.stamp, "", [last - 1]) fails :before_last
  archive.append("F", file.stamp, "", [last, last])
}

test "appended times are exact until the 256th packs them into a segment" {
  var archive = Index.new()
  archive.put("F", "1", [])
  for at in 0..255 { archive.append("F", "1", "1", [60_000 * at]) }
  expect search(archive, "F 1", 60_001, 60_002) == ""
  archive.append("F", "1", "1", [15_300_000])
  expect search(archive, "F 1", 60_001, 60_002) == "F might hold"
  expect search(archive, "F 1", 80_000, 100_000) == ""
}

// The trim leaves few segments, and so more times waiting than would now make another.
fn long_then_trimmed() -> Index {
  var archive = Index.new(4)
  file = grow(edit archive, "F", List.filled_by(100_000, at => 60_000 * at))
  archive.trim("F", file.stamp, "2", 5_700_000_000)
  archive
}

test "an append with no times adds no false alarm to a long file that was trimmed" {
  var archive = long_then_trimmed()
  expect search(archive, "F 2", 5_999_880_001, 5_999_881_000) == ""
  archive.append("F", "2", "3", [])
  expect search(archive, "F 3", 5_999_880_001, 5_999_881_000) == ""
}

test "an append with no times changes no answer in a long, trimmed file that was reloaded" {
  before = Index.load(long_then_trimmed().save())
  var after = copy before
  after.append("F", "2", "3", [])
  for time in 5_700_000_000..6_000_000_000 by 60_000 {
    expect might_hold(after, "3", time + 1, time + 1000)
      == might_hold(before, "2", time + 1, time + 1000)
    expect might_hold(after, "3", time, time)
    expect search(after, "F 2", time + 1, time + 1000) == "F stale"
  }
}
