import tremor { ExtraBits }
import tremor/index { AppendError, Index, TrimError }
import ../bench/growth { grow }
import ./archives { might_hold, search }
import ./model
import ./samples { Gaps }

// A has dropped its first two events. A test that calls this runs with and without a reload.
fn trimmed_once() -> Index {
  var archive = Index.new()
  archive.put("A", "a1", [1000, 52_000, 52_400, 9_000_000])
  archive.put("B", "b1", [1000, 2000])
  archive.trim("A", "a1", "a2", 52_400)
  if each(false, true) { Index.load(archive.save()) } else { archive }
}

test "a trim drops the events before its instant, and changes the stamp" {
  archive = trimmed_once()
  expect search(archive, "A a2, B b1", 0, 52_399) == "B might hold"
  expect search(archive, "A a2, B b1", 52_400, 52_400) == "A might hold"
  expect search(archive, "A a2, B b1", 9_000_000, 1000) == "A might hold, B might hold"
  expect search(archive, "A a1", 0, 52_399) == "A stale"
}

test "a trim is refused with the first reason that applies, and changes nothing" {
  var archive = trimmed_once()
  saved = archive.save()
  expect archive.trim("D", "d1", "d2", 0) fails :unknown_name
  expect archive.trim("A", "a1", "a3", 9_000_000) fails :wrong_stamp
  expect search(archive, "A a2", 52_400, 52_400) == "A might hold"
  expect archive.save() == saved
  expect "{TrimError.unknown_name}" == "the index has no file with this name"
  expect "{TrimError.wrong_stamp}" == "the previous stamp isn't the one that the index recorded"
}

test "a trim at an earlier instant brings nothing back" {
  var archive = trimmed_once()
  archive.trim("A", "a2", "a3", Int.min_value())
  expect search(archive, "A a3", 52_000, 52_000) == ""
  expect search(archive, "A a3", 52_400, 52_400) == "A might hold"
}

test "a trimmed file takes appends as before, and can be trimmed again" {
  var archive = trimmed_once()
  archive.trim("A", "a2", "a3", Int.min_value())
  expect archive.append("A", "a3", "a4", [8_999_999]) fails :before_last
  archive.append("A", "a3", "a4", [9_000_000, 15_000_000])
  archive.trim("A", "a4", "a5", 9_000_001)
  expect search(archive, "A a5", 0, 9_000_000) == ""
  expect search(archive, "A a5", 15_000_000, 15_000_000) == "A might hold"
}

test "putting a trimmed file again forgets its trim and its last time" {
  var archive = Index.new()
  archive.put("F", "1", [1000, 2000, 3000])
  archive.trim("F", "1", "2", 2000)
  archive.put("F", "3", [1000, 2000])
  expect search(archive, "F 3", 1000, 1000) == "F might hold"
  expect search(archive, "F 3", 2001, 3000) == ""
  expect archive.append("F", "3", "4", [1999]) fails :before_last
  expect "{AppendError.before_last}" == "a new time is earlier than the file's last"
  archive.append("F", "3", "4", [2500])
  expect search(archive, "F 4", 2500, 2500) == "F might hold"
}

test "a file with no events left is never opened, until it gains one" {
  var archive = trimmed_once()
  archive.trim("B", "b1", "b2", 2001)
  expect search(archive, "B b2", Int.min_value(), Int.max_value()) == ""
  archive.append("B", "b2", "b3", [3000])
  expect search(archive, "B b3", 0, 2999) == ""
  expect search(archive, "B b3", 3000, 3000) == "B might hold"
}

test "a file that a trim empties is like one put with no times, and can gain earlier ones" {
  var archive = Index.new(), fresh = Index.new()
  archive.put("F", "1", [1000, 2000, 2500])
  archive.trim("F", "1", "2", 1500)
  archive.append("F", "2", "3", List.filled(each(0, 1, 256), 3000))
  archive.trim("F", "3", "4", each(3001, Int.max_value()))
  fresh.put("F", "4", [])
  expect archive.save() == fresh.save()

  archive.append("F", "4", "5", [500])
  expect might_hold(archive, "5", 500, 500)
  expect not might_hold(archive, "5", 501, Int.max_value())
}

test "a trim with no event before its instant changes only the stamp" {
  var archive = Index.new()
  archive.put("F", "1", [1000, 52_000].first_items(each(0, 2)))
  archive.append("F", "1", "1", [60_000].first_items(each(0, 1)))
  saved = archive.save()
  archive.trim("F", "1", "2", 1000)
  archive.trim("F", "2", "1", Int.min_value())
  expect archive.save() == saved
}

test "with every bit kept, a trimmed file has no false alarms" {
  times = List.filled_by(10_000, at => 10 * at)
  var archive = Index.new(56)
  archive.put("F", "1", times)
  archive.trim("F", "1", "2", 50_005)
  expect not might_hold(archive, "2", 0, 50_009)
  for time in times[5001..] {
    expect might_hold(archive, "2", time, time)
    expect not might_hold(archive, "2", time + 1, time + 9)
  }
}

test "the events of one call give back their space when the last of them goes" {
  times = List.filled_by(10_300, at => at << 30)
  var archive = Index.new(), fresh = Index.new()
  archive.put("F", "1", times[..5000])
  archive.append("F", "1", "1", times[5000..10_000])
  fresh.put("F", "1", [])
  for time in times[10_000..] {
    archive.append("F", "1", "1", [time])
    fresh.append("F", "1", "1", [time])
  }

  archive.trim("F", "1", "1", times[9999] + 1)
  expect archive.save() == fresh.save()
}

// Grows a file, trims it at each instant in turn, and compares its answers with those that it gave
// before.
fn expect_sound_trims(
  times: [Int],
  extra_bits: ExtraBits,
  put_count: Size,
  batch_size: Size,
  instants: [Int],
) {
  var archive = Index.new(extra_bits)
  stamp = grow(edit archive, "F", times, put_count, batch_size).stamp
  var kept = times.list()
  for instant in instants {
    before = copy archive
    archive.trim("F", stamp, stamp, instant)
    kept.retain(time => time >= instant)
    samples.each_range(samples.critical_instants(times + [instant], []), (from, to) => {
      answer = might_hold(archive, stamp, from, to)
      truth = model.list_holds(kept, from, to)
      expect answer or not truth
      if extra_bits == 56 or to < instant { expect answer == truth }
      if answer { expect might_hold(before, stamp, from, to) }
    })
  }
}

test "a trim hides no tremor, adds no false alarm, and leaves none before its instant" {
  (scale, extra_bits) = each((1, 4), (12, 0), (44, 4), (50, 56))
  (put_count, batch_size) = each((0, 1), (300, 256), (600, 1))
  times = samples.bursts(scale, 600, scale)
  instants = [times[3] + 1, times[255], times[255] + 1, times[400] - 1, times[590], times[599] + 1]
  expect_sound_trims(times, extra_bits, put_count, batch_size, instants)
}

// Each time comes 100 times, so segments end among equal times.
test "a trim among times that repeat hides no tremor, and adds no false alarm" (
  first: Int,
  gaps: Gaps,
  extra_bits: ExtraBits,
) {
  distinct = samples.times_from(first, gaps)
  times = distinct.flat_map(time => List.filled(100, time))
  instants = samples.critical_instants(distinct, []).chunks(4).map(chunk => chunk[0])
  expect_sound_trims(times, extra_bits, put_count: gaps.size, batch_size: 43, instants: instants)
}
