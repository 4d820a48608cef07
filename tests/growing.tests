// Files that grow an event at a time, in an index that's saved and loaded as they do.
import random
import tremor/index { Index }
import ../bench/growth { grow }
import ./archives { might_hold }
import ./model

const minute = 60_000_000_000
const year = 365 * 24 * 60 * minute

test "with every bit kept, a grown file has no false alarms" {
  times = List.filled_by(10_000, at => 10 * at)
  var archive = Index.new(56)
  file = grow(edit archive, "F", times, reload_every: 333)
  for time in times {
    expect might_hold(archive, file.stamp, time, time)
    expect not might_hold(archive, file.stamp, time + 1, time + 9)
  }
}

test "a year that's saved after each of 5,000 appends is small, and has few false alarms" {
  set_time_limit(120s)
  var rng = random.new(8), archive = Index.new()
  times = List.filled_by(5000, _ => 57 * year + rng.below(year)).sorted()
  file = grow(edit archive, "F", times, reload_every: 1)
  expect archive.save().size <= 15_000
  expect times.all(time => might_hold(archive, file.stamp, time, time))

  empty = List
    .filled_by(20_000, _ => 57 * year + rng.below(year - minute))
    .filter(from => not model.list_holds(times, from, from + minute))
  expect 100 * empty.count(from => might_hold(archive, file.stamp, from, from + minute))
    < 4 * empty.size
}

test "a file that keeps its latest 5,000 events stays small, and isn't opened for the others" {
  set_time_limit(120s)
  var rng = random.new(7), archive = Index.new(), stamp = "0"
  times = List.filled_by(100_000, _ => 57 * year + rng.below(600 * 24 * 60 * minute)).sorted()
  expect Set.of(times).size == times.size

  archive.put("F", stamp, [])
  for at, time in times {
    archive.append("F", stamp, "gained {at}", [time])
    stamp = "gained {at}"
    if at >= 5000 {
      archive.trim("F", stamp, "lost {at}", times[at - 4999])
      stamp = "lost {at}"
    }
  }

  expect archive.save().size <= 15_000
  expect times[95_000..].all(time => might_hold(archive, stamp, time, time))
  expect not times[..95_000].any(time => might_hold(archive, stamp, time, time))
}
