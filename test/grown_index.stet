// Holds an index whose files gain and lose an event at a time to the figures in README.md.
import tremor/index { Index }
import ../bench/catalog { Kind, day, minute, second }
import ../bench/growth
import ../bench/measure { timed }
import ./targets { check }

fn main() {
  // A trie's shape depends on where the usual gap falls in a byte, so this tries two bytes' worth.
  var gap = second
  while gap < day {
    for kind in Kind.all {
      check_growth(
        "{kind.name}, {gap / second} s apart",
        catalog.make(kind, 6000, gap, seed: 3),
        gap,
      )
    }

    check_growth("exactly {gap / second} s apart", List.filled_by(6000, at => at * gap), gap)
    gap += gap / 8
  }

  check_long_file()
  check_long_window()
  check_first_trim()
  check_many_files()
}

// The size is checked after each append from the 5,000th, as it peaks just before a new segment.
fn check_growth(what: Str, times: [Int], mean_gap: Int) {
  var archive = Index.new()
  file = growth.grow(edit archive, "F", times[..4999])
  for count in 5000..=times.size {
    archive.append("F", file.stamp, file.stamp, [times[count - 1]])
    size = archive.save().size
    check(size <= 3 * count, "{what}: {count} events take {size} bytes")
  }

  check_answers(what, archive, file, times, mean_gap)
  check_window(what, times, grown_count: 5000, mean_gap)
}

// The file grows to `grown_count` events, and from then on keeps its latest 5,000.
fn check_window(what: Str, times: [Int], grown_count: Size, mean_gap: Int) {
  var archive = Index.new()
  file = growth.grow(edit archive, "F", times[..grown_count])
  for at in grown_count..times.size {
    growth.slide(edit archive, file, times[at], times[at - 4999])
    size = archive.save().size
    check(size <= 15_000, "{what}: the latest 5,000 of {at + 1} events take {size} bytes")
  }

  check_answers("{what}, trimmed", archive, file, times.last_items(5000), mean_gap)
}

fn check_answers(what: Str, archive: Index, file: index.Listed, times: [Int], mean_gap: Int) {
  at_events =
    growth.tally(archive, file, times, times.map(time => measure.Range { from: time, to: time }))
  tally = growth.tally(archive, file, times, measure.ranges_anywhere(times, 100_000, mean_gap / 10))
  check(at_events.missed + tally.missed == 0, "{what}: a range was wrongly called empty")
  rate = tally.false_alarm_percent()
  check(rate < 4.0, "{what}: {rate.to_fixed(2)}% false alarms")
}

fn check_long_file() {
  times = catalog.make(:aftershocks, 1_000_000, minute, seed: 3)
  var archive = Index.new()
  (file, elapsed) = timed(() => growth.grow(edit archive, "F", times))
  check(elapsed < 10s, "a million appends took {elapsed}")
  saved = archive.save()
  check(saved.size <= 3 * times.size, "a million events take {saved.size} bytes")
  check_answers("a million events", Index.load(saved), file, times, minute)
}

fn check_long_window() {
  times = catalog.make(:aftershocks, 1_005_000, minute, seed: 3)
  var archive = Index.new()
  file = growth.grow(edit archive, "F", times[..5000])
  (_, elapsed) = timed(() => {
    for at in 5000..times.size {
      growth.slide(edit archive, file, times[at], times[at - 4999])
    }
  })

  check(elapsed < 10s, "a million appends and trims took {elapsed}")
  saved = archive.save()
  check(saved.size <= 15_000, "the latest 5,000 of a million events take {saved.size} bytes")
  check_answers("a million trims", Index.load(saved), file, times.last_items(5000), minute)
}

// A file that grows for 600 days has longer segments by the time that it's first trimmed.
fn check_first_trim() {
  gap = 600 * day / 100_000
  times = catalog.make(:steady, 106_000, gap, seed: 3)
  check_window("first trimmed at 100,000 events", times, grown_count: 100_000, gap)
}

fn check_many_files() {
  var archive = Index.new()
  times_of =
    List.filled_by(2000, number => catalog.make(:steady, 5000, 365 * day / 5000, seed: number))
  var listing = List<index.Listed>()
  for number, times in times_of {
    listing.push(growth.grow(edit archive, "station-{number}", times))
  }

  ranges = measure.ranges_anywhere(times_of[0], 1000, minute)
  (found, elapsed) =
    timed(() => ranges.sum(range => archive.search(range.from, range.to, listing).size))
  check(elapsed < 10s, "1,000 searches of 2,000 files took {elapsed}")
  needed = times_of.sum(times => measure.ask_list(times, ranges).count(is_held => is_held))
  check(
    needed <= found < needed + 80_000,
    "they found {found} files, of which {needed} had a tremor",
  )
}
