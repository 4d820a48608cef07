// Measures an index's size, speed and false alarms, with files that were put whole or that grew.
import tremor/index { Index, Listed }
import ./catalog { day, minute, second }
import ./growth
import ./measure { timed }

const station_count = 2000
const station_events = 5000
const long_events = 1_000_000

fn main() {
  stations = List.filled_by(station_count, number => {
    catalog.make(:aftershocks, station_events, 365 * day / station_events, seed: 2 + number)
  })

  Console.print("== 2,000 files of 5,000 events over a year, put whole")
  report(stations, 1000, put_whole)
  Console.print("== The same, appended one at a time")
  report(stations, 1000, growth.grow)
  Console.print("== One file of a million events, one a minute, appended one at a time")
  report([catalog.make(:aftershocks, long_events, minute, seed: 1)], 1_000_000, growth.grow)
}

fn put_whole(edit archive: Index, name: Str, times: [Int]) -> Listed {
  archive.put(name, "whole", times)
  Listed { name, stamp: "whole" }
}

fn report<E>(
  files: [List<Int>],
  search_count: Size,
  add: fn(edit Index, Str, [Int]) -> Listed fails E,
) {
  var built = Index.new(), listing = List<Listed>()
  (_, add_time) = timed(() => {
    for number, times in files { listing.push(add(edit built, "station-{number}", times)) }
  })

  (saved, save_time) = timed(() => built.save())
  (archive, load_time) = timed(() => Index.load(saved))
  ranges = measure.ranges_anywhere(files[0], search_count, second)
  (found, search_time) =
    timed(() => ranges.sum(range => archive.search(range.from, range.to, listing).size))

  var empty = 0, false_alarms = 0
  for number, times in files {
    tally = growth.tally(archive, listing[number], times, ranges)
    empty += tally.empty
    false_alarms += tally.false_alarms
  }

  bytes_each = F64(saved.size) / F64(files.sum(times => times.size))
  Console.print(
    "added in {add_time.ms()} ms, saved in {save_time.ms()} ms, loaded in {load_time.ms()} ms"
  )
  Console.print(
    "{search_count.with_commas()} searches found {found.with_commas()} files in {search_time.ms()} ms"
  )
  Console.print("{bytes_each.to_fixed(2)} bytes an event, saved")
  Console.print(
    "{(100.0 * F64(false_alarms) / F64(empty)).to_fixed(2)}% of empty seconds are false alarms"
  )
}
