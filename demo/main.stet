// An archive with a file for each station's year. It keeps a saved filter beside each file, and
// only opens those that might have a tremor in the minute that it's asked about.
import random
import time
import tremor

const station_count = 200
const events_per_station = 5000

// `times` stands for what's slow to open. They're microseconds since 1970, in order.
data StationFile { name: Text, times: List<Int>, saved_filter: List<u8> }

fn main() {
  archive = List.filled_by(station_count, number => made_up_file(number))
  filter_bytes = archive.sum(file => file.saved_filter.size)
  event_count = archive.sum(file => file.times.size)
  Console.print("{event_count.with_commas()} events in {archive.size} files")
  Console.print("{filter_bytes.with_commas()} bytes of filters")

  from = moment("2026-03-11T05:46:00Z")
  search(archive, from, from + 1m)
}

fn search(archive: [StationFile], from: Moment, to: Moment) {
  Console.print("From {from} to {to}:")
  var unopened = 0
  for file in archive {
    filter = tremor.load(file.saved_filter)
    if not filter.might_hold(from.micros(), to.micros()) {
      unopened += 1
      continue
    }

    found = file.times.count(micros => from.micros() <= micros <= to.micros())
    outcome = if found == 0 { "a false alarm" } else { found.with_noun("tremor", "tremors") }
    Console.print("  opened {file.name}: {outcome}")
  }

  Console.print("{unopened.with_noun("file", "files")} stayed unopened")
}

fn made_up_file(number: Int) -> StationFile {
  start = moment("2026-01-01T00:00:00Z")
  end = moment("2027-01-01T00:00:00Z")
  var rng = random.new(number)
  var times = List.filled_by(events_per_station, _ => rng.between(start.micros(), end.micros()))
  times.sort()
  StationFile {
    name: "station-{number.zero_pad(3)}",
    times,
    saved_filter: tremor.build(times).save(),
  }
}

fn moment(text: Str) -> Moment { time.parse(text) else panic("the demo's dates are valid") }
