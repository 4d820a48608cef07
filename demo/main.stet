// An archive with a file for each station's year. It keeps one saved index of them all, and only
// opens the files that the index can't rule out for the minute that it's asked about.
import random
import time
import tremor/index { Index, Listed }

const station_count = 200
const events_per_station = 5000

// `times` stands for what's slow to open. They're microseconds since 1970, in order.
data StationFile { name: Text, times: List<Int> }

// A real archive would use something that's quick to find out, such as the file's size and date.
fn StationFile.stamp(self) -> Text { "{@times.size} events" }

fn main() {
  var archive = List.filled_by(station_count, number => made_up_file(number))
  var built = Index.new()
  for file in archive { built.put(file.name, file.stamp(), file.times) }

  saved = built.save()
  event_count = archive.sum(file => file.times.size)
  Console.print("{event_count.with_commas()} events in {archive.size} files")
  Console.print("{saved.size.with_commas()} bytes of index")

  var loaded = Index.load(saved)
  from = moment("2026-03-11T05:46:00Z")
  search(archive, loaded, from, from + 1m)

  Console.print("\nA station records a tremor, and another is set up. The index isn't told.")
  quake = moment("2027-01-01T00:00:30Z")
  previous_stamp = archive[7].stamp()
  archive[7].times.push(quake.micros())
  archive.push(made_up_file(station_count))
  search(archive, loaded, quake - 30s, quake + 30s)

  Console.print("\nThe index is given just the new time, and the new file.")
  loaded.append(archive[7].name, previous_stamp, archive[7].stamp(), [quake.micros()])
  newest = archive[station_count]
  loaded.put(newest.name, newest.stamp(), newest.times)
  search(archive, loaded, quake - 30s, quake + 30s)
}

fn search(archive: [StationFile], known: Index, from: Moment, to: Moment) {
  Console.print("From {from} to {to}:")
  listing = archive.map(file => Listed { name: file.name, stamp: file.stamp() })
  to_open = known.search(from.micros(), to.micros(), listing)
  for wanted in to_open {
    file =
      archive.first_where(it => it.name == wanted.name) else panic("only listed files are found")
    found = file.times.count(micros => from.micros() <= micros <= to.micros())
    Console.print("  opened {file.name} ({wanted.reason}): {found.with_noun("tremor", "tremors")}")
  }

  Console.print("{(archive.size - to_open.size).with_noun("file", "files")} stayed unopened")
}

fn made_up_file(number: Int) -> StationFile {
  start = moment("2026-01-01T00:00:00Z")
  end = moment("2027-01-01T00:00:00Z")
  var rng = random.new(number)
  var times = List.filled_by(events_per_station, _ => rng.between(start.micros(), end.micros()))
  times.sort()
  StationFile { name: "station-{number.zero_pad(3)}", times }
}

fn moment(text: Str) -> Moment { time.parse(text) else panic("the demo's dates are valid") }
