// Times lone filters, with no index: one for a large catalog, and one for each of a year's station
// files, which are asked together. Each is built, saved, reloaded and asked, ten times over.
import random
import tremor { Filter }
import ./catalog { day, minute, second }
import ./measure { Range }

const rounds = 10
const catalog_events = 10_000_000
const catalog_queries = 1_000_000
const station_count = 2000
const station_events = 5000
const station_searches = 1000

// The time that each part has taken so far, and counts that two builds can be compared by.
data Totals {
  build: Duration = 0s,
  save: Duration = 0s,
  load: Duration = 0s,
  ask: Duration = 0s,
  alarms: Int = 0,
  saved_bytes: Int = 0,
  memory_bytes: Int = 0,
}

fn main() {
  whole = [catalog.make(:aftershocks, catalog_events, minute, seed: 1)]
  stations = List.filled_by(station_count, number => {
    catalog.make(:aftershocks, station_events, 365 * day / station_events, seed: 2 + number)
  })

  queries = mixed_ranges(whole, catalog_queries)
  searches = mixed_ranges(stations, station_searches)
  var catalog_totals = Totals {}, station_totals = Totals {}
  start = Clock.monotonic()
  for _ in 0..rounds {
    work(whole, queries, edit catalog_totals)
    work(stations, searches, edit station_totals)
  }

  elapsed = Clock.monotonic() - start
  report("catalog", catalog_totals, catalog_events)
  report("stations", station_totals, station_count * station_events)
  Console.print("{rounds} rounds in {elapsed.ms()} ms")
}

fn work(files: [List<Int>], ranges: [Range], edit totals: Totals) {
  var filters = List<Filter>()
  for times in files {
    start = Clock.monotonic()
    built = tremor.build(times)
    built_at = Clock.monotonic()
    saved = built.save()
    saved_at = Clock.monotonic()
    filter = tremor.load(saved)
    totals.load += Clock.monotonic() - saved_at
    totals.save += saved_at - built_at
    totals.build += built_at - start
    totals.saved_bytes += saved.size
    totals.memory_bytes += filter.memory_size()
    filters.push(filter)
  }

  start = Clock.monotonic()
  for range in ranges {
    totals.alarms += filters.count(filter => filter.might_hold(range.from, range.to))
  }

  totals.ask += Clock.monotonic() - start
}

// Every other range starts within a minute of an event, and the rest anywhere. They last from a
// second to an hour, with as many in each doubling of that length as in the next.
fn mixed_ranges(files: [List<Int>], count: Size) -> List<Range> {
  var rng = random.new(count)
  List.filled_by(count, index => {
    times = files[rng.below(files.size)]
    from = if index % 2 == 0 {
      rng.between(times[0], times[times.size - 1])
    } else {
      times[rng.below(times.size)] + rng.between(-minute, minute)
    }

    length = F64(second) * F64(3600).pow(rng.float())
    Range { from, to: from + (length.to_int() else panic("a range is at most an hour")) }
  })
}

fn report(name: Str, totals: Totals, event_count: Int) {
  Console.print(
    "{name}, a round: build {per_round(totals.build)}, save {per_round(totals.save)}, "
      + "load {per_round(totals.load)}, ask {per_round(totals.ask)}"
  )
  Console.print(
    "  {totals.alarms} alarms, and bytes an event: {per_event(totals.saved_bytes, event_count)} "
      + "saved, {per_event(totals.memory_bytes, event_count)} in memory"
  )
}

fn per_round(total: Duration) -> Text {
  "{(total.float_seconds() * 1000.0 / F64(rounds)).to_fixed(1)} ms"
}

fn per_event(bytes: Int, event_count: Int) -> Text {
  (F64(bytes) / F64(rounds * event_count)).to_fixed(2)
}
