// Measures the filter's size, speed and false alarms on ten million made-up events.
import tremor { Filter }
import unicode
import ./catalog { Kind, minute, second }
import ./measure { Range, timed }

const event_count = 10_000_000
const query_count = 1_000_000

fn main() {
  for kind in Kind.all {
    times = catalog.make(kind, event_count, minute, seed: 1)
    Console.print("== {event_count.with_commas()} events, one a minute on average: {kind.name}")
    for extra_bits in [0, tremor.default_extra_bits, 8] { report(times, extra_bits) }
  }
}

fn report(times: [Int], extra_bits: tremor.ExtraBits) {
  (built, build_time) = timed(() => tremor.build(times, extra_bits))
  saved = built.save()
  (filter, load_time) = timed(() => tremor.load(saved))
  Console.print(
    "{extra_bits} extra bits: built in {build_time.ms()} ms, loaded in {load_time.ms()} ms"
  )
  Console.print(
    "bytes an event: {per_event(saved.size)} saved, {per_event(filter.memory_size())} in memory"
  )

  anywhere = [("an instant", 0), ("a second", second), ("a minute", minute)]
  var rows: List<List<Text>> = [["range", "false alarms", "missed", "filter", "sorted list"]]
  for (name, length) in anywhere {
    rows.push(row_for(name, filter, times, measure.ranges_anywhere(times, query_count, length)))
  }

  for (name, delay) in [("1 s", second), ("1 ms", second / 1000)] {
    ranges = measure.ranges_after_events(times, query_count, delay, second)
    rows.push(row_for("a second, {name} after an event", filter, times, ranges))
  }

  Console.print(unicode.format_table(rows, [:left, :right, :right, :right, :right]))
}

fn row_for(name: Str, filter: Filter, times: [Int], ranges: [Range]) -> List<Text> {
  (answers, filter_time) = timed(() => measure.ask_filter(filter, ranges))
  (truths, list_time) = timed(() => measure.ask_list(times, ranges))
  tally = measure.tally_of(answers, truths)
  rate = "{tally.false_alarm_percent().to_fixed(2)}%"
  [name, rate, "{tally.missed}", per_query(filter_time), per_query(list_time)]
}

fn per_event(bytes: Int) -> Text { (F64(bytes) / F64(event_count)).to_fixed(2) }

fn per_query(total: Duration) -> Text { "{total.micros() * 1000 / query_count} ns" }
