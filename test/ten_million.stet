// Holds the filter to the spec's figures, on ten million events and a million ranges.
import tremor
import ../bench/catalog { Kind, minute, second }
import ../bench/measure
import ./targets

const event_count = 10_000_000
const query_count = 1_000_000

fn main() {
  // A trie's shape depends on where the usual gap falls in a byte. The first of these gaps gives
  // about the most false alarms, the second about the largest saved filter, and the third about
  // the largest in memory.
  for kind in Kind.all {
    for mean_gap in [4 * second, minute, 90 * second] {
      Console.print("{kind.name}, {mean_gap / second} s apart")
      check_catalog(catalog.make(kind, event_count, mean_gap, seed: 2), mean_gap)
    }
  }
}

fn check_catalog(times: [Int], mean_gap: Int) {
  ranges = measure.ranges_anywhere(times, query_count, mean_gap / 4)
  start = Clock.monotonic()
  filter = tremor.build(times)
  answers = measure.ask_filter(filter, ranges)
  elapsed = Clock.monotonic() - start
  check_and_print(elapsed < 10s, "building and asking took {elapsed}")

  saved = filter.save()
  bytes_each = F64(max(saved.size, filter.memory_size())) / F64(event_count)
  check_and_print(bytes_each < 2.25, "an event takes {bytes_each.to_fixed(2)} bytes")

  tally = measure.tally_of(answers, measure.ask_list(times, ranges))
  check_and_print(tally.missed == 0, "{tally.missed} ranges were wrongly called empty")
  check_and_print(
    tally.false_alarm_percent() < 3.0,
    "{tally.false_alarm_percent().to_fixed(2)}% false alarms",
  )

  reloaded = tremor.load(saved)
  check_and_print(
    measure.ask_filter(reloaded, ranges) == answers,
    "a reloaded filter's answers are the same",
  )
  check_and_print(times.all(time => reloaded.might_hold(time, time)), "every event is found")
}

fn check_and_print(is_met: Bool, what: Str) {
  targets.check(is_met, what)
  Console.print("  ok: {what}")
}
