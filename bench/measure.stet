// Compares a filter's answers with those of a plain sorted list.
import random
import tremor { Filter }

pub data Range { from: Int, to: Int }

pub data Tally { empty: Int = 0, false_alarms: Int = 0, missed: Int = 0 }

// The share of the empty ranges that weren't called empty.
pub fn Tally.false_alarm_percent(self) -> F64 { 100.0 * F64(@false_alarms) / F64(@empty) }

// Returns ranges that start anywhere between the first and last times.
pub fn ranges_anywhere(times: [Int], count: Size, length: Int) -> List<Range> {
  var rng = random.new(length)
  List.filled_by(count, _ => {
    from = rng.between(times[0], times[times.size - 1])
    Range { from, to: from + length }
  })
}

// Returns ranges that start `delay` after an event, which are the hardest for a filter to rule out.
pub fn ranges_after_events(times: [Int], count: Size, delay: Int, length: Int) -> List<Range> {
  var rng = random.new(delay)
  List.filled_by(count, _ => {
    from = times[rng.below(times.size)] + delay
    Range { from, to: from + length }
  })
}

pub fn ask_filter(filter: Filter, ranges: [Range]) -> List<Bool> {
  ranges.map(range => filter.might_hold(range.from, range.to))
}

pub fn ask_list(times: [Int], ranges: [Range]) -> List<Bool> {
  ranges.map(range => {
    times.get(times.partition_point(time => time < range.from)) is some(next) and next <= range.to
  })
}

pub fn tally_of(answers: [Bool], truths: [Bool]) -> Tally {
  require answers.size == truths.size

  var tally = Tally {}
  for index, answer in answers {
    if truths[index] {
      tally.missed += Int(not answer)
    } else {
      tally.empty += 1
      tally.false_alarms += Int(answer)
    }
  }

  tally
}

pub fn timed<T, E>(work: fn() -> T fails E) -> (T, Duration) fails E {
  start = Clock.monotonic()
  outcome = work()
  (outcome, Clock.monotonic() - start)
}
