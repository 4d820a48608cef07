// What an index keeps of one file's times.
//
// A filter can't be added to, or merged with another, as it has cut its times off. So a file that
// grows is a row of segments, each of which is a filter's events. Its latest times wait in a plain
// list until there are enough of them for another segment.

part format/timeline

import ../model/forks
import ../tremor { ExtraBits, OutOfOrder }
import ./segment { Segment }

pub type Timeline { segments: List<Segment>, waiting: List<Int> }
  claim is_chronological(@segments, @waiting)

// No segment or waiting time starts before an earlier one ends.
spec fn is_chronological(segments: [Segment], waiting: [Int]) -> Bool {
  are_in_turn(segments) and is_sorted_pairwise(waiting) and every segment in segments {
    every time in waiting { segment.last() <= time }
  }
}

spec fn are_in_turn(segments: [Segment]) -> Bool {
  every late in 0..segments.size {
    every early in 0..late { segments[early].last() <= segments[late].start }
  }
}

// This is `is_sorted` in the form that the proofs here need, for any two times and not just
// neighbours.
spec fn is_sorted_pairwise(times: [Int]) -> Bool {
  every late in 0..times.size {
    every early in 0..late { times[early] <= times[late] }
  }
}

proof fn sorted_is_pairwise(times: [Int]) {
  require forks.is_sorted(times)
  claim is_sorted_pairwise(times)
}

pub spec fn Timeline.has_time(self, time: Int) -> Bool {
  @waiting.has(time) or any segment in @segments { segment.has_time(time) }
}

// The file's first time, or after a trim, an instant from the trim's up to that time.
pub spec fn Timeline.start(self) -> Int? { @segments.first()?.start else @waiting.first() }

// This is `might_hold`'s answer, with no search.
pub spec fn Timeline.raises_alarm(self, early: Int, late: Int) -> Bool {
  early <= late
    and ((any segment in @segments { segment.might_hold(early, late) })
      or any time in @waiting { early <= time <= late })
}

// A segment spends about 40 bytes on its ends and levels, and a time that waits takes 8. This size
// keeps their sum low for a file of 5,000 events.
const min_segment_size = 256

// Segments get longer as a file grows, since each has a few KB of overhead in memory. The next one
// waits for this many times for each that the file already has.
const segment_size_step = 8

pub fn Timeline.of(times: [Int], extra_bits: ExtraBits) -> Timeline fails OutOfOrder {
  claim fails == not times.is_sorted()
  claim if succeeds {
    every time in times { result.has_time(time) }
  }

  claim if succeeds {
    result.start() == times.first() and result.last() == times.last()
  }

  events = tremor.build(times, extra_bits).events else return Timeline { segments: [], waiting: [] }
  Timeline { segments: [Segment.new(events)], waiting: [] }
}

pub fn Timeline.last(self) -> Int? {
  claim every time: Int {
    if @has_time(time) { result is some(last) and time <= last }
  }

  @waiting.last() else @segments.last()?.last()
}

// Says whether some times that are in order can be appended.
pub fn Timeline.can_precede(self, times: [Int]) -> Bool {
  last = @last() else return true
  times.is_empty() or last <= times[0]
}

pub fn Timeline.append(edit self, times: [Int], extra_bits: ExtraBits) {
  proved require times.is_sorted() and @can_precede(times)
  claim every time: Int {
    if (old self).has_time(time) or times.has(time) { @has_time(time) }
  }

  claim @start() == ((old self).start() else times.first())
  claim @last() == (times.last() else (old self).last())
  claim if times.is_empty() { identical(self, old self) }

  // A trim can leave enough times waiting for a segment, and making it would add false alarms.
  if times.is_empty() { return }

  // Times that are in order with their neighbours are in order with all the rest.
  proof sorted_is_pairwise(times)
  @waiting.extend(times)
  if @waiting.size >= max(min_segment_size, segment_size_step * @segments.size) {
    @segments.push(segment_of(@waiting, extra_bits))
    @waiting = []
  }
}

// It keeps one more bit than a lone filter would, unless that already keeps them all. With the
// default 4, that takes the false alarms of short ranges among evenly spaced events from 6% to 3%.
fn segment_of(times: [Int], extra_bits: ExtraBits) -> Segment {
  proved require times.size > 0 and times.is_sorted()
  claim result.start == times[0] and result.last() == times[times.size - 1]
  claim every time in times { result.has_time(time) }

  kept_bits = ExtraBits.of(extra_bits + 1) else extra_bits
  filter = tremor.build(times, kept_bits) catch _ { never }
  Segment.new(filter.events else never)
}

// Drops the times before an instant. A segment's space comes back when the last of its events goes.
// The times that wait stay exact, as making a segment of them would add false alarms.
pub fn Timeline.trim(edit self, instant: Int) {
  claim every time: Int {
    if time >= instant and (old self).has_time(time) { @has_time(time) }
  }

  claim if @start() is some(start) {
    (old self).start() is some(before) and start >= max(before, instant)
  }

  claim @last() == if (old self).last() is some(last) and last >= instant { last } else { none }

  // It adds no false alarm.
  claim every early: Int {
    every late: Int {
      if @raises_alarm(early, late) { (old self).raises_alarm(early, late) }
    }
  }

  gone = @segments.partition_point(segment => segment.last() < instant)
  if gone > 0 { @segments = @segments.split_off(gone) }
  if @segments.is_empty() {
    @waiting = @waiting.filter(time => time >= instant)
  } else {
    @segments[0].trim(instant)
  }
}

pub fn Timeline.might_hold(self, early: Int, late: Int) -> Bool {
  proved require early <= late
  claim result == @raises_alarm(early, late)
  claim every time: Int {
    if early <= time <= late and @has_time(time) { result }
  }

  claim if result {
    @start() is some(start) and start <= late and @last() is some(last) and early <= last
  }

  // Only the first segment that ends at `early` or later needs asking. A range that goes past it
  // holds its last event.
  if @segments.get(@segments.partition_point(segment => segment.last() < early)) is some(segment) {
    return segment.might_hold(early, late)
  }

  @waiting.get(@waiting.partition_point(time => time < early)) is some(time) and time <= late
}
