// A stretch of one file's events, which is kept as a filter.
//
// A filter can't be cut, so a segment that drops its oldest events keeps them all, and moves its
// start past them.

part format/segment

import ../tremor { Events }

// None of the events that are left is earlier than `start`.
pub type Segment { pub readonly start: Int, events: Events }
  claim @events.first <= @start <= @events.last

pub fn Segment.new(take events: Events) -> Segment { Segment { start: events.first, events } }

pub fn Segment.last(self) -> Int { @events.last }

pub spec fn Segment.has_time(self, time: Int) -> Bool { @start <= time and @events.has_time(time) }

pub inline fn Segment.might_hold(self, early: Int, late: Int) -> Bool {
  proved require early <= late
  claim every time: Int {
    if early <= time <= late and @has_time(time) { result }
  }

  @start <= late and @events.might_hold(early, late)
}

// Drops the events before an instant. The start goes on to the first time that the filter can't
// rule out, or a dropped event would raise an alarm for a range that ends in between.
pub fn Segment.trim(edit self, instant: Int) {
  proved require instant <= @last()
  claim @start >= max(old @start, instant) and identical(@events, old @events)
  claim every time: Int {
    if time >= instant and (old self).has_time(time) { @has_time(time) }
  }

  if instant > @start { @start = first_alarm(@events, instant) }
}

fn first_alarm(events: Events, from: Int) -> Int {
  proved require from <= events.last
  claim from <= result <= events.last
  claim every time: Int {
    if from <= time and events.has_time(time) { result <= time }
  }

  if events.might_hold(from, from) { return from }

  // This is a binary search, between times that can be too far apart to subtract.
  var low = from, high = events.last
  while low < high {
    // The answer stays between the two.
    invariant from <= low <= high <= events.last

    // `low` only passes times that the filter has ruled out.
    invariant every time: Int {
      if from <= time and events.has_time(time) { low <= time }
    }

    decreases i128(high) - i128(low)

    middle = Int((i128(low) + i128(high)) >> 1)
    if events.might_hold(low, middle) { high = middle } else { low = middle + 1 }
  }

  low
}
