// A stretch of one file's events, which is kept as a filter.
//
// A filter can't be cut, so a segment that drops its oldest events keeps them all, and moves its
// start past them.

import cursor { Cursor }
import leb128
import ../model/fields { bytes_of }
import ../tremor { Events, read_events, write_events }
import ../trie/bits { put_words }
import ../trie/saved { Malformed }

// None of the events that are left is earlier than `start`.
pub type Segment { pub readonly start: Int, events: Events }
  claim @events.first <= @start <= @events.last

pub fn Segment.new(take events: Events) -> Segment { Segment { start: events.first, events } }

pub fn Segment.last(self) -> Int { @events.last }

pub spec fn Segment.has_time(self, time: Int) -> Bool { @start <= time and @events.has_time(time) }

pub inline fn Segment.might_hold(self, early: Int, late: Int) -> Bool {
  proved require early <= late
  claim every time: Int {
    if early <= time <= late and @has_time(time) { result }
  }

  @start <= late and @events.might_hold(early, late)
}

// Drops the events before an instant. The start goes on to the first time that the filter can't
// rule out, or a dropped event would raise an alarm for a range that ends in between.
pub fn Segment.trim(edit self, instant: Int) {
  proved require instant <= @last()
  claim @start >= max(old @start, instant) and identical(@events, old @events)
  claim every time: Int {
    if time >= instant and (old self).has_time(time) { @has_time(time) }
  }

  if instant > @start { @start = first_alarm(@events, instant) }
}

fn first_alarm(events: Events, from: Int) -> Int {
  proved require from <= events.last
  claim from <= result <= events.last
  claim every time: Int {
    if from <= time and events.has_time(time) { result <= time }
  }

  if events.might_hold(from, from) { return from }

  // This is a binary search, between times that can be too far apart to subtract.
  var low = from, high = events.last
  while low < high {
    // The answer stays between the two.
    invariant from <= low <= high <= events.last

    // `low` only passes times that the filter has ruled out.
    invariant every time: Int {
      if from <= time and events.has_time(time) { low <= time }
    }

    decreases i128(high) - i128(low)

    middle = Int((i128(low) + i128(high)) >> 1)
    if events.might_hold(low, middle) { high = middle } else { low = middle + 1 }
  }

  low
}

// The format is described in saved.stet. A start is told from a filter by its size.
const start_size = 8

pub spec fn Segment.bytes(self) -> [u8] {
  opaque

  if @start == @events.first { return filter_bytes(@events) }
  start_bytes(@start) + filter_bytes(@events)
}

spec fn start_bytes(start: Int) -> [u8] {
  opaque

  leb128.encoding(start_size) + bytes_of([u64.wrap(start)])
}

spec fn filter_bytes(events: Events) -> [u8] {
  opaque

  leb128.encoding(events.bytes().size) + events.bytes()
}

pub fn Segment.write(self, edit out: List<u8>) {
  claim out == old out + @bytes()

  if @start != @events.first { write_start(@start, edit out) }
  write_filter(@events, edit out)
}

fn write_start(start: Int, edit out: List<u8>) {
  claim out == old out + start_bytes(start)

  leb128.put(edit out, start_size)
  put_words(edit out, [u64.wrap(start)])
}

fn write_filter(events: Events, edit out: List<u8>) {
  claim out == old out + filter_bytes(events)

  var bytes = List<u8>()
  write_events(events, edit bytes)
  cursor.put_length_prefixed(edit out, bytes)
}

pub fn Segment.read(edit input: Cursor) -> Segment {
  claim every saved: Segment {
    if (old input.rest).starts_with(saved.bytes()) {
      succeeds and identical(result, saved) and old input.rest == saved.bytes() + input.rest
    }
  }

  moved_start = read_start(edit input)
  events = read_filter(edit input)
  start = moved_start else return Segment.new(events)
  if start <= events.first or start > events.last { fail Malformed {} }
  Segment { start, events }
}

// Reads nothing unless a start comes next.
fn read_start(edit input: Cursor) -> Int? {
  claim every saved: Int {
    if (old input.rest).starts_with(start_bytes(saved)) {
      succeeds and result == saved and old input.rest == start_bytes(saved) + input.rest
    }
  }

  claim every saved: Events {
    if (old input.rest).starts_with(filter_bytes(saved)) {
      succeeds and result is none and input.rest == old input.rest
    }
  }

  var ahead = input
  bytes = ahead.length_prefixed()
  if bytes.size != start_size { return none }
  input = ahead
  Int.wrap(bytes.load_le64(0))
}

fn read_filter(edit input: Cursor) -> Events {
  claim every saved: Events {
    if (old input.rest).starts_with(filter_bytes(saved)) {
      succeeds and identical(result, saved) and old input.rest == filter_bytes(saved) + input.rest
    }
  }

  read_events(input.length_prefixed())
}
