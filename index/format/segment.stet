// A segment as bytes, in a saved index:
//
//   start   only if a trim has moved it past the first time: a varint of 8, and then 8 bytes
//   filter  a varint for its size, and then its first and last times and its trie, as in a saved
//           filter
//
// No filter is as short as a start, so an index from before there were trims is in this same
// format, and a release from then refuses one that has a start.
part of segment

import cursor { Cursor }
import leb128
import ../../model/fields { bytes_of }
import ../../tremor { read_events, write_events }
import ../../trie/bits { put_words }
import ../../trie/saved { Malformed }

// A start is told from a filter by its size.
const start_size = 8

pub spec fn Segment.bytes(self) -> [u8] {
  opaque

  if @start == @events.first { return filter_bytes(@events) }
  start_bytes(@start) + filter_bytes(@events)
}

spec fn start_bytes(start: Int) -> [u8] {
  opaque

  leb128.encoding(start_size) + bytes_of([u64.wrap(start)])
}

spec fn filter_bytes(events: Events) -> [u8] {
  opaque

  leb128.encoding(events.bytes().size) + events.bytes()
}

pub fn Segment.write(self, edit out: List<u8>) {
  claim out == old out + @bytes()

  if @start != @events.first { write_start(@start, edit out) }
  write_filter(@events, edit out)
}

fn write_start(start: Int, edit out: List<u8>) {
  claim out == old out + start_bytes(start)

  leb128.put(edit out, start_size)
  put_words(edit out, [u64.wrap(start)])
}

fn write_filter(events: Events, edit out: List<u8>) {
  claim out == old out + filter_bytes(events)

  var bytes = List<u8>()
  write_events(events, edit bytes)
  cursor.put_length_prefixed(edit out, bytes)
}

pub fn Segment.read(edit input: Cursor) -> Segment {
  claim every saved: Segment {
    if (old input.rest).starts_with(saved.bytes()) {
      succeeds and identical(result, saved) and old input.rest == saved.bytes() + input.rest
    }
  }

  moved_start = read_start(edit input)
  events = read_filter(edit input)
  start = moved_start else return Segment.new(events)
  if start <= events.first or start > events.last { fail Malformed {} }
  Segment { start, events }
}

// Reads nothing unless a start comes next.
fn read_start(edit input: Cursor) -> Int? {
  claim every saved: Int {
    if (old input.rest).starts_with(start_bytes(saved)) {
      succeeds and result == saved and old input.rest == start_bytes(saved) + input.rest
    }
  }

  claim every saved: Events {
    if (old input.rest).starts_with(filter_bytes(saved)) {
      succeeds and result is none and input.rest == old input.rest
    }
  }

  var ahead = input
  bytes = ahead.length_prefixed()
  if bytes.size != start_size { return none }
  input = ahead
  Int.wrap(bytes.load_le64(0))
}

fn read_filter(edit input: Cursor) -> Events {
  claim every saved: Events {
    if (old input.rest).starts_with(filter_bytes(saved)) {
      succeeds and identical(result, saved) and old input.rest == filter_bytes(saved) + input.rest
    }
  }

  read_events(input.length_prefixed())
}
