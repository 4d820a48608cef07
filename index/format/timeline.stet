// One file's timeline as bytes, in a saved index:
//
//   segments  a varint for their number, and then each as index/format/segment.stet describes
//   waiting   a varint for the number of times that aren't in a segment, and 8 bytes for each
part of timeline

import cursor { Cursor }
import leb128
import ../../model/fields { bytes_of }
import ../../trie/saved { Malformed }

pub spec fn Timeline.bytes(self) -> [u8] {
  opaque

  segments_bytes(@segments) + times_bytes(@waiting)
}

spec fn segments_bytes(segments: [Segment]) -> [u8] {
  leb128.encoding(segments.size) + segments.flat_map(Segment.bytes)
}

spec fn times_bytes(times: [Int]) -> [u8] {
  leb128.encoding(times.size) + bytes_of(times.map(time => u64.wrap(time)))
}

pub fn Timeline.write(self, edit out: List<u8>) {
  claim out == old out + @bytes()

  write_segments(@segments, edit out)
  write_times(@waiting, edit out)
}

fn write_segments(segments: [Segment], edit out: List<u8>) {
  claim out == old out + segments_bytes(segments)

  leb128.put(edit out, u64(segments.size))
  for at, segment in segments {
    invariant out
      == old out + leb128.encoding(segments.size) + segments[..at].flat_map(Segment.bytes)

    segment.write(edit out)
  }
}

fn write_times(times: [Int], edit out: List<u8>) {
  claim out == old out + times_bytes(times)

  leb128.put(edit out, u64(times.size))
  out.put_le64s(times, time => u64.wrap(time))
}

// Checks that all of the file's times are in order, since a search relies on that.
pub fn Timeline.read(edit input: Cursor) -> Timeline {
  claim every saved: Timeline {
    if (old input.rest).starts_with(saved.bytes()) {
      succeeds and identical(result, saved) and old input.rest == saved.bytes() + input.rest
    }
  }

  segments = read_segments(edit input)
  waiting = read_times(edit input)
  if not fit_together(segments, waiting) { fail Malformed {} }
  Timeline { segments, waiting }
}

fn fit_together(segments: [Segment], waiting: [Int]) -> Bool {
  claim result == is_chronological(segments, waiting)

  for at in 1..segments.size {
    invariant are_in_turn(segments.first_items(at))

    if segments[at].start < segments[at - 1].last() { return false }
  }

  if segments.last() is some(segment) and waiting.first() is some(time) and time < segment.last() {
    return false
  }

  waiting.is_sorted()
}

fn read_segments(edit input: Cursor) -> List<Segment> {
  claim every saved: List<Segment> {
    if (old input.rest).starts_with(segments_bytes(saved)) {
      succeeds and identical(result, saved) and old input.rest == segments_bytes(saved) + input.rest
    }
  }

  count = input.varint_size()
  var segments = List<Segment>()
  for at in 0..count {
    invariant every saved: List<Segment> {
      if (old input.rest).starts_with(segments_bytes(saved)) {
        count == saved.size
          and identical(segments, saved[..at])
          and old input.rest
            == leb128.encoding(count) + saved[..at].flat_map(Segment.bytes) + input.rest
      }
    }

    segments.push(Segment.read(edit input))
  }

  segments
}

fn read_times(edit input: Cursor) -> List<Int> {
  claim every saved: List<Int> {
    if (old input.rest).starts_with(times_bytes(saved)) {
      succeeds and result == saved and old input.rest == times_bytes(saved) + input.rest
    }
  }

  count = input.varint_size()
  times_in(input.bytes(8 * count))
}

fn times_in(bytes: [u8]) -> List<Int> {
  claim every saved: List<Int> {
    if bytes == bytes_of(saved.map(time => u64.wrap(time))) { result == saved }
  } by {
    prove every at in 0..saved.size { bytes.load_le64(8 * at) == u64.wrap(saved[at]) }
  }

  List.filled_by(bytes.size / 8, at => Int.wrap(bytes.load_le64(8 * at)))
}
