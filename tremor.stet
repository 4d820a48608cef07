// A small filter that says whether a file of event times certainly has none in a range.
//
// A time is any Int, such as nanoseconds since 1970. Ask a filter in the unit that it was built in.
//
// A saved filter is these parts, with numbers written lowest byte first:
//
//   4 bytes   "TRMR"
//   1 byte    the format's version, which is 1, or very rarely 129 (see `marked_version`)
//   the rest  if there are any events, the first and last times in 8 bytes each, and then the trie,
//             which trie/saved.stet describes
//   4 bytes   the CRC-32 of all that comes before

pub module

part proofs/tremor

import crc
import cursor
import ./model/fields { agrees, agrees_by_parts }
import ./model/forks { is_sorted }
import ./trie/bits { put_words }
import ./trie/build { trie_of }
import ./trie/keys { key_of }
import ./trie/level { holds }
import ./trie/saved { Malformed, read_trie, trie_bytes, write_trie }
import ./trie/trie { Trie, levels_decide_trie }

const magic = "TRMR"
const format_version: u8 = 1
const header_size = 5
const span_size = 16
const checksum_size = 4

// A filter with no events is saved as a header and this checksum. If a first time began with the
// same bytes, its filter could be cut short there and pass for an empty one. So it gets another
// version byte, and is otherwise the same.
const empty_checksum: u32 = crc.crc32(0, concat([magic, [format_version]]))
const marked_version: u8 = 0x80 | format_version

pub type Filter { internal readonly events: Events? }

// The first and last times are kept exactly, so there are no false alarms outside a file's span.
internal type Events { internal readonly first: Int, internal readonly last: Int, trie: Trie }
  claim @trie.largest_key == @last - @first and @trie.is_remade()

// One of the filter's leaves stands for this time.
internal spec fn Filter.has_time(self, time: Int) -> Bool {
  @events is some(events) and events.has_time(time)
}

internal spec fn Events.has_time(self, time: Int) -> Bool {
  @first <= time <= @last and holds(@trie.levels, 0, key_of(time, @first))
}

// How many bits of each time are kept past the byte where it's cut off. Each costs up to a bit for
// every event, and about halves the false alarms. At 56 nothing is cut off, so there are none.
pub type ExtraBits = Int where 0 <= it <= 56

pub const default_extra_bits: ExtraBits = 4

// The time at `index` is earlier than the one before it.
pub data OutOfOrder { index: Size }

OutOfOrder is Shown {
  fn text(self) -> Text {
    "the time at index {@index} is earlier than the one before it"
  }
}

pub type LoadError = not_a_filter | unknown_version(u8) | damaged | malformed

LoadError is Shown {
  fn text(self) -> Text {
    match self {
      :not_a_filter => "this isn't a saved tremor filter"
      :unknown_version(version) =>
        "the filter is in format {version}, which this version can't read"
      :damaged => "the filter is damaged or cut short"
      :malformed => "the filter's checksum is right, but its parts don't fit together"
    }
  }
}

// Builds the filter for a file's event times, which have to be in order and may repeat.
pub fn build(times: [Int], extra_bits: ExtraBits = default_extra_bits) -> Filter fails OutOfOrder {
  claim terminates

  // It refuses exactly the lists that are out of order, and names the first time that is.
  claim fails == any index in 1..times.size { times[index] < times[index - 1] }
  claim if fails problem { is_first_fall(times, problem.index) }

  claim if succeeds {
    every time in times { result.has_time(time) }
  }

  if times.is_empty() { return Filter { events: none } }
  (first, last) = (times[0], times[times.size - 1])
  proof if is_sorted(times) { forks.order_carries(times, 0, times.size - 1) }
  if last < first { fail first_out_of_order(times) }
  trie = trie_of(times, first, extra_bits) else fail first_out_of_order(times)

  Filter { events: Events { first, last, trie } }
}

internal spec fn is_first_fall(times: [Int], index: Int) -> Bool {
  0 < index < times.size and times[index] < times[index - 1] and is_sorted(times[..index])
}

internal fn first_out_of_order(times: [Int]) -> OutOfOrder {
  proved require not is_sorted(times)
  claim is_first_fall(times, result.index)

  for index in 1..times.size {
    if times[index] < times[index - 1] { return OutOfOrder { index } }
  }

  never
}

// Returns false only if there's certainly no event between two instants, or at either of them. True
// may be a false alarm. The instants can be given in either order.
pub inline fn Filter.might_hold(self, from: Int, to: Int) -> Bool {
  claim terminates
  claim every time: Int {
    if min(from, to) <= time <= max(from, to) and @has_time(time) { result }
  }

  events = @events else return false
  events.might_hold(min(from, to), max(from, to))
}

internal inline fn Events.might_hold(self, early: Int, late: Int) -> Bool {
  proved require early <= late
  claim every time: Int {
    if early <= time <= late and @has_time(time) { result }
  }

  if early <= @first or late >= @last { return late >= @first and early <= @last }
  @trie.overlaps(key_of(early, @first), key_of(late, @first))
}

// Returns how many bytes the trie takes in memory. That leaves out a few hundred bytes of
// bookkeeping for each of its levels, of which there are at most eight.
pub fn Filter.memory_size(self) -> Int {
  events = @events else return 0
  events.trie.memory_size()
}

// Returns the filter as bytes that `load` reads, on any machine.
pub fn Filter.save(self) -> List<u8> {
  claim terminates
  claim @is_saved_as(result)

  var out = copy magic.bytes
  out.push(@version())
  if @events is some(events) { write_events(events, edit out) }
  out.put_le32(crc.crc32(0, out))
  out
}

// This is the format that's described at the top of the file.
internal spec fn Filter.is_saved_as(self, saved: [u8]) -> Bool {
  has_right_checksum(saved)
    and saved[..saved.size - checksum_size] == magic.bytes + [@version()] + @body()
}

spec fn Filter.body(self) -> [u8] {
  if @events is some(events) { events.bytes() } else { [] }
}

internal spec fn Events.bytes(self) -> [u8] {
  opaque

  claim result.size > span_size

  @span_bytes() + trie_bytes(@trie.levels)
}

spec fn Events.span_bytes(self) -> [u8] { fields.bytes_of([u64.wrap(@first), u64.wrap(@last)]) }

internal fn write_events(events: Events, edit out: List<u8>) {
  claim out == old out + events.bytes()

  // A level is larger in memory than saved, so with this much room the bytes are never moved.
  out.reserve_exact(span_size + 1 + events.trie.memory_size() + checksum_size)
  put_words(edit out, [u64.wrap(events.first), u64.wrap(events.last)])
  write_trie(events.trie, edit out)
}

fn Filter.version(self) -> u8 {
  events = @events else return format_version
  if u32.wrap(events.first) == empty_checksum { marked_version } else { format_version }
}

// Reads what `save` returned. A damaged filter could hide tremors, so it's refused. Its file then
// has to be opened, or its filter built again.
pub fn load(saved: [u8]) -> Filter fails LoadError {
  claim terminates
  claim if succeeds { has_right_checksum(saved) }

  // A filter that was saved loads as it was, and is refused if it's been cut short.
  claim every original: Filter {
    if original.is_saved_as(saved) { succeeds and identical(result, original) }
  }

  claim every original: Filter {
    if original.is_cut_to(saved) { fails }
  } by {
    cut_parts_are(original, saved)
  }

  if not saved.starts_with(magic) { fail :not_a_filter }
  if saved.size < header_size + checksum_size { fail :damaged }
  version = saved[magic.size]
  if version != format_version and version != marked_version { fail :unknown_version(version) }
  end = saved.size - checksum_size
  if crc.crc32(0, saved[..end]) != saved.load_le32(end) { fail :damaged }

  var filter = Filter { events: none }
  if end > header_size {
    filter.events = read_events(saved[header_size..end]) catch _ { fail :malformed }
  }

  // Earlier releases marked no filter.
  if version != format_version and version != filter.version() { fail :malformed }
  filter
}

internal spec fn has_right_checksum(saved: [u8]) -> Bool {
  saved.size >= 4 and crc.crc32_of(0, saved[..saved.size - 4]) == saved.load_le32(saved.size - 4)
}

// These bytes are the start of the saved filter, but not all of it.
internal spec fn Filter.is_cut_to(self, part: [u8]) -> Bool {
  checked = magic.bytes + [@version()] + @body()
  part.size < checked.size + checksum_size and agrees(part, checked)
}

internal fn read_events(bytes: [u8]) -> Events {
  claim every saved: Events {
    if agrees(bytes, saved.bytes()) {
      succeeds == (bytes.size == saved.bytes().size) and (fails or identical(result, saved))
    }
  } by {
    span_reads_back(saved, bytes)
  }

  var input = cursor.new(bytes)
  span = input.bytes(span_size)
  (first, last) = (Int.wrap(span.load_le64(0)), Int.wrap(span.load_le64(8)))
  if last < first { fail Malformed {} }
  trie = read_trie(edit input, key_of(last, first))
  if not input.is_at_end() { fail Malformed {} }
  prove every saved: Trie {
    if saved.is_remade() and saved.levels == trie.levels and saved.largest_key == trie.largest_key {
      identical(trie, saved)
    }
  } by {
    levels_decide_trie(trie, saved)
  }

  Events { first, last, trie }
}
