// A small filter that says whether a file of event times certainly has none in a range.
//
// A time is any Int, such as nanoseconds since 1970. Ask a filter in the unit that it was built in.

pub module

import ./trie/build { trie_of }
import ./trie/trie { Trie }

pub type Filter { events: Events? }

// The first and last times are kept exactly, so there are no false alarms outside a file's span.
data Events { first: Int, last: Int, trie: Trie }

// How many bits of each time are kept past the byte where it's cut off. Each costs up to a bit for
// every event, and about halves the false alarms. At 56 nothing is cut off, so there are none.
pub type ExtraBits = Int where 0 <= it <= 56

pub const default_extra_bits: ExtraBits = 4

// The time at `index` is earlier than the one before it.
pub data OutOfOrder { index: Size }

OutOfOrder is Shown {
  fn text(self) -> Text {
    "the time at index {@index} is earlier than the one before it"
  }
}

// Builds the filter for a file's event times, which have to be in order and may repeat.
pub fn build(times: [Int], extra_bits: ExtraBits = default_extra_bits) -> Filter fails OutOfOrder {
  claim fails == any index in 1..times.size { times[index] < times[index - 1] }
  tested claim if succeeds {
    every time in times { result.might_hold(time, time) }
  }

  for index in 1..times.size {
    if times[index] < times[index - 1] { fail OutOfOrder { index } }
  }

  if times.is_empty() { return Filter { events: none } }
  first = times[0]
  trie = trie_of(times.size, extra_bits, index => key_of(times[index], first))
  Filter { events: Events { first, last: times[times.size - 1], trie } }
}

// Returns false only if there's certainly no event between two instants, or at either of them. True
// may be a false alarm. The instants can be given in either order.
pub fn Filter.might_hold(self, from: Int, to: Int) -> Bool {
  events = @events else return false
  early = min(from, to)
  late = max(from, to)
  if late < events.first or early > events.last { return false }
  if early <= events.first or late >= events.last { return true }
  events.trie.overlaps(key_of(early, events.first), key_of(late, events.first))
}

// A key is the time since the file's first event, so no level is spent on what all its times share.
// That always fits in a u64, though it may not in an Int.
inline fn key_of(time: Int, first: Int) -> u64 {
  claim if first <= time { result == time - first }

  u64.wrap(time) -% u64.wrap(first)
}
