// One index for a whole archive, which says which files to open for a range of times.
//
// It knows each file by a name and a stamp, which is any text that changes when the file does. It
// opens no files. A call that's refused leaves it as it was.

pub module

must not panic

part index/saved

import crc
import cursor { Cursor }
import leb128
import ./index/timeline { Timeline }
import ./tremor { ExtraBits, OutOfOrder, default_extra_bits, first_out_of_order }
import ./trie/saved { Malformed }

pub type Index { extra_bits: ExtraBits, files: Map<Text, File> }

type File { stamp: Text, timeline: Timeline }

// A file that's in the archive now, with its present stamp.
pub data Listed { name: Text, stamp: Text }

// A file that has to be opened, and why.
pub data ToOpen { name: Text, reason: Reason }

pub type Reason = not_indexed | stale | might_hold

Reason is Shown {
  fn text(self) -> Text {
    match self {
      :not_indexed => "not indexed"
      :stale => "stale"
      :might_hold => "might hold"
    }
  }
}

// An append is refused with the first of these that applies. The position of a time that's out of
// order is among the new times, counting from 0.
pub type AppendError = unknown_name | wrong_stamp | out_of_order(Size) | before_last

AppendError is Shown {
  fn text(self) -> Text {
    match self {
      :unknown_name => "the index has no file with this name"
      :wrong_stamp => "the previous stamp isn't the one that the index recorded"
      :out_of_order(at) => "the new time at position {at} is earlier than the one before it"
      :before_last => "a new time is earlier than the file's last"
    }
  }
}

pub fn Index.new(extra_bits: ExtraBits = default_extra_bits) -> Index {
  Index { extra_bits, files: Map() }
}

// Records a file's times, which have to be in order and may repeat, in place of any that it had.
pub fn Index.put(edit self, name: Str, stamp: Str, times: [Int]) fails OutOfOrder {
  timeline = Timeline.of(times, @extra_bits)
  @files[name] = File { stamp, timeline }
}

// Records the times that a file gained when its stamp changed. They have to be in order, and may
// repeat or equal its last time.
pub fn Index.append(edit self, name: Str, previous_stamp: Str, stamp: Str, times: [Int])
    fails AppendError {
  edit file = @files.get(name) else fail :unknown_name
  if file.stamp != previous_stamp { fail :wrong_stamp }
  if not times.is_sorted() { fail :out_of_order(first_out_of_order(times).index) }
  if not file.timeline.can_precede(times) { fail :before_last }
  file.timeline.append(times, @extra_bits)
  file.stamp = stamp
}

// Forgets a file, if it's known.
pub fn Index.remove(edit self, name: Str) { @files.swap_remove(name) }

// Returns the listed files that could have an event between two instants, or at either of them, in
// the listing's order. The instants can be given in either order.
pub fn Index.search(self, from: Int, to: Int, listing: [Listed]) -> List<ToOpen> {
  listing.filter_map(listed => {
    reason = try @reason_to_open(listed, from, to)
    ToOpen { name: listed.name, reason }
  })
}

fn Index.reason_to_open(self, listed: Listed, from: Int, to: Int) -> Reason? {
  file = @files.get(listed.name) else return :not_indexed
  if file.stamp != listed.stamp { return :stale }
  if file.timeline.might_hold(min(from, to), max(from, to)) { :might_hold } else { none }
}
