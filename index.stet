// One index for a whole archive, which says which files to open for a range of times.
//
// It knows each file by a name and a stamp, which is any text that changes when the file does. It
// opens no files. A call that's refused leaves it as it was.

pub module

part index/format/index

import crc
import cursor { Cursor }
import leb128
import ./index/timeline { Timeline }
import ./tremor {
  ExtraBits, OutOfOrder, default_extra_bits, first_out_of_order, has_right_checksum, is_first_fall,
}
import ./trie/saved { Malformed }

pub type Index { extra_bits: ExtraBits, files: Map<Text, File> }

type File { stamp: Text, timeline: Timeline }

// The claims describe a file by its stamp, the times that it has, its start and its last time.
internal spec fn Index.stamp_of(self, name: Str) -> Text? { @files.get(name)?.stamp }

// No search leaves the file out of a range that has this time.
internal spec fn Index.has_time(self, name: Str, time: Int) -> Bool {
  @files.get(name) is some(file) and file.timeline.has_time(time)
}

// No range that ends before this gives the file as might hold. It's none if the file has no events.
internal spec fn Index.start_of(self, name: Str) -> Int? { (try @files.get(name)).timeline.start() }

// The exact time of the file's last event, or none if it has no events.
internal spec fn Index.last_of(self, name: Str) -> Int? { (try @files.get(name)).timeline.last() }

spec fn Index.timeline_of(self, name: Str) -> Timeline? { @files.get(name)?.timeline }

internal spec fn Index.differs_only_in(self, name: Str, before: Index) -> Bool {
  @extra_bits == before.extra_bits and every other: Text {
    other == name or identical(@files.get(other), before.files.get(other))
  }
}

// A file that's in the archive now, with its present stamp.
pub data Listed { name: Text, stamp: Text }

// A file that has to be opened, and why.
pub data ToOpen { name: Text, reason: Reason }

pub type Reason = not_indexed | stale | might_hold

Reason is Shown {
  fn text(self) -> Text {
    match self {
      :not_indexed => "not indexed"
      :stale => "stale"
      :might_hold => "might hold"
    }
  }
}

// An append is refused with the first of these that applies. The position of a time that's out of
// order is among the new times, counting from 0.
pub type AppendError = unknown_name | wrong_stamp | out_of_order(Size) | before_last

AppendError is Shown {
  fn text(self) -> Text {
    match self {
      :unknown_name => "the index has no file with this name"
      :wrong_stamp => "the previous stamp isn't the one that the index recorded"
      :out_of_order(at) => "the new time at position {at} is earlier than the one before it"
      :before_last => "a new time is earlier than the file's last"
    }
  }
}

// A trim is refused with the first of these that applies.
pub type TrimError = unknown_name | wrong_stamp

TrimError is Shown {
  fn text(self) -> Text {
    match self {
      :unknown_name => AppendError.unknown_name.text()
      :wrong_stamp => AppendError.wrong_stamp.text()
    }
  }
}

pub fn Index.new(extra_bits: ExtraBits = default_extra_bits) -> Index {
  claim every name: Text { result.stamp_of(name) is none }

  Index { extra_bits, files: Map() }
}

// Records a file's times, which have to be in order and may repeat, in place of any that it had.
pub fn Index.put(edit self, name: Str, stamp: Str, times: [Int]) fails OutOfOrder {
  claim terminates
  claim fails == not times.is_sorted()
  claim if fails { identical(self, old self) }
  claim if succeeds { @stamp_of(name) == stamp }
  claim if succeeds {
    every time in times { @has_time(name, time) }
  }

  claim if succeeds {
    @start_of(name) == times.first() and @last_of(name) == times.last()
  }

  claim @differs_only_in(name, old self)

  timeline = Timeline.of(times, @extra_bits)
  @files[name] = File { stamp, timeline }
}

// Records the times that a file gained when its stamp changed. They have to be in order, and may
// repeat or equal its last time.
pub fn Index.append(edit self, name: Str, previous_stamp: Str, stamp: Str, times: [Int])
    fails AppendError {
  claim terminates
  claim if fails { identical(self, old self) }
  claim if succeeds {
    (old self).stamp_of(name) == previous_stamp and @stamp_of(name) == stamp
  }

  claim every time: Int {
    if succeeds and ((old self).has_time(name, time) or times.has(time)) { @has_time(name, time) }
  }

  claim if succeeds {
    @start_of(name) == ((old self).start_of(name) else times.first())
      and @last_of(name) == (times.last() else (old self).last_of(name))
  }

  claim @differs_only_in(name, old self)

  // With no times, only the stamp changes.
  claim if times.is_empty() { identical(@timeline_of(name), (old self).timeline_of(name)) }

  // It's refused for just these reasons, and with the first that applies.
  claim if (old self).stamp_of(name) is none {
    fails :unknown_name
  } else if (old self).stamp_of(name) != previous_stamp {
    fails :wrong_stamp
  } else if not times.is_sorted() {
    fails :out_of_order(at) and is_first_fall(times, at)
  } else if (old self).last_of(name) is some(last) and times.first() is some(next) and next < last {
    fails :before_last
  } else {
    succeeds
  }

  edit file = @files.get(name) else fail :unknown_name
  if file.stamp != previous_stamp { fail :wrong_stamp }
  if not times.is_sorted() { fail :out_of_order(first_out_of_order(times).index) }
  if not file.timeline.can_precede(times) { fail :before_last }
  file.timeline.append(times, @extra_bits)
  file.stamp = stamp
}

// Records that a file dropped its events earlier than an instant when its stamp changed. If none is
// left, it's like a file that was put with no times.
//
// If it gained times in the same change, append those first, to the new stamp, and then trim from
// that stamp to itself. Trimming first would pass the file as up to date without its new times.
pub fn Index.trim(edit self, name: Str, previous_stamp: Str, stamp: Str, instant: Int)
    fails TrimError {
  claim terminates
  claim if fails { identical(self, old self) }
  claim if (old self).stamp_of(name) is none {
    fails :unknown_name
  } else if (old self).stamp_of(name) != previous_stamp {
    fails :wrong_stamp
  } else {
    succeeds and @stamp_of(name) == stamp
  }

  claim every time: Int {
    if time >= instant and (old self).has_time(name, time) { @has_time(name, time) }
  }

  claim if succeeds and @start_of(name) is some(start) {
    (old self).start_of(name) is some(before) and start >= max(before, instant)
  }

  claim if succeeds and (old self).last_of(name) is some(last) and last >= instant {
    @last_of(name) == last
  } else if succeeds {
    @last_of(name) is none
  }

  claim @differs_only_in(name, old self)

  edit file = @files.get(name) else fail :unknown_name
  if file.stamp != previous_stamp { fail :wrong_stamp }
  file.timeline.trim(instant)
  file.stamp = stamp
}

// Forgets a file, if it's known.
pub fn Index.remove(edit self, name: Str) {
  claim terminates
  claim @stamp_of(name) is none and @differs_only_in(name, old self)

  @files.swap_remove(name)
}

// Returns the listed files that could have an event between two instants, or at either of them, in
// the listing's order. The instants can be given in either order.
pub fn Index.search(self, from: Int, to: Int, listing: [Listed]) -> List<ToOpen> {
  claim terminates
  claim every listed in listing {
    @is_right(none, listed, from, to) or any file in result {
      file.name == listed.name and @is_right(file.reason, listed, from, to)
    }
  }

  claim every file in result {
    any listed in listing {
      file.name == listed.name and @is_right(file.reason, listed, from, to)
    }
  }

  listing.filter_map(listed => {
    reason = try @reason_to_open(listed, from, to)
    ToOpen { name: listed.name, reason }
  })
}

// A search may give this reason for a listed file, or if there's none, may leave the file out.
internal spec fn Index.is_right(self, reason: Reason?, listed: Listed, from: Int, to: Int) -> Bool {
  stamp = @stamp_of(listed.name) else return reason == :not_indexed
  if stamp != listed.stamp { return reason == :stale }
  (early, late) = (min(from, to), max(from, to))
  if reason is none {
    return every time: Int {
      if @has_time(listed.name, time) { time < early or late < time }
    }
  }

  start = @start_of(listed.name) else return false
  last = @last_of(listed.name) else return false
  reason == :might_hold and start <= late and early <= last
}

fn Index.reason_to_open(self, listed: Listed, from: Int, to: Int) -> Reason? {
  claim @is_right(result, listed, from, to)

  file = @files.get(listed.name) else return :not_indexed
  if file.stamp != listed.stamp { return :stale }
  if file.timeline.might_hold(min(from, to), max(from, to)) { :might_hold } else { none }
}
