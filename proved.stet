// Laws about several calls. This file is only here for its proofs, and users can't import it.

// This covers the whole package, by way of the imports below. Keep it, and any other `must` line,
// out of the modules that users import. Stet can't prove it again there once the package is a
// dependency's dependency, so no library that used the package could be published.
must not panic

import crc
import ./index { Index, Listed, ToOpen }
import ./tremor { ExtraBits, Filter, build, has_right_checksum, load }

// ---- A lone filter

// A range that has a tremor in it, or on an endpoint, is never called empty.
pub fn hides_no_tremor(times: [Int], extra_bits: ExtraBits, from: Int, to: Int) -> Bool {
  claim if succeeds and any time in times { from <= time <= to or to <= time <= from } { result }

  build(times, extra_bits).might_hold(from, to)
}

// A range that's wholly outside a file's events is called empty, and one that holds its first or
// last event isn't, whichever way round its instants come.
pub fn is_exact_at_the_ends(times: [Int], extra_bits: ExtraBits, from: Int, to: Int) -> Bool {
  claim if succeeds { result }

  answer = build(times, extra_bits).might_hold(from, to)
  if times.is_empty() { return not answer }
  first = times[0]
  last = times[times.size - 1]
  (early, late) = if from <= to { (from, to) } else { (to, from) }
  if late < first or early > last { return not answer }
  answer or not (early <= first <= late or early <= last <= late)
}

// Any filter that's saved can be loaded, and then gives the same answers.
pub fn reloads_with_same_answers(filter: Filter, from: Int, to: Int) -> Bool {
  claim succeeds and result

  load(filter.save()).might_hold(from, to) == filter.might_hold(from, to)
}

// A saved filter that's cut short anywhere is refused.
pub fn is_refused_when_cut_short(filter: Filter, lost: Size) -> Bool {
  require lost > 0
  claim result

  saved = filter.save()
  part = saved[..max(saved.size - lost, 0)]
  _ = load(part) catch _ { return true }
  false
}

// Whatever `load` accepts, it refuses once any one byte is changed.
pub proof fn one_bad_byte_is_caught(saved: [u8], at: Int, byte: u8) {
  require has_right_checksum(saved), 0 <= at < saved.size, byte != saved[at]
  claim not has_right_checksum(saved.with_item_at(at, byte))

  if at < saved.size - 4 { crc.crc32_shows_change(0, saved[..saved.size - 4], at, byte) }
}

// ---- An index's answers

// One call that changes an index, or a save and a load. A law about a list of steps covers every
// history that an index can have, so a new call that edits one needs a case here. The texts are the
// file's name, any previous stamp and the new stamp, as in the calls.
pub type Step =
  | put(Text, Text, List<Int>)
  | append(Text, Text, Text, List<Int>)
  | trim(Text, Text, Text, Int)
  | remove(Text)
  | reload

// Makes the call, and returns false if it's refused.
fn Step.is_taken_by(self, edit archive: Index) -> Bool {
  match self {
    :put(name, stamp, times) => archive.put(name, stamp, times)
    :append(name, previous, stamp, times) => archive.append(name, previous, stamp, times)
    :trim(name, previous, stamp, instant) => archive.trim(name, previous, stamp, instant)
    :remove(name) => archive.remove(name)
    :reload => archive = Index.load(archive.save())
  } catch _ {
    return false
  }

  true
}

// `versions` has the times that the file called `name` really had under each of its stamps. A step
// is true if it accounts for every time under its new stamp. It may keep others that the file has
// dropped, and it needn't be the latest or come in its turn.
spec fn Step.is_true(self, name: Str, versions: Map<Text, List<Int>>) -> Bool {
  match self {
    :put(file, stamp, times) =>
      file != name or (versions.get(stamp) is some(now) and every time in now { times.has(time) })
    :append(file, previous, stamp, times) => file != name
      or (versions.get(previous) is some(earlier)
        and versions.get(stamp) is some(now)
        and every time in now { earlier.has(time) or times.has(time) })
    :trim(file, previous, stamp, instant) => file != name
      or (versions.get(previous) is some(earlier)
        and versions.get(stamp) is some(now)
        and every time in now { earlier.has(time) and time >= instant })
    :remove(_) | :reload => true
  }
}

// After any steps, whether or not they were refused, a search returns a listed file that has a
// tremor in the range or on an endpoint.
pub fn search_hides_no_tremor(
  extra_bits: ExtraBits,
  steps: [Step],
  listing: [Listed],
  wanted: Listed,
  versions: Map<Text, List<Int>>,
  from: Int,
  to: Int,
) -> List<ToOpen> {
  proved require every step in steps { step.is_true(wanted.name, versions) }
  claim if listing.has(wanted)
      and versions.get(wanted.stamp) is some(times)
      and any time in times { from <= time <= to or to <= time <= from } {
    any file in result { file.name == wanted.name }
  }

  var archive = Index.new(extra_bits)
  for step in steps {
    invariant if archive.stamp_of(wanted.name) is some(stamp) {
      versions.get(stamp) is some(times)
        and every time in times { archive.has_time(wanted.name, time) }
    }

    _ = step.is_taken_by(edit archive)
  }

  archive.search(from, to, listing)
}

// That covers a change in which a file gains some times and drops those before an instant, if it's
// recorded by appending to the new stamp and then trimming. Each step is true by itself, so either
// may be refused, and a search may come between them.
pub proof fn append_then_trim_is_true(
  name: Text,
  previous_stamp: Text,
  stamp: Text,
  gained: List<Int>,
  instant: Int,
  versions: Map<Text, List<Int>>,
) {
  require versions.get(previous_stamp) is some(earlier)
    and versions.get(stamp) is some(now)
    and now == (earlier + gained).filter(time => time >= instant)
  claim Step.append(name, previous_stamp, stamp, gained).is_true(name, versions)
  claim Step.trim(name, stamp, stamp, instant).is_true(name, versions)
}

// The step gives the file called `name` no time up to `late`.
spec fn Step.adds_none_until(self, name: Str, late: Int) -> Bool {
  match self {
    :put(file, _, times) | :append(file, _, _, times) => file != name
      or every time in times { late < time }
    :trim(_, _, _, _) | :remove(_) | :reload => true
  }
}

// After a trim and any other steps, a range that ends before the trim's instant doesn't give the
// file as might hold, unless it has since been given a time that early.
pub fn dropped_events_open_no_file(
  edit archive: Index,
  previous_stamp: Str,
  stamp: Str,
  instant: Int,
  steps: [Step],
  listed: Listed,
  from: Int,
  to: Int,
) -> List<ToOpen> {
  proved require max(from, to) < instant
  proved require every step in steps { step.adds_none_until(listed.name, max(from, to)) }
  claim if succeeds {
    every file in result { file.reason != :might_hold }
  }

  archive.trim(listed.name, previous_stamp, stamp, instant)
  search_after(edit archive, steps, listed, from, to)
}

// Nor does a range that ends before every time that the file has had since it was put.
pub fn no_alarm_comes_before_all_events(
  edit archive: Index,
  stamp: Str,
  times: [Int],
  steps: [Step],
  listed: Listed,
  from: Int,
  to: Int,
) -> List<ToOpen> {
  proved require every time in times { max(from, to) < time }
  proved require every step in steps { step.adds_none_until(listed.name, max(from, to)) }
  claim if succeeds {
    every file in result { file.reason != :might_hold }
  }

  archive.put(listed.name, stamp, times)
  search_after(edit archive, steps, listed, from, to)
}

fn search_after(
  edit archive: Index,
  steps: [Step],
  listed: Listed,
  from: Int,
  to: Int,
) -> List<ToOpen> {
  proved require if archive.start_of(listed.name) is some(start) { max(from, to) < start }
  proved require every step in steps { step.adds_none_until(listed.name, max(from, to)) }
  claim every file in result { file.reason != :might_hold }

  for step in steps {
    invariant if archive.start_of(listed.name) is some(start) { max(from, to) < start }

    _ = step.is_taken_by(edit archive)
  }

  archive.search(from, to, [listed])
}

// A range that left a file out before a trim still does, when the file is listed with its new
// stamp.
pub fn trim_adds_no_false_alarm(
  edit archive: Index,
  name: Str,
  previous_stamp: Str,
  stamp: Str,
  instant: Int,
  from: Int,
  to: Int,
) -> Bool {
  claim if succeeds { result }

  before = archive.search(from, to, [Listed { name, stamp: previous_stamp }])
  archive.trim(name, previous_stamp, stamp, instant)
  after = archive.search(from, to, [Listed { name, stamp }])
  after.is_empty() or not before.is_empty()
}

// After an append with no times, a file that's listed with its new stamp gets the answer that it
// did with its previous one.
pub fn empty_append_changes_no_answer(
  edit archive: Index,
  name: Str,
  previous_stamp: Str,
  stamp: Str,
  from: Int,
  to: Int,
) -> Bool {
  claim if succeeds { result }

  before = archive.search(from, to, [Listed { name, stamp: previous_stamp }])
  archive.append(name, previous_stamp, stamp, [])
  archive.search(from, to, [Listed { name, stamp }]) == before
}

// ---- A saved index

// Any index that's saved can be loaded, and then keeps just what it did.
pub fn index_reloads_as_it_was(archive: Index) -> Index {
  claim succeeds and result.is_same_as(archive)

  Index.load(archive.save())
}

// The reloaded index takes or refuses any step as the original does, and stays the same.
pub fn same_indexes_stay_same(edit one: Index, edit other: Index, step: Step) -> Bool {
  proved require one.is_same_as(other)
  claim result and one.is_same_as(other)

  step.is_taken_by(edit one) == step.is_taken_by(edit other)
}

// So they go on giving the same answers.
pub fn same_indexes_answer_alike(
  one: Index,
  other: Index,
  from: Int,
  to: Int,
  listed: Listed,
) -> Bool {
  proved require one.is_same_as(other)
  claim result

  one.search(from, to, [listed]) == other.search(from, to, [listed])
}

// A saved index is refused if it's cut short anywhere, or if anything is added to its end.
pub fn index_is_refused_at_another_size(archive: Index, kept: Size, added: [u8]) -> Bool {
  claim result

  saved = archive.save()
  if kept < saved.size and loads_as_index(saved[..kept]) { return false }
  added.is_empty() or not loads_as_index(saved + added)
}

// It's refused if any one byte is changed.
pub fn index_is_refused_with_a_bad_byte(archive: Index, at: Size, byte: u8) -> Bool {
  claim result

  var saved = archive.save()
  if at >= saved.size or saved[at] == byte { return true }
  proof one_bad_byte_is_caught(saved, at, byte)
  saved[at] = byte
  not loads_as_index(saved)
}

// A saved index and a saved filter never load as each other.
pub fn are_never_mixed_up(archive: Index, filter: Filter) -> Bool {
  claim result

  _ = load(archive.save()) catch _ { return not loads_as_index(filter.save()) }
  false
}

fn loads_as_index(saved: [u8]) -> Bool {
  _ = Index.load(saved) catch _ { return false }
  true
}
