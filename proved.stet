// Laws about several calls. This file is only here for its proofs, and users can't import it.
import crc
import ./tremor { ExtraBits, Filter, build, has_right_checksum, load }

// A range that has a tremor in it, or on an endpoint, is never called empty.
pub fn hides_no_tremor(times: [Int], extra_bits: ExtraBits, from: Int, to: Int) -> Bool {
  claim if succeeds and any time in times { from <= time <= to or to <= time <= from } { result }

  build(times, extra_bits).might_hold(from, to)
}

// A range that's wholly outside a file's events is called empty, and one that holds its first or
// last event isn't, whichever way round its instants come.
pub fn is_exact_at_the_ends(times: [Int], extra_bits: ExtraBits, from: Int, to: Int) -> Bool {
  claim if succeeds { result }

  answer = build(times, extra_bits).might_hold(from, to)
  if times.is_empty() { return not answer }
  first = times[0]
  last = times[times.size - 1]
  (early, late) = if from <= to { (from, to) } else { (to, from) }
  if late < first or early > last { return not answer }
  answer or not (early <= first <= late or early <= last <= late)
}

// Any filter that's saved can be loaded, and then gives the same answers.
pub fn reloads_with_same_answers(filter: Filter, from: Int, to: Int) -> Bool {
  claim succeeds and result

  load(filter.save()).might_hold(from, to) == filter.might_hold(from, to)
}

// A saved filter that's cut short anywhere is refused.
pub fn is_refused_when_cut_short(filter: Filter, lost: Size) -> Bool {
  require lost > 0
  claim result

  saved = filter.save()
  part = saved[..max(saved.size - lost, 0)]
  _ = load(part) catch _ { return true }
  false
}

// Whatever `load` accepts, it refuses once any one byte is changed.
pub proof fn one_bad_byte_is_caught(saved: [u8], at: Int, byte: u8) {
  require has_right_checksum(saved), 0 <= at < saved.size, byte != saved[at]
  claim not has_right_checksum(saved.with_item_at(at, byte))

  if at < saved.size - 4 { crc.crc32_shows_change(0, saved[..saved.size - 4], at, byte) }
}
