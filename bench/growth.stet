// Grows an index's files an event at a time, and compares its answers with a plain sorted list's.
import tremor/index { Index, Listed }
import ./measure { Range, Tally }

// Returns the file as it's now listed. Its stamp is how many events it has.
pub fn grow(edit archive: Index, name: Str, times: [Int]) -> Listed {
  var file = Listed { name, stamp: "0" }
  archive.put(name, file.stamp, [])
  for count, time in times {
    stamp = "{count + 1}"
    archive.append(name, file.stamp, stamp, [time])
    file.stamp = stamp
  }

  file
}

pub fn tally(archive: Index, file: Listed, times: [Int], ranges: [Range]) -> Tally {
  listing = [file]
  answers = ranges.map(range => not archive.search(range.from, range.to, listing).is_empty())
  measure.tally_of(answers, measure.ask_list(times, ranges))
}
