// Grows an index's files an event at a time, and compares its answers with a plain sorted list's.
import tremor/index { Index, Listed }
import ./measure { Range, Tally }

// Returns the file as it's now listed. Its stamp is how many events it has.
pub fn grow(edit archive: Index, name: Str, times: [Int]) -> Listed {
  var file = Listed { name, stamp: "0" }
  archive.put(name, file.stamp, [])
  for count, time in times {
    stamp = "{count + 1}"
    archive.append(name, file.stamp, stamp, [time])
    file.stamp = stamp
  }

  file
}

// The file gains a time, and drops those before `oldest`. Its stamp is left as it is.
pub fn slide(edit archive: Index, file: Listed, time: Int, oldest: Int) {
  archive.append(file.name, file.stamp, file.stamp, [time])
  archive.trim(file.name, file.stamp, file.stamp, oldest)
}

pub fn tally(archive: Index, file: Listed, times: [Int], ranges: [Range]) -> Tally {
  listing = [file]
  answers = ranges.map(range => not archive.search(range.from, range.to, listing).is_empty())
  measure.tally_of(answers, measure.ask_list(times, ranges))
}
