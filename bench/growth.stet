// Grows an index's files for the benchmarks and the tests, and compares its answers with a plain
// sorted list's.
import tremor/index { Index, Listed }
import ./measure { Range, Tally }

// Puts the first `put_count` times, and appends the rest in batches. Returns the file as it's now
// listed. Its stamp is how many events it has, and whenever that's a multiple of `reload_every`
// after an append, the index is saved and loaded.
pub fn grow(
  edit archive: Index,
  name: Str,
  times: [Int],
  put_count: Size = 0,
  batch_size: Size = 1,
  reload_every: Size? = none,
) -> Listed {
  var file = Listed { name, stamp: "{put_count}" }, count = put_count
  archive.put(name, file.stamp, times[..put_count])
  for batch in times[put_count..].chunks(batch_size) {
    count += batch.size
    stamp = "{count}"
    archive.append(name, file.stamp, stamp, batch)
    file.stamp = stamp
    if reload_every is some(period) and count % period == 0 { archive = Index.load(archive.save()) }
  }

  file
}

// The file gains a time, and drops those before `oldest`. Its stamp is left as it is.
pub fn slide(edit archive: Index, file: Listed, time: Int, oldest: Int) {
  archive.append(file.name, file.stamp, file.stamp, [time])
  archive.trim(file.name, file.stamp, file.stamp, oldest)
}

pub fn tally(archive: Index, file: Listed, times: [Int], ranges: [Range]) -> Tally {
  listing = [file]
  answers = ranges.map(range => not archive.search(range.from, range.to, listing).is_empty())
  measure.tally_of(answers, measure.ask_list(times, ranges))
}
