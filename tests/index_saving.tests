import crc
import tremor
import tremor/index { Index, Listed, LoadError }
import ./archives { search, three_files }
import ./plain_writer { with_checksum }
import ./samples

fn saved_with(body: [u8]) -> List<u8> {
  with_checksum(concat(["TRMX", [u8(1)], u64(body.size).le_bytes(), body]))
}

// A saved filter, less its header and checksum. These tests' segments are under 128 bytes.
fn segment(times: [Int]) -> List<u8> {
  saved = tremor.build(times).save()
  concat([[u8(saved.size - 9)], saved[5..saved.size - 4]])
}

// The file "F", with the stamp "f1".
fn file_with(segments: [List<Int>], waiting: [Int]) -> List<u8> {
  var out = concat([[u8(1)], "F", [u8(2)], "f1", [u8(segments.size)]])
  for times in segments { out += segment(times) }
  out.push(u8(waiting.size))
  for time in waiting { out.put_le_i64(time) }
  out
}

// The same file, with one segment whose start has moved.
fn trimmed_file_with(start: Int, times: [Int]) -> List<u8> {
  concat([[u8(1)], "F", [u8(2)], "f1", [u8(1), 8], u64.wrap(start).le_bytes(), segment(times), [0]])
}

test "an index's format, worked by hand" {
  expect Index.new(56).save() == saved_with([56, 0])

  var archive = Index.new()
  archive.put("F", "f0", [-900, -500, -20])
  archive.append("F", "f0", "f1", [-20, 7])
  expect archive.save() == saved_with([4, 1] + file_with([[-900, -500, -20]], [-20, 7]))

  archive.put("F", "f0", [-900, -500, -20])
  archive.trim("F", "f0", "f1", -500)
  expect archive.save() == saved_with([4, 1] + trimmed_file_with(-500, [-900, -500, -20]))
}

// C gains the earliest and the latest possible times, with a reload between them.
fn with_extreme_times() -> Index {
  var archive = three_files()
  archive.append("A", "a1", "a2", [9_000_000, 15_000_000])
  archive.append("C", "c1", "c2", [Int.min_value()])
  archive.append("C", "c2", "c3", [])
  archive = Index.load(archive.save())
  archive.append("C", "c3", "c4", [Int.max_value()])
  archive
}

test "a loaded index takes appends as before" {
  time = each(Int.min_value(), Int.max_value())
  expect search(with_extreme_times(), "C c4", time, time) == "C might hold"
}

test "an index with any byte changed, cut short or added to is refused" {
  saved = with_extreme_times().save()
  for at in 0..saved.size {
    expect Index.load(saved[..at]) fails _
    for flips in 1..256 {
      var damaged = copy saved
      damaged[at] ^= u8(flips)
      expect Index.load(damaged) fails _
    }
  }

  for byte in 0..256 { expect Index.load(saved + [u8(byte)]) fails :damaged }
  expect Index.load(with_checksum(saved)) fails :damaged
}

test "an index and a filter never load as each other" {
  expect tremor.load(each(Index.new(), with_extreme_times()).save()) fails :not_a_filter
  expect Index.load(tremor.build([]).save()) fails :not_an_index
  expect Index.load(tremor.build([1000, 52_000]).save()) fails :not_an_index
}

test "a refusal to load an index says what's wrong" {
  var later = Index.new().save()
  later[4] = 2
  expect Index.load(later) fails :unknown_version(2)
  expect "{LoadError.damaged}" == "the index is damaged, cut short or added to"
}

fn refusal_of(saved: [u8]) -> Text {
  _ = Index.load(saved) catch e { return "{e}" }
  panic("the index loaded")
}

test "no bytes aren't an index, and just its first four are one that's cut short" {
  expect refusal_of([]) == "this isn't a saved tremor index"
  expect refusal_of("TRMX") == "the index is damaged, cut short or added to"
}

test "an index never has the version 129 that a filter can" {
  saved = Index.new().save()
  var bytes = copy saved[..saved.size - 4]
  bytes[4] = 129
  expect refusal_of(with_checksum(bytes))
    == "the index is in format 129, which this version can't read"
}

test "an index whose parts don't fit together is refused, even with the right checksum" {
  file = file_with([[1, 5], [5, 9]], [9, 9])
  expect Index.load(saved_with([4, 1] + file)).save() == saved_with([4, 1] + file)
  trimmed = saved_with([4, 1] + trimmed_file_with(5, [1, 5]))
  expect Index.load(trimmed).save() == trimmed

  huge: List<u8> = [0xff, 0xff, 0xff, 0xff, 0xff, 0xff, 0xff, 0x7f]
  bodies: List<List<u8>> = [
    [],
    [57, 0],  // Too many extra bits.
    [4, 0, 0],  // A spare byte.
    [4, 2] + file,  // A missing file.
    [4, 2] + file + file,  // A name that comes twice.
    [4, 1, 1, 0xff, 0, 0, 0],  // A name that isn't text.
    [4, 1, 0, 0, 1, 0, 0],  // A segment with no events.
    [4, 1] + file_with([[1, 5], [4, 9]], []),  // Segments that overlap.
    [4, 1] + file_with([[1, 5]], [4]),  // A waiting time that's inside a segment.
    [4, 1] + file_with([], [2, 1]),  // Waiting times that are out of order.
    [4, 1] + trimmed_file_with(1, [1, 5]),  // A start that hasn't moved.
    [4, 1] + trimmed_file_with(6, [1, 5]),  // A start that's past its segment.
    [4] + huge,  // More files, segments or times than there are bytes.
    [4, 1, 0, 0] + huge,
    [4, 1, 0, 0, 0] + huge,
  ]

  for body in bodies { expect Index.load(saved_with(body)) fails :malformed }
}

test "a forged index is refused, or can be used without a panic" {
  times = samples.bursts(1, 300, 20)
  var archive = Index.new()
  archive.put("F", "1", times[..30])
  archive.append("F", "1", "1", times[30..290])
  archive.append("F", "1", "1", times[290..])
  if each(false, true) { archive.trim("F", "1", "1", times[10]) }
  saved = archive.save()

  var accepted = 0
  for bit in 0..8 * (saved.size - 4) {
    var bytes = copy saved[..saved.size - 4]
    bytes[bit / 8] ^= u8(1) << (bit % 8)
    var forged = Index.load(with_checksum(bytes)) catch _ { continue }
    accepted += 1
    forged.append("F", "1", "1", List.filled(256, Int.max_value())) catch _ {}
    for at in 0..times.size by 29 {
      _ = forged.search(times[at], times[at] + 9, [Listed { name: "F", stamp: "1" }])
    }

    expect Index.load(forged.save()).save() == forged.save()
    forged.trim("F", "1", "1", times[bit % times.size]) catch _ {}
    expect Index.load(forged.save()).save() == forged.save()
  }

  expect accepted > 0
}

// The size and checksum are of what the first release with an index saved.
test "a file that was never trimmed is saved as it always was, so earlier indexes load" {
  times = samples.bursts(1, 1000, 40)
  var archive = three_files()
  archive.put("F", "1", times[..300])
  for time in times[300..] { archive.append("F", "1", "1", [time]) }

  saved = archive.save()
  expect (saved.size, crc.crc32(0, saved[..saved.size - 4])) == (3113, 1_101_259_897)
  expect Index.load(saved).save() == saved
}
