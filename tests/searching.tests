import tremor { ExtraBits, OutOfOrder }
import tremor/index { AppendError, Index, Listed, ToOpen }
import ./archives { might_hold, search, three_files }
import ./model
import ./samples { Gaps }

test "a search returns the files that might hold a tremor, in the listing's order" {
  archive = three_files()
  listing = "B b1, C c1, A a1"
  expect search(archive, listing, 50_000, 52_000) == "A might hold"
  expect search(archive, listing, 20_000_000, 9_000_000) == "B might hold, A might hold"
  expect search(archive, listing, 10_000_000, 19_000_000) == ""
}

test "a stale or unknown file is returned whatever the range, and an unlisted one never is" {
  archive = three_files()
  listing = "A a2, D d1, C c1, A a1"
  expect search(archive, listing, 20_000_000, 30_000_000) == "A stale, D not indexed"
  expect search(archive, listing, 1000, 1000) == "A stale, D not indexed, A might hold"
  expect archive.search(Int.min_value(), Int.max_value(), []).is_empty()
}

test "a file that's listed twice is returned twice" {
  var archive = Index.new()
  archive.put("F", "1", [1000, 2000])
  listing = "F 1, G 1, F 1, G 1"
  expect search(archive, listing, 1000, 1000)
    == "F might hold, G not indexed, F might hold, G not indexed"
  expect search(archive, listing, 2001, 3000) == "G not indexed, G not indexed"
}

test "removing a file forgets it, and putting one replaces it" {
  var archive = three_files()
  archive.remove("B")
  archive.remove("B")
  archive.put("A", "a9", [7])
  expect search(archive, "A a9, B b1", 52_000, 52_000) == "B not indexed"
  expect search(archive, "A a9, B b1", 7, 7) == "A might hold, B not indexed"
}

test "an index whose files are all removed is like a new one" {
  var archive = Index.new()
  archive.put("F", "1", [1000, 2000])
  archive.put("G", "1", [5])
  archive.append("G", "1", "2", [6])
  archive.trim("G", "2", "2", 6)
  archive.remove("F")
  archive.remove("G")
  expect archive.save() == Index.new().save() and archive.save().size == 19
  expect archive.append("G", "2", "3", [7]) fails :unknown_name
  expect "{AppendError.unknown_name}" == "the index has no file with this name"
}

test "a put that's out of order is refused, and changes nothing" {
  var archive = three_files()
  expect archive.put(each("A", "D"), "a3", [4, 5, 3]) fails OutOfOrder { index: 2 }
  expect search(archive, "A a1, D a3", 1000, 1000) == "A might hold, D not indexed"
  expect archive.save() == three_files().save()
}

test "names and stamps are any text, and are compared exactly" {
  texts: List<Text> = ["", " ", "a", "A", "a ", "a\u{0}", "\u{e9}", "e\u{301}"]
  recorded = texts[each(0..texts.size)]
  var archive = Index.new()
  archive.put(recorded, recorded, [5])
  if each(false, true) { archive = Index.load(archive.save()) }
  for text in texts {
    listing = [Listed { name: text, stamp: recorded }, Listed { name: recorded, stamp: text }]
    expect archive.search(5, 5, listing) == [
      ToOpen { name: text, reason: if text == recorded { :might_hold } else { :not_indexed } },
      ToOpen { name: recorded, reason: if text == recorded { :might_hold } else { :stale } },
    ]
  }
}

fn expect_lone_answers(times: [Int], extra_bits: ExtraBits) {
  filter = tremor.build(times, extra_bits)
  var archive = Index.new(extra_bits)
  archive.put("F", "1", times)
  instants = samples.critical_instants(times, model.stretches_of(times, extra_bits))
  samples.each_range(instants, (from, to) => {
    expect might_hold(archive, "1", from, to) == filter.might_hold(from, to)
  })
}

test "a file that was put answers as a lone filter does" (
  first: Int,
  gaps: Gaps,
  extra_bits: ExtraBits,
) {
  expect_lone_answers(samples.times_from(first, gaps), extra_bits)
}

test "a file that was put with 1,000 events, or with none, answers as a lone filter does" {
  expect_lone_answers(samples.bursts(1, each(0, 1000), 27), each(0, 4, 56))
}
