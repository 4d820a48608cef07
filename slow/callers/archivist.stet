// A caller that uses every call of the index, and claims that a time it has kept is found.
import tremor/index { Index, Listed }

fn must_open(edit archive: Index, times: [Int], time: Int) -> Bool {
  claim if succeeds { result }

  archive.put("station", "before", times)
  archive.append("station", "before", "grown", [time])
  archive.trim("station", "grown", "after", time)
  not archive.search(time, time, [Listed { name: "station", stamp: "after" }]).is_empty()
}

fn main() {
  var archive = Index.new(8)
  Console.print("{must_open(edit archive, Env.args().filter_map(arg => arg.to_int()), 60)}")
  archive.remove("station")
  Console.print("{Index.load(archive.save()).save().size} bytes")
}
