// Short ways to set up an index and to search it.
import tremor/index { Index, Listed }

// A and B have events that don't overlap, and C has none.
pub fn three_files() -> Index {
  var archive = Index.new()
  archive.put("A", "a1", [1000, 52_000, 52_400, 9_000_000])
  archive.put("B", "b1", [20_000_000, 30_000_000])
  archive.put("C", "c1", [])
  archive
}

// Takes a listing such as "A a1, B b1", and returns an answer such as "A stale, B might hold".
pub fn search(archive: Index, listing: Str, from: Int, to: Int) -> Text {
  files = listing.split(',').map(entry => {
    [name, stamp] = entry.words().list() else panic("a listed file has a name and a stamp")
    Listed { name, stamp }
  })

  archive.search(from, to, files).map(file => "{file.name} {file.reason}").join(", ")
}

// Searches for the file "F", whose stamp has to be the recorded one.
pub fn might_hold(archive: Index, stamp: Str, from: Int, to: Int) -> Bool {
  found = archive.search(from, to, [Listed { name: "F", stamp }])
  expect found.all(file => file.reason is :might_hold)
  not found.is_empty()
}
