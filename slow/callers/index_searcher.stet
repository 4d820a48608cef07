// A caller that only loads an index and searches it, and claims not to panic whatever it's given.
import tremor/index { Index, Listed }

fn count_to_open(saved: [u8], listing: [Listed]) -> Size {
  claim never panics except ["deep recursion"]  // This claim can't tell that a search is shallow.
  claim terminates

  archive = Index.load(saved) catch _ { return listing.size }
  archive.search(0, 60, listing).size
}

fn main() {
  listing = [Listed { name: "station", stamp: "" }]
  for saved in Env.args() { Console.print("{count_to_open(saved, listing)}") }
}
