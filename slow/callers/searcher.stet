// A caller that only loads a filter and asks it, and claims not to panic whatever bytes it's given.
import tremor

fn must_open(saved: [u8], from: Int, to: Int) -> Bool {
  claim never panics except ["deep recursion"]  // This claim can't tell that a search is shallow.
  claim terminates

  filter = tremor.load(saved) catch _ { return true }
  filter.might_hold(from, to)
}

fn main() {
  for saved in Env.args() { Console.print("{must_open(saved, 0, 60)}") }
}
