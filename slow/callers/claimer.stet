// A caller that uses every call of a lone filter, and claims the package's main rule as its own.
import tremor

fn must_open(times: [Int], from: Int, to: Int) -> Bool {
  claim if any time in times { from <= time <= to } { result }

  built = tremor.build(times) catch _ { return true }
  filter = tremor.load(built.save()) catch _ { return true }
  filter.might_hold(from, to)
}

fn main() {
  times = Env.args().filter_map(arg => arg.to_int())
  Console.print("{must_open(times, 0, 60)}, in {tremor.build(times).memory_size()} bytes")
}
