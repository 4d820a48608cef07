// A caller that only searches an empty index, and so never makes a filter.
import tremor/index { Index, Listed }

fn main() {
  for file in Index.new().search(0, 10, [Listed { name: "A", stamp: "a1" }]) {
    Console.print("{file.name}: {file.reason}")
  }
}
