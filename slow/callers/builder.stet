// A caller that only builds and saves a filter, with the extra bits that it's told to keep.
import tremor { ExtraBits }

data BadArgument {}

fn main() {
  numbers = Env.args().map(arg => arg.to_int() else fail BadArgument {})
  extra_bits = ExtraBits.of(numbers.first() else fail BadArgument {}) else fail BadArgument {}
  Console.print("{tremor.build(numbers[1..], extra_bits).save().size} bytes")
}
