// A caller that only saves an empty index, and so never makes a filter.
import tremor/index { Index }

fn main() { Console.print("{Index.new().save().size}") }
