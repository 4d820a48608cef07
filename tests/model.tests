// Plain versions to compare the filter with. They call none of its code.

// The truth: whether a sorted list has a time in `from..=to`.
pub fn list_holds(times: [Int], from: Int, to: Int) -> Bool {
  times.get(times.partition_point(time => time < from)) is some(time) and time <= to
}

pub data Stretch { from: Int, to: Int }

// Returns the times that each event's cut-off byte string and extra bits could stand for, in order.
// The filter should raise an alarm for exactly the ranges that touch one of these.
pub fn stretches_of(times: [Int], extra_bits: Int) -> List<Stretch> {
  if times.is_empty() { return [] }
  first = i128(times[0])
  last = i128(times[times.size - 1])
  var key_size = 1
  while last - first >= i128(1) << (8 * key_size) { key_size += 1 }

  var offsets = times.map(time => i128(time) - first)
  offsets.dedup()
  strings = offsets.map(offset => u64(offset).be_bytes()[8 - key_size..].list())

  List.filled_by(offsets.size, index => {
    var shared = 0
    for neighbour in [index - 1, index + 1] {
      if strings.get(neighbour) is some(other) {
        shared = max(shared, strings[index].common_prefix(other).size)
      }
    }

    lost_bits = max(8 * (key_size - shared - 1) - extra_bits, 0)
    length = i128(1) << lost_bits
    from = first + offsets[index] / length * length
    Stretch { from: Int(from), to: Int(min(from + length - 1, last)) }
  })
}

pub fn touches(stretches: [Stretch], from: Int, to: Int) -> Bool {
  stretches.get(stretches.partition_point(it => it.to < from)) is some(next) and next.from <= to
}
