// Event times and ranges that reach the trie's corners, which plain generated Ints seldom do.
import random
import ./model

pub type Scale = Int where 0 <= it <= 62

// A gap of `steps << scale`. Mixing scales gives long shared prefixes, and bytes of 0 and 255.
pub data Gap { steps: u8, scale: Scale }
pub type Gaps = List<Gap> where it.size <= 24

// A gap that would pass the latest possible time ends there.
pub fn times_from(first: Int, gaps: [Gap]) -> List<Int> {
  var times: List<Int> = [first]
  for gap in gaps {
    next = i128(times[times.size - 1]) + (i128(gap.steps) << gap.scale)
    times.push(Int(min(next, i128(Int.max_value()))))
  }

  times
}

// Returns sorted times whose gaps are below 2^scale, and in bursts far shorter than that.
pub fn bursts(seed: Int, count: Size, scale: Int) -> List<Int> {
  var rng = random.new(seed), time = -(1 << scale), gap_scale = scale
  List.filled_by(count, _ => {
    if rng.below(100) == 0 {
      gap_scale = if rng.chance(0.5) { scale } else { rng.below(scale + 1) }
    }

    time += rng.below(1 << gap_scale)
    time
  })
}

// Returns about 8,000 times in 500 slots of 256 << `shift`. Most slots have a dozen, and a few have
// none, one or hundreds.
pub fn wide_nodes(shift: Int) -> List<Int> {
  var rng = random.new(shift), times: List<Int> = [0]
  for slot in 0..500 {
    for _ in 0..[0, 1, 400, 12][min(slot % 97, 3)] {
      times.push((slot << (shift + 8)) + rng.below(256 << shift))
    }
  }

  times.sorted()
}

// Returns the instants at which an answer could change, and those on each side of them, in order.
pub fn critical_instants(times: [Int], stretches: [model.Stretch]) -> List<Int> {
  var instants: List<Int> = [Int.min_value(), Int.max_value()]
  for instant in times.list() + stretches.flat_map(stretch => [stretch.from, stretch.to]) {
    for step in -1..=1 {
      if instant.checked_add(step) is some(near) { instants.push(near) }
    }
  }

  instants.sort()
  instants.dedup()
  instants
}

// Visits the ranges from each instant to itself, the next few, and ever fewer beyond those.
pub fn each_range(instants: [Int], visit: fn(Int, Int)) {
  for index, from in instants {
    var ahead = 0
    while index + ahead < instants.size {
      visit(from, instants[index + ahead])
      ahead = if ahead < 5 { ahead + 1 } else { ahead * 4 }
    }
  }
}
