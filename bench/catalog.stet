// Made-up catalogs of event times, in nanoseconds since 1970. A seed always gives the same one.
import random { Rng }

pub const second = 1_000_000_000
pub const minute = 60 * second
pub const day = 24 * 60 * minute

const start = 946_684_800 * second  // The first instant of 2000.

pub type Kind = steady | aftershocks

// Returns sorted times, of which there's one in each `mean_gap` on average.
pub fn make(kind: Kind, count: Size, mean_gap: Int, seed: Int) -> List<Int> {
  var rng = random.new(seed), times = List<Int>()
  span = count * mean_gap
  while times.size < count {
    shock = start + rng.below(span)
    times.push(shock)
    if kind is :aftershocks {
      for _ in 0..min(aftershock_count(edit rng), count - times.size) {
        times.push(shock + aftershock_delay(edit rng))
      }
    }
  }

  times.sort_by_int(time => time)
  times
}

// Half of all shocks have no aftershocks, and one in a thousand has a thousand or more.
fn aftershock_count(edit rng: Rng) -> Int { 100_000 / rng.between(1, 100_000) - 1 }

// By Omori's law their rate falls as 1 / delay, here from a second after the shock to a month.
fn aftershock_delay(edit rng: Rng) -> Int {
  delay = F64(second) * F64(30 * day / second).pow(rng.float())
  delay.to_int() else panic("a delay is at most a month")
}
