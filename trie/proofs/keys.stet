// Why the forks that are worked out from a window of 65 times are those of the whole file.
part of keys

// The first fork after lane `k` that isn't a repeat's.
spec fn next_fork(befores: [u8], last_after: u8, k: Int) -> u8 {
  decreases 64 - k

  if k >= 63 { return last_after }
  next = befores.get(k + 1) else 0
  if next > 0 { next } else { next_fork(befores, last_after, k + 1) }
}

// A lane has found its next fork, or else knows that it's more than `distance` lanes ahead.
spec fn has_looked(befores: [u8], last_after: u8, k: Int, found: u8, distance: Int) -> Bool {
  if found > 0 { return found == next_fork(befores, last_after, k) }
  k + distance < 64
    and next_fork(befores, last_after, k) == next_fork(befores, last_after, k + distance)
}

spec fn befores_in(window: [u64], is_first: Bool) -> [u8] {
  opaque

  claim result.size == group_size
  claim every k in 0..group_size {
    result[k] == if is_first and k == 0 { 9 } else { fork_before(window, k + 1) }
  }

  range_list(0, group_size)
    .map(k => if is_first and k == 0 { above_root } else { u8(fork_before(window, k + 1)) })
}

spec fn Group.is_of_window(self, window: [u64], is_first: Bool, last_after: u8) -> Bool {
  befores = befores_in(window, is_first)
  (every k in 0..group_size {
    @forks[k] == 16 * befores[k] + min(befores[k], next_fork(befores, last_after, k))
  })
    and every k in 0..group_size {
      every byte in 0..8 { @byte_at(k, byte) == byte_of(key_at(window, k + 1), byte) }
    }
}

proof fn changes_give_width(changes: u64, k: Byte, flips: u64) {
  require every byte in 0..8 {
    has_bit(changes, 8 * k + byte) == (byte_of(flips, byte) != 0)
  }

  claim u64(byte_of(changes, k)).bit_width() == byte_width(flips)

  flags_give_width(byte_of(changes, k), flips)
}

proof fn flags_give_width(changed: u8, flips: u64) {
  require every byte in 0..8 { has_bit(changed, byte) == (byte_of(flips, byte) != 0) }
  claim u64(changed).bit_width() == byte_width(flips)

  prove u64(changed).bit_width() == (flips.bit_width() + 7) / 8 by bits
}

proof fn next_fork_is_ahead(befores: [u8], last_after: u8, all: [u64], at: Int, k: Int) {
  require befores.size == 64, at >= 0, 0 <= k < 64, last_after == fork_ahead(all, at + 63)
  require every lane in 0..64 { befores[lane] == fork_before(all, at + lane) }
  decreases 64 - k
  claim next_fork(befores, last_after, k) == fork_ahead(all, at + k)

  if k < 63 { next_fork_is_ahead(befores, last_after, all, at, k + 1) }
}

proof fn window_is_right(
  group: Group,
  window: [Int],
  times: [Int],
  first: Int,
  at: Int,
  last_after: u8,
) {
  require 0 <= at < times.size, window.size == group_size + 1
  require every k in 0..window.size { window[k] == times[min(max(at + k - 1, 0), times.size - 1)] }
  require group.is_of_window(keys_of(window, first), at == 0, last_after)

  spec all = keys_of(times, first)
  claim is_sorted(window) == has_no_fall(times, at, at + group_size)
  claim if last_after == fork_ahead(all, at + 63) { group.is_of(all, at) }
  claim every lane in times.size - at..group_size { group.forks[lane] == 0 }

  near = keys_of(window, first)
  befores = befores_in(near, at == 0)
  prove every index in max(at, 1)..min(at + group_size, times.size) {
    times[index - 1] == window[index - at] and times[index] == window[index - at + 1]
  }

  prove every k in 0..group_size { key_at(near, k + 1) == key_at(all, at + k) }
  prove every k in 0..group_size { befores[k] == fork_before(all, at + k) }

  if last_after == fork_ahead(all, at + 63) {
    prove every k in 0..group_size { group.forks[k] == fork_of(all, at + k) } by {
      next_fork_is_ahead(befores, last_after, all, at, k)
    }
  }
}
