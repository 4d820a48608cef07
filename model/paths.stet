// A key cut in two at a level: the path that leads there, and the tail that's left. This is only
// for proofs.
import ./flags { lowest }

// What's left of a key without its lowest `shift` bits.
pub spec fn path_of(key: u64, shift: Int) -> Int {
  opaque

  claim result >= 0

  if 0 <= shift < 64 { key >> shift } else { 0 }
}

// A key's lowest `shift` bits.
pub spec fn tail_of(key: u64, shift: Int) -> Int {
  opaque

  lowest(key, shift)
}

pub proof fn path_steps(key: u64, shift: Int) {
  require 0 <= shift <= 56
  claim path_of(key, shift) == key >> shift
  claim path_of(key, shift + 8) == path_of(key, shift) / 256
  claim u8.wrap(key >> shift) == path_of(key, shift) % 256
}

pub proof fn paths_keep_order(early: u64, late: u64, shift: Int) {
  claim if early <= late { path_of(early, shift) <= path_of(late, shift) }
  claim if early <= late and path_of(early, shift) == path_of(late, shift) and shift >= 0 {
    tail_of(early, shift) <= tail_of(late, shift)
  }
}

pub proof fn tails_keep_order(early: u64, late: u64, shift: Int) {
  require 0 <= shift <= 56, tail_of(early, shift + 8) <= tail_of(late, shift + 8)
  claim u8.wrap(early >> shift) <= u8.wrap(late >> shift)
  claim if u8.wrap(early >> shift) == u8.wrap(late >> shift) {
    tail_of(early, shift) <= tail_of(late, shift)
  }

  unfold tail_of(early, shift)
  unfold tail_of(late, shift)
  unfold tail_of(early, shift + 8)
  unfold tail_of(late, shift + 8)
}

pub proof fn tail_has_limits(key: u64, shift: Int) {
  claim tail_of(0, shift) <= tail_of(key, shift) <= tail_of(u64.max_value(), shift)
}
