// What each level of a file's trie holds, worked out a key at a time. This is only for proofs.
import ./fields { packed }
import ./flags { positions, positions_join }
import ./forks { cut_off, fork_before, key_at }

// A level, or the part of it that some keys add, in the sparse form.
pub spec data Rows {
  labels: List<u8> = [],
  starts: List<Bool> = [],
  has_child: List<Bool> = [],
  extras: List<Bool> = [],
}

pub spec fn Rows.then(self, next: Rows) -> Rows {
  Rows {
    labels: @labels + next.labels,
    starts: @starts + next.starts,
    has_child: @has_child + next.has_child,
    extras: @extras + next.extras,
  }
}

// A flag for each key that adds an edge to the level for `byte`.
pub spec fn edge_flags(keys: [u64], byte: Int) -> [Bool] {
  opaque

  claim result.size == keys.size
  claim every index in 0..keys.size {
    result[index] == (cut_off(keys, index) <= byte + 1 <= fork_before(keys, index))
  }

  range_list(0, keys.size)
    .map(index => cut_off(keys, index) <= byte + 1 <= fork_before(keys, index))
}

// A flag for each key that's cut off there.
pub spec fn leaf_flags(keys: [u64], byte: Int) -> [Bool] {
  opaque

  claim result.size == keys.size
  claim every index in 0..keys.size { result[index] == (cut_off(keys, index) == byte + 1) }

  range_list(0, keys.size).map(index => cut_off(keys, index) == byte + 1)
}

pub spec fn keys_at(keys: [u64], indexes: [Int]) -> [u64] {
  indexes.map(index => key_at(keys, index))
}

// What the keys `from..to` add to the level for `byte`.
pub spec fn rows_of(keys: [u64], byte: Int, extra_bits: Size, from: Int, to: Int) -> Rows {
  opaque

  require 0 <= byte < 8

  edges = positions(edge_flags(keys, byte), from, to)
  leaves = positions(leaf_flags(keys, byte), from, to)
  width = min(extra_bits, 8 * byte)
  Rows {
    labels: edges.map(index => byte_of(key_at(keys, index), byte)),
    starts: edges.map(index => fork_before(keys, index) > byte + 1),
    has_child: edges.map(index => cut_off(keys, index) <= byte),
    extras: packed(keys_at(keys, leaves), 8 * byte - width, width),
  }
}

pub proof fn rows_join(keys: [u64], byte: Int, extra_bits: Size, from: Int, middle: Int, to: Int) {
  require 0 <= byte < 8, from <= middle <= to
  claim rows_of(keys, byte, extra_bits, from, to)
    == rows_of(keys, byte, extra_bits, from, middle)
      .then(rows_of(keys, byte, extra_bits, middle, to))

  unfold rows_of(keys, byte, extra_bits, from, to)
  unfold rows_of(keys, byte, extra_bits, from, middle)
  unfold rows_of(keys, byte, extra_bits, middle, to)
  positions_join(edge_flags(keys, byte), from, middle, to)
  leaves = leaf_flags(keys, byte)
  positions_join(leaves, from, middle, to)
  (early, late) =
    (keys_at(keys, positions(leaves, from, middle)), keys_at(keys, positions(leaves, middle, to)))
  width = min(extra_bits, 8 * byte)
  fields.packed_join(early, late, 8 * byte - width, width)
}
