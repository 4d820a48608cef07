// Why the plain levels of some sorted keys make a trie that has each key. This is only for proofs.
import ./edges { is_ordered, node_of }
import ./fields
import ./flags { is_set, ones_in, positions, rank_grows, rank_of }
import ./forks { byte_width, cut_off, fork_ahead, fork_before }
import ./plain { Rows, edge_flags, leaf_flags, rows_of }

// The keys are sorted, and `root` is the highest byte that the last one uses.
pub spec fn are_keys(keys: [u64], root: Int) -> Bool {
  keys.size > 0
    and root + 1 == max(byte_width(keys[keys.size - 1]), 1)
    and (every index in 1..keys.size { keys[index - 1] <= keys[index] })
    and every key in keys { key <= keys[keys.size - 1] }
}

pub spec fn level_rows(keys: [u64], byte: Int, extra_bits: Size) -> Rows {
  require 0 <= byte < 8

  rows_of(keys, byte, extra_bits, 0, keys.size)
}

// A flag for each key that starts a node of the level for `byte`.
pub spec fn node_flags(keys: [u64], byte: Int) -> [Bool] {
  opaque

  claim result.size == keys.size
  claim every index in 0..keys.size {
    result[index] == (cut_off(keys, index) <= byte + 1 < fork_before(keys, index))
  }

  range_list(0, keys.size).map(index => cut_off(keys, index) <= byte + 1 < fork_before(keys, index))
}

pub spec fn node_count(keys: [u64], byte: Int) -> Int { ones_in(node_flags(keys, byte)) }

// A key's path gets as far down as `byte`.
spec fn reaches(keys: [u64], index: Int, byte: Int) -> Bool {
  1 <= fork_before(keys, index) <= byte + 1 or fork_ahead(keys, index) <= byte + 1
}

proof fn bytes_at_fork(early: u64, late: u64, byte: Int) {
  require 0 <= byte < 8
  claim if byte_width(late ^ early) <= byte { byte_of(early, byte) == byte_of(late, byte) }
  claim if byte_width(late ^ early) == byte + 1 and early <= late {
    byte_of(early, byte) < byte_of(late, byte)
  }
}

proof fn fork_is_no_wider(early: u64, late: u64, largest: u64) {
  require early <= largest, late <= largest
  claim byte_width(late ^ early) <= byte_width(largest)
}

pub proof fn forks_are_below_root(keys: [u64], root: Int, index: Int) {
  require are_keys(keys, root), 0 <= index < keys.size
  decreases keys.size - index
  claim fork_ahead(keys, index) <= root + 1 and (index == 0 or fork_before(keys, index) <= root + 1)

  if index > 0 {
    fork_is_no_wider(keys[index - 1], keys[index], keys[keys.size - 1])
  }

  if index + 1 < keys.size { forks_are_below_root(keys, root, index + 1) }
}

proof fn position_at_rank(row: [Bool], at: Int) {
  require is_set(row, at)
  claim positions(row, 0, row.size).get(rank_of(row, at)) == at
}

// What a level says of the edge that a key adds.
proof fn edge_of_key(keys: [u64], byte: Int, extra_bits: Size, index: Int) {
  require 0 <= byte < 8, is_set(edge_flags(keys, byte), index)

  spec rows = level_rows(keys, byte, extra_bits)
  spec edge = rank_of(edge_flags(keys, byte), index)
  claim rows.labels.get(edge) == byte_of(keys[index], byte)
  claim is_set(rows.starts, edge) == is_set(node_flags(keys, byte), index)
  claim is_set(rows.has_child, edge) == is_set(node_flags(keys, byte - 1), index)

  position_at_rank(edge_flags(keys, byte), index)
}

// Counting nodes, children or leaves among the edges gives the same as counting among the keys.
proof fn counts_agree(keys: [u64], byte: Int, extra_bits: Size, count: Int) {
  require 0 <= byte < 8, 0 <= count <= keys.size
  decreases count

  spec rows = level_rows(keys, byte, extra_bits)
  spec edge_count = rank_of(edge_flags(keys, byte), count)
  claim rank_of(rows.starts, edge_count) == rank_of(node_flags(keys, byte), count)
  claim rank_of(rows.has_child, edge_count) == rank_of(node_flags(keys, byte - 1), count)
  claim edge_count
    == rank_of(leaf_flags(keys, byte), count) + rank_of(node_flags(keys, byte - 1), count)

  if count > 0 {
    counts_agree(keys, byte, extra_bits, count - 1)
    if edge_flags(keys, byte)[count - 1] { edge_of_key(keys, byte, extra_bits, count - 1) }
  }
}

// A key takes its own edge, or else the last one that a key before it added.
pub spec fn edge_taken(keys: [u64], byte: Int, index: Int) -> Int {
  rank_of(edge_flags(keys, byte), index + 1) - 1
}

proof fn takes_last_edge(keys: [u64], byte: Int, extra_bits: Size, index: Int) {
  require 0 <= byte < 8, 0 <= index < keys.size, reaches(keys, index, byte)
  decreases index

  spec rows = level_rows(keys, byte, extra_bits)
  claim rows.labels.get(edge_taken(keys, byte, index)) == byte_of(keys[index], byte)
  claim if reaches(keys, index, byte - 1) { is_set(rows.has_child, edge_taken(keys, byte, index)) }

  if edge_flags(keys, byte)[index] {
    edge_of_key(keys, byte, extra_bits, index)
  } else {
    prove index > 0 and fork_before(keys, index) <= byte
    takes_last_edge(keys, byte, extra_bits, index - 1)
    bytes_at_fork(keys[index - 1], keys[index], byte)
  }
}

proof fn labels_rise(keys: [u64], root: Int, byte: Int, extra_bits: Size, count: Int) {
  require are_keys(keys, root), 0 <= byte < 8, 0 <= count <= keys.size
  decreases count

  spec rows = level_rows(keys, byte, extra_bits)
  claim every edge in 0..min(rank_of(edge_flags(keys, byte), count), rows.labels.size) {
    is_set(rows.starts, edge) or (edge > 0 and rows.labels[edge - 1] < rows.labels[edge])
  }

  if count == 0 { return }
  index = count - 1
  labels_rise(keys, root, byte, extra_bits, index)
  if not edge_flags(keys, byte)[index] { return }
  edge_of_key(keys, byte, extra_bits, index)
  if fork_before(keys, index) == byte + 1 {
    takes_last_edge(keys, byte, extra_bits, index - 1)
    bytes_at_fork(keys[index - 1], keys[index], byte)
  }
}

// The rows are a whole level, whose leaves keep `width` bits.
pub spec fn is_level(rows: Rows, width: Int) -> Bool {
  rows.starts.size == rows.labels.size
    and rows.has_child.size == rows.labels.size
    and rows.extras.size == (rows.labels.size - ones_in(rows.has_child)) * width
    and is_set(rows.starts, 0)
    and is_ordered(rows.labels, rows.starts)
}

pub proof fn level_is_whole(keys: [u64], root: Int, byte: Int, extra_bits: Size) {
  require are_keys(keys, root), 0 <= byte < 8

  spec rows = level_rows(keys, byte, extra_bits)
  claim ones_in(rows.starts) == node_count(keys, byte)
  claim ones_in(rows.has_child) == node_count(keys, byte - 1) <= rows.labels.size
  claim (rows.labels.size > 0) == (node_count(keys, byte) > 0)
  claim if rows.labels.size > 0 { is_level(rows, min(extra_bits, 8 * byte)) }

  counts_agree(keys, byte, extra_bits, keys.size)
  labels_rise(keys, root, byte, extra_bits, keys.size)

  rank_grows(rows.starts, 0, rows.starts.size)
}

// Each level above one that has a node has one too.
pub proof fn nodes_have_parents(keys: [u64], root: Int, low: Int, high: Int) {
  require are_keys(keys, root), 0 <= low <= high < 8, node_count(keys, low) > 0
  decreases high - low
  claim node_count(keys, high) > 0

  if low < high {
    nodes_have_parents(keys, root, low, high - 1)
    level_is_whole(keys, root, high, 0)
  }
}

pub proof fn has_one_root(keys: [u64], root: Int, count: Int) {
  require are_keys(keys, root), 0 < count <= keys.size
  decreases count
  claim rank_of(node_flags(keys, root), count) == 1 and rank_of(node_flags(keys, -1), count) == 0

  forks_are_below_root(keys, root, count - 1)
  if count > 1 { has_one_root(keys, root, count - 1) }
}

// The node that a key passes through.
pub spec fn node_taken(keys: [u64], byte: Int, index: Int) -> Int {
  node_of(node_flags(keys, byte), index)
}

// A key's node has an edge with its byte. That leads to its next node, unless it's cut off there.
pub proof fn key_steps_down(keys: [u64], byte: Int, extra_bits: Size, index: Int) {
  require 0 <= byte < 8, 0 <= index < keys.size, 1 <= cut_off(keys, index) <= byte + 1

  spec rows = level_rows(keys, byte, extra_bits)
  spec edge = edge_taken(keys, byte, index)
  claim rows.labels.get(edge) == byte_of(keys[index], byte)
  claim node_of(rows.starts, edge) == node_taken(keys, byte, index)
  claim is_set(rows.has_child, edge) == (cut_off(keys, index) <= byte)
  claim if is_set(rows.has_child, edge) {
    rank_of(rows.has_child, edge) == node_taken(keys, byte - 1, index)
  } else {
    edge - rank_of(rows.has_child, edge) == rank_of(leaf_flags(keys, byte), index)
  }

  takes_last_edge(keys, byte, extra_bits, index)
  counts_agree(keys, byte, extra_bits, index + 1)
  if cut_off(keys, index) > byte { edge_of_key(keys, byte, extra_bits, index) }
}

pub proof fn leaf_has_bit(keys: [u64], byte: Int, extra_bits: Size, index: Int, k: Int) {
  spec width = min(extra_bits, 8 * byte)

  require 0 <= byte < 8, 0 <= index < keys.size, cut_off(keys, index) == byte + 1, 0 <= k < width

  spec leaf = rank_of(leaf_flags(keys, byte), index)
  claim is_set(level_rows(keys, byte, extra_bits).extras, leaf * width + k)
    == has_bit(keys[index], 8 * byte - width + k)

  position_at_rank(leaf_flags(keys, byte), index)
  leaves = plain.keys_at(keys, positions(leaf_flags(keys, byte), 0, keys.size))
  fields.packed_bit(leaves, 8 * byte - width, width, leaf, k)
}
