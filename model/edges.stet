// A level's edges as plain lists: a label for each, and a flag for each that starts a node. This is
// only for proofs.
import ./flags { is_set, rank_of }

// Each node's labels rise. That's so of any filter that was built, but not of a forged one.
pub spec fn is_ordered(labels: [u8], starts: [Bool]) -> Bool {
  every edge in 1..labels.size { is_set(starts, edge) or labels[edge - 1] < labels[edge] }
}

// The node that an edge leaves.
pub spec fn node_of(starts: [Bool], edge: Int) -> Int { rank_of(starts, edge + 1) - 1 }

// The edges of `node` are `start..end`.
pub spec fn is_node(starts: [Bool], node: Int, start: Int, end: Int) -> Bool {
  0 <= start < end <= starts.size
    and starts[start]
    and rank_of(starts, start) == node
    and (end == starts.size or starts[end])
    and rank_of(starts, end) == node + 1
}

pub spec fn is_rising(labels: [u8], start: Int, end: Int) -> Bool {
  0 <= start <= end <= labels.size
    and every edge in start + 1..end { labels[edge - 1] < labels[edge] }
}

pub proof fn edges_of_node(starts: [Bool], node: Int, start: Int, end: Int) {
  require is_node(starts, node, start, end)
  claim every edge in 0..starts.size { (node_of(starts, edge) == node) == (start <= edge < end) }
}

pub proof fn node_rises(labels: [u8], starts: [Bool], node: Int, start: Int, end: Int) {
  require labels.size == starts.size, is_ordered(labels, starts), is_node(starts, node, start, end)
  claim is_rising(labels, start, end) and end - start <= 256
}

// How many of the edges `start..end` have a label that's below `limit`.
pub spec fn count_less(labels: [u8], start: Int, end: Int, limit: Int) -> Int {
  rank_of(are_less(labels, limit), end) - rank_of(are_less(labels, limit), start)
}

pub spec fn are_less(labels: [u8], limit: Int) -> [Bool] {
  opaque

  claim result.size == labels.size
  claim every edge in 0..labels.size { result[edge] == (labels[edge] < limit) }

  labels.map(label => label < limit)
}

pub proof fn lesser_come_first(labels: [u8], start: Int, end: Int, limit: Int) {
  require is_rising(labels, start, end)
  decreases end - start
  claim 0 <= count_less(labels, start, end, limit) <= end - start
  claim every edge in start..end {
    (labels[edge] < limit) == (edge < start + count_less(labels, start, end, limit))
  }

  if start < end { lesser_come_first(labels, start, end - 1, limit) }
}

// An edge's bit, in a row that has a bitmap for each node.
pub spec fn bit_of(labels: [u8], starts: [Bool], edge: Int) -> Int {
  256 * node_of(starts, edge) + (labels.get(edge) else 0)
}

// The ones in a row are those of the first `count` edges.
pub spec fn marks_edges(row: [Bool], labels: [u8], starts: [Bool], count: Int) -> Bool {
  (every edge in 0..count { is_set(row, bit_of(labels, starts, edge)) })
    and every at in 0..row.size {
      not row[at] or any edge in 0..count { bit_of(labels, starts, edge) == at }
    }
}

proof fn bits_rise(labels: [u8], starts: [Bool], early: Int, late: Int) {
  require is_ordered(labels, starts)
  decreases late - early
  claim if 0 <= early < late < labels.size {
    bit_of(labels, starts, early) < bit_of(labels, starts, late)
  }

  if early < late { bits_rise(labels, starts, early, late - 1) }
}

// An edge's number is the rank of its bit. The edge after the last is at the row's end.
pub proof fn rank_is_edge(row: [Bool], labels: [u8], starts: [Bool], edge: Int) {
  require is_ordered(labels, starts), marks_edges(row, labels, starts, labels.size)
  require 0 <= edge <= labels.size
  decreases edge

  spec bit = if edge < labels.size { bit_of(labels, starts, edge) } else { row.size }
  claim rank_of(row, bit) == edge

  from = if edge > 0 { bit_of(labels, starts, edge - 1) + 1 } else { 0 }
  if edge > 0 { rank_is_edge(row, labels, starts, edge - 1) }
  bits_rise(labels, starts, edge - 1, edge)
  prove every other in 0..labels.size { not (from <= bit_of(labels, starts, other) < bit) } by {
    bits_rise(labels, starts, other, edge - 1)
    bits_rise(labels, starts, edge, other)
  }
}
