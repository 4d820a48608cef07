// A trie as bytes:
//
//   1 byte    how many extra bits a leaf of the root keeps, from which the other levels' follow
//   levels    from the root down, ending with the first that has no children
//
// The root has one node, and each other level has a node for each child of the one above. A level
// is:
//
//   varint    its number of edges if it's sparse, or 0 if it's dense
//   labels    if sparse, a byte for each edge and then a row that marks each node's first edge, or
//             if dense, a row of 256 bits for each node
//   a row     a bit for each edge, set if it has a child
//   a row     each leaf's extra bits
//
// A row of bits is written lowest first, and padded with zeros to a whole byte. The counts for rank
// and select aren't saved, since they're quick to work out again.
import cursor { Cursor }
import leb128
import ./bits { Bits }
import ./dense { Dense, node_bits }
import ./keys { root_byte }
import ./level { Cut, Labels, Level, Shift, Targets, are_linked, nodes_at, one_more_is_linked }
import ./rank { Ranked }
import ./sparse { Sparse, copy_labels }
import ./trie { Trie }

// The bytes don't describe a trie that can be searched.
pub data Malformed {}

pub fn write_trie(trie: Trie, edit out: List<u8>) {
  out.push(u8(root_cut(trie).extra))
  if trie.top is some(top) {
    for level in top.above { write_level(level, edit out) }
    leb128.put(edit out, 0)
    top.front.write(edit out)
    write_targets(top.targets, edit out)
  }

  for level in trie.lower { write_level(level, edit out) }
}

fn root_cut(trie: Trie) -> Cut {
  top = trie.top else return trie.lower[0].targets.cut
  if top.above.is_empty() { top.targets.cut } else { top.above[0].targets.cut }
}

fn write_level(level: Level, edit out: List<u8>) {
  match level.labels {
    :dense(dense) => {
      leb128.put(edit out, 0)
      dense.bitmaps.bits.write(edit out)
    }
    :sparse(sparse) => {
      cursor.put_length_prefixed(edit out, sparse.labels())
      sparse.starts.bits.write(edit out)
    }
  }

  write_targets(level.targets, edit out)
}

fn write_targets(targets: Targets, edit out: List<u8>) {
  targets.has_child.bits.write(edit out)
  targets.extras.write(edit out)
}

// Checks all that a search relies on to stay in bounds: every child has a node, every leaf has its
// extra bits, and no path is longer than a key.
pub fn read_trie(edit input: Cursor, largest_key: u64) -> Trie {
  claim if succeeds { result.largest_key == largest_key }

  extra_bits = input.u8()
  var levels = List<Level>(), shift = 8 * root_byte(largest_key), node_count: Size = 1
  if extra_bits > shift { fail Malformed {} }
  loop {
    decreases shift
    invariant 0 <= shift == 8 * root_byte(largest_key) - 8 * levels.size
    invariant 0 < node_count == nodes_at(levels, levels.size, 1)
    invariant are_linked(levels, 1, 8 * root_byte(largest_key), extra_bits)

    level = read_level(edit input, Cut(shift, extra_bits), node_count)
    node_count = level.targets.has_child.ones
    proof one_more_is_linked(levels, level, 8 * root_byte(largest_key), extra_bits)
    levels.push(level)
    if node_count == 0 { return Trie.new(levels, largest_key) }
    shift = Shift.of(shift - 8) else fail Malformed {}
  }
}

fn read_level(edit input: Cursor, cut: Cut, node_count: Size) -> Level {
  proved require 0 < node_count <= 1 << 54
  claim if succeeds { result.fits(node_count, cut.shift, cut.extra) }

  labels = read_labels(edit input, node_count)
  edge_count = labels.edge_count()
  has_child = Ranked.new(read_row(edit input, edge_count))
  extras = read_row(edit input, (edge_count - has_child.ones) * cut.extra)
  Level { labels, targets: Targets(cut, has_child, extras) }
}

fn read_labels(edit input: Cursor, node_count: Size) -> Labels {
  proved require 0 < node_count <= 1 << 54
  claim if succeeds { result.has_nodes(node_count) }

  labels = input.length_prefixed()
  if labels.is_empty() {
    return :dense(Dense { bitmaps: Ranked.new(read_row(edit input, node_count * node_bits)) })
  }

  starts = read_row(edit input, labels.size)
  if not starts.has(0) or starts.count_ones() != node_count { fail Malformed {} }
  :sparse(Sparse.new(copy_labels(labels), starts))
}

// Nothing is allocated until the input is known to have that many bits.
fn read_row(edit input: Cursor, size: Int) -> Bits {
  proved require size >= 0
  claim if succeeds { result.size == size }

  bytes = input.bytes(size.ceil_div(8))
  Bits.from_bytes(bytes, size) else fail Malformed {}
}
