// A trie as bytes:
//
//   1 byte    how many extra bits a leaf of the root keeps, from which the other levels' follow
//   levels    from the root down, ending with the first that has no children
//
// The root has one node, and each other level has a node for each child of the one above. A level
// is:
//
//   varint    its number of edges if it's sparse, or 0 if it's dense
//   labels    if sparse, a byte for each edge and then a row that marks each node's first edge, or
//             if dense, a row of 256 bits for each node
//   a row     a bit for each edge, set if it has a child
//   a row     each leaf's extra bits
//
// A row of bits is written lowest first, and padded with zeros to a whole byte. The counts for rank
// and select aren't saved, since they're quick to work out again.
part proofs/saved

import cursor { Cursor }
import leb128
import ../model/fields { agrees, agrees_by_parts, bytes_of }
import ./bits { Bits }
import ./dense { Dense, node_bits }
import ./keys { root_byte }
import ./level { Cut, Labels, Level, Shift, Targets, are_complete, nodes_at, one_more_is_linked }
import ./rank { Ranked }
import ./sparse { Sparse, copy_labels }
import ./trie { Top, Trie, is_trie }

// The bytes don't describe a trie that can be searched.
pub data Malformed {}

pub spec fn trie_bytes(levels: [Level]) -> [u8] {
  [u8(levels.first()?.targets.cut.extra else 0)] + levels_bytes(levels)
}

spec fn levels_bytes(levels: [Level]) -> [u8] { levels.flat_map(level => level_bytes(level)) }

spec fn level_bytes(level: Level) -> [u8] {
  opaque

  labels_bytes(level.labels) + targets_bytes(level.targets)
}

spec fn labels_bytes(labels: Labels) -> [u8] {
  opaque

  with_length(listed_labels(labels)) + label_row(labels).encoding()
}

spec fn listed_labels(labels: Labels) -> [u8] {
  if labels is :sparse(sparse) { sparse.labels() } else { [] }
}

spec fn label_row(labels: Labels) -> Bits {
  match labels {
    :dense(dense) => dense.bitmaps.bits
    :sparse(sparse) => sparse.starts.bits
  }
}

spec fn with_length(bytes: [u8]) -> [u8] { leb128.encoding(bytes.size) + bytes }

spec fn targets_bytes(targets: Targets) -> [u8] {
  opaque

  targets.has_child.bits.encoding() + targets.extras.encoding()
}

// A read takes just these bytes from the input, or fails if it has fewer.
pub spec fn takes(bytes: [u8], before: [u8], has_succeeded: Bool, after: [u8]) -> Bool {
  if bytes.size <= before.size {
    has_succeeded and after == before[bytes.size..]
  } else {
    not has_succeeded
  }
}

pub fn write_trie(trie: Trie, edit out: List<u8>) {
  claim out == old out + trie_bytes(trie.levels)

  out.push(u8(root_cut(trie).extra))
  if trie.top is some(top) {
    proof top_has_its_bytes(top, trie.levels, trie.lower, trie.largest_key)
    write_levels(top.above, edit out)
    write_front(top, edit out)
  }

  write_levels(trie.lower, edit out)
}

fn write_front(top: Top, edit out: List<u8>) {
  claim out == old out + front_bytes(top)

  leb128.put(edit out, 0)
  top.front.write(edit out)
  write_targets(top.targets, edit out)
}

fn write_levels(levels: [Level], edit out: List<u8>) {
  claim out == old out + levels_bytes(levels)

  for depth, level in levels {
    invariant out == old out + levels_bytes(levels[..depth])

    write_level(level, edit out)
  }
}

fn root_cut(trie: Trie) -> Cut {
  claim result == trie.levels[0].targets.cut

  top = trie.top else return trie.lower[0].targets.cut
  if top.above.is_empty() { top.targets.cut } else { top.above[0].targets.cut }
}

fn write_level(level: Level, edit out: List<u8>) {
  claim out == old out + level_bytes(level) by { unfold level_bytes(level) }

  match level.labels {
    :dense(dense) => {
      leb128.put(edit out, 0)
      dense.bitmaps.bits.write(edit out)
    }
    :sparse(sparse) => {
      cursor.put_length_prefixed(edit out, sparse.labels())
      sparse.starts.bits.write(edit out)
    }
  }

  write_targets(level.targets, edit out)
}

fn write_targets(targets: Targets, edit out: List<u8>) {
  claim out == old out + targets_bytes(targets)

  targets.has_child.bits.write(edit out)
  targets.extras.write(edit out)
}

// Checks all that a search relies on to stay in bounds: every child has a node, every leaf has its
// extra bits, and no path is longer than a key.
pub fn read_trie(edit input: Cursor, largest_key: u64) -> Trie {
  claim if succeeds { result.largest_key == largest_key and result.is_remade() }
  claim every saved: Trie {
    if saved.largest_key == largest_key and agrees(old input.rest, trie_bytes(saved.levels)) {
      takes(trie_bytes(saved.levels), old input.rest, succeeds, input.rest)
        and (fails or result.levels == saved.levels)
    }
  } by {
    agrees_by_parts(
      old input.rest,
      [u8(saved.levels[0].targets.cut.extra)],
      levels_bytes(saved.levels),
    )
  }

  extra_bits = input.u8()
  shift = 8 * root_byte(largest_key)
  if extra_bits > shift { fail Malformed {} }
  Trie.new(read_levels(edit input, Cut(shift, extra_bits)), largest_key)
}

fn read_levels(edit input: Cursor, root: Cut) -> List<Level> {
  claim if succeeds { are_complete(result, 1, root.shift, root.extra) }
  claim every saved: List<Level> {
    if are_saved(saved, root, old input.rest) {
      takes(levels_bytes(saved), old input.rest, succeeds, input.rest)
        and (fails or result == saved)
    }
  }

  var levels = List<Level>(), shift: Shift = root.shift, node_count: Size = 1
  loop {
    decreases shift
    invariant shift == root.shift - 8 * levels.size
    invariant 0 < node_count == nodes_at(levels, levels.size, 1)
    invariant every saved: List<Level> {
      if are_saved(saved, root, old input.rest) {
        has_read(levels, saved, old input.rest, input.rest)
      }
    }

    spec before = input.rest
    prove every saved: List<Level> {
      if are_saved(saved, root, old input.rest) {
        is_next(levels, saved, root, old input.rest, before)
      }
    } by {
      next_level_is_saved(levels, saved, root, old input.rest, before)
    }

    level = read_level(edit input, Cut(shift, root.extra), node_count)
    node_count = level.targets.has_child.ones
    proof one_more_is_linked(levels, level, root.shift, root.extra)
    levels.push(level)
    if node_count == 0 { return levels }
    shift = Shift.of(shift - 8) else fail Malformed {}
  }
}

fn read_level(edit input: Cursor, cut: Cut, node_count: Size) -> Level {
  proved require 0 < node_count <= 1 << 54
  claim if succeeds { result.fits(node_count, cut.shift, cut.extra) }
  claim every saved: Level {
    if saved.fits(node_count, cut.shift, cut.extra) and agrees(old input.rest, level_bytes(saved)) {
      takes(level_bytes(saved), old input.rest, succeeds, input.rest) and (fails or result == saved)
    }
  } by {
    agrees_by_parts(old input.rest, labels_bytes(saved.labels), targets_bytes(saved.targets))
  }

  labels = read_labels(edit input, node_count)
  targets = read_targets(edit input, cut, labels.edge_count())
  Level { labels, targets }
}

fn read_targets(edit input: Cursor, cut: Cut, edge_count: Size) -> Targets {
  claim if succeeds { result.cut == cut and result.edge_count() == edge_count }
  claim every saved: Targets {
    if saved.cut == cut
        and saved.edge_count() == edge_count
        and agrees(old input.rest, targets_bytes(saved)) {
      takes(targets_bytes(saved), old input.rest, succeeds, input.rest)
        and (fails or result == saved)
    }
  } by {
    unfold targets_bytes(saved)
    agrees_by_parts(old input.rest, saved.has_child.bits.encoding(), saved.extras.encoding())
    if succeeds { level.saved_parts_decide(result, saved) }
  }

  has_child = Ranked.new(read_row(edit input, edge_count))
  extras = read_row(edit input, (edge_count - has_child.ones) * cut.extra)
  Targets(cut, has_child, extras)
}

fn read_labels(edit input: Cursor, node_count: Size) -> Labels {
  proved require 0 < node_count <= 1 << 54
  claim if succeeds { result.has_nodes(node_count) }
  claim every saved: Labels {
    if saved.has_nodes(node_count) and agrees(old input.rest, labels_bytes(saved)) {
      takes(labels_bytes(saved), old input.rest, succeeds, input.rest)
        and (fails or result == saved)
    }
  } by {
    unfold labels_bytes(saved)
    agrees_by_parts(old input.rest, with_length(listed_labels(saved)), label_row(saved).encoding())
    if succeeds { same_labels(result, saved) }
  }

  labels = read_listed(edit input)
  if labels.is_empty() {
    return :dense(Dense { bitmaps: Ranked.new(read_row(edit input, node_count * node_bits)) })
  }

  starts = read_row(edit input, labels.size)
  if not starts.has(0) or starts.count_ones() != node_count { fail Malformed {} }
  :sparse(Sparse.new(copy_labels(labels), starts))
}

fn read_listed(edit input: Cursor) -> [u8] {
  from input
  claim every saved: List<u8> {
    if agrees(old input.rest, with_length(saved)) {
      takes(with_length(saved), old input.rest, succeeds, input.rest) and (fails or result == saved)
    }
  } by {
    length_reads_back(old input.rest, saved.size)
  }

  input.length_prefixed()
}

// Nothing is allocated until the input is known to have that many bits.
fn read_row(edit input: Cursor, size: Int) -> Bits {
  proved require size >= 0
  claim if succeeds { result.size == size }
  claim every saved: Bits {
    if saved.size == size and agrees(old input.rest, saved.encoding()) {
      takes(saved.encoding(), old input.rest, succeeds, input.rest) and (fails or result == saved)
    }
  }

  bytes = input.bytes(size.ceil_div(8))
  Bits.from_bytes(bytes, size) else fail Malformed {}
}
