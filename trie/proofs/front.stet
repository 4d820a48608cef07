// Why the front has the edges of its dense level, and marks just the slots of the leaves above it.
part of front

// The front's words without the marks of early leaves.
spec fn edge_words(words: [u64], heads: [Head]) -> [u64] {
  opaque

  claim result.size == words.size
  claim every index in 0..words.size {
    result[index] == if is_early_leaf(heads.get(index / 4) else 0) { 0 } else { words[index] }
  }

  range_list(0, words.size)
    .map(index => if is_early_leaf(heads.get(index / 4) else 0) { u64(0) } else { words[index] })
}

spec fn edge_slots(words: [u64], heads: [Head]) -> [Bool] {
  unpacked(edge_words(words, heads), 64 * words.size)
}

spec fn counts_edges(heads: [Head], edges: [Bool]) -> Bool {
  opaque

  every index, head in heads { first_edge(head) == rank_of(edges, 256 * index) }
}

spec fn are_in_order(leaves: [Stretch]) -> Bool {
  opaque

  every late in 0..leaves.size {
    every early in 0..late {
      leaves[early].low <= leaves[late].low and leaves[early].high <= leaves[late].high
    }
  }
}

spec fn is_marked(words: [u64], heads: [Head], slot: Int) -> Bool {
  bit_at(words, slot) and is_early_leaf(heads.get(slot / 256) else 0)
}

spec fn is_empty(words: [u64], bitmap: Int) -> Bool {
  every index in 4 * bitmap..4 * bitmap + 4 { (words.get(index) else 0) == 0 }
}

// Those of the first `count` bitmaps that aren't empty.
spec fn nodes_in(words: [u64], count: Int) -> [u64] {
  decreases count

  if count <= 0 or 4 * count > words.size { return [] }
  if is_empty(words, count - 1) {
    nodes_in(words, count - 1)
  } else {
    nodes_in(words, count - 1) + words[4 * count - 4..4 * count]
  }
}

spec fn nodes_before(paths: [u64], bitmap: Int) -> Int {
  decreases bitmap
  claim 0 <= result <= paths.size

  if bitmap <= 0 { return 0 }
  count = nodes_before(paths, bitmap - 1)
  count + Int(count < paths.size and paths[count] == bitmap - 1)
}

spec fn is_node_bitmap(paths: [u64], bitmap: Int) -> Bool {
  nodes_before(paths, bitmap) < paths.size and paths[nodes_before(paths, bitmap)] == bitmap
}

spec fn spread_word(nodes: [u64], paths: [u64], index: Int) -> u64 {
  opaque

  if is_node_bitmap(paths, index / 4) {
    nodes.get(4 * nodes_before(paths, index / 4) + index % 4) else 0
  } else {
    0
  }
}

spec fn head_at(nodes: Bits, paths: [u64], bitmap: Int) -> Int {
  opaque

  2 * rank_of(nodes.flags(), 256 * nodes_before(paths, bitmap))
}

spec fn has_nodes(words: [u64], nodes: Bits, paths: [u64]) -> Bool {
  nodes.size == 256 * paths.size
    and every index, word in words { word == spread_word(nodes.words, paths, index) }
}

spec fn is_spread(words: [u64], heads: [Head], nodes: Bits, paths: [u64]) -> Bool {
  opaque

  claim if result { words.size == 4 * heads.size }

  words.size == 4 * heads.size
    and has_nodes(words, nodes, paths)
    and (every index, head in heads { head == head_at(nodes, paths, index) })
    and every node in 0..paths.size { not is_empty(nodes.words, node) }
}

// Nothing has changed but the bitmaps of these leaves, and those are flagged.
spec fn only_marks(
  words: [u64],
  heads: [Head],
  bare_words: [u64],
  bare_heads: [Head],
  leaves: [Stretch],
  shift: Int,
) -> Bool {
  words.size == bare_words.size == 4 * heads.size == 4 * bare_heads.size
    and (every index, word in words {
      word == bare_words[index] or is_early_leaf(heads[index / 4])
    })
    and every index, head in heads {
      head == bare_heads[index]
        or (head == bare_heads[index] | 1 and has_leaf(leaves, shift, index))
    }
}

spec fn has_leaf(leaves: [Stretch], shift: Int, bitmap: Int) -> Bool {
  any leaf in leaves {
    path_of(leaf.low, shift) / 256 <= bitmap <= path_of(leaf.high, shift) / 256
  }
}

spec fn marks_all(
  words: [u64],
  heads: [Head],
  leaves: [Stretch],
  shift: Int,
  largest_key: u64,
) -> Bool {
  every leaf in leaves {
    every slot in path_of(leaf.low, shift)
        ..min(path_of(leaf.high, shift), path_of(largest_key, shift)) + 1 {
      is_marked(words, heads, slot)
    }
  }
}

proof fn slots_of_range(low: u64, high: u64, shift: Shift) {
  require low <= high
  claim low >> shift == path_of(low, shift) <= path_of(high, shift) == high >> shift
}

proof fn slots_of_leaf(leaf: Stretch, shift: Shift, largest_key: u64) {
  require leaf.low <= largest_key
  claim leaf.low >> shift == path_of(leaf.low, shift) <= path_of(largest_key, shift)
  claim min(leaf.high, largest_key) >> shift
    == min(path_of(leaf.high, shift), path_of(largest_key, shift))
}

proof fn earlier_nodes_come_first(paths: [u64], bitmap: Int) {
  require is_rising(paths)
  decreases bitmap
  claim every node, path in paths { (path < bitmap) == (node < nodes_before(paths, bitmap)) }

  if bitmap > 0 { earlier_nodes_come_first(paths, bitmap - 1) }
}

proof fn next_node_is(paths: [u64], bitmap: Int, node: Int) {
  require is_rising(paths), 0 <= node <= paths.size
  require node == 0 or paths[node - 1] < bitmap, node == paths.size or bitmap <= paths[node]
  claim nodes_before(paths, bitmap) == node

  earlier_nodes_come_first(paths, bitmap)
}

// What the bitmaps `from..to` hold, which end with that of `node` if there is one.
proof fn gap_is_empty(nodes: Bits, paths: [u64], node: Int, from: Int, to: Int) {
  require is_rising(paths), 0 <= node <= paths.size, nodes.size == 256 * paths.size, from >= 0
  require node == 0 or paths[node - 1] < from, node == paths.size or to == paths[node] + 1
  claim every bitmap in from..to {
    head_at(nodes, paths, bitmap) == 2 * rank_of(nodes.flags(), 256 * node)
  } by {
    next_node_is(paths, bitmap, node)
  }

  claim every index in 4 * from..4 * to {
    spread_word(nodes.words, paths, index)
      == if node < paths.size and index / 4 == to - 1 {
        nodes.words[4 * node + index % 4]
      } else {
        0
      }
  } by {
    next_node_is(paths, index / 4, node)
  }
}

proof fn count_bitmap(nodes: Bits, node: Size) {
  require 256 * node + 256 <= nodes.size
  claim rank_of(nodes.flags(), 256 * node + 256) - rank_of(nodes.flags(), 256 * node)
    == nodes.words[4 * node].count_ones()
      + nodes.words[4 * node + 1].count_ones()
      + nodes.words[4 * node + 2].count_ones()
      + nodes.words[4 * node + 3].count_ones()

  count_word(nodes, 4 * node, 64)
  count_word(nodes, 4 * node + 1, 64)
  count_word(nodes, 4 * node + 2, 64)
  count_word(nodes, 4 * node + 3, 64)
}

// Up to bit `count`, a bitmap has as many ones as its node.
proof fn bitmap_is_node(words: [u64], nodes: Bits, paths: [u64], bitmap: Int, count: Int) {
  require has_nodes(words, nodes, paths),
    0 <= bitmap,
    4 * bitmap + 4 <= words.size,
    0 <= count <= 256

  spec slots = unpacked(words, 64 * words.size)
  spec start = 256 * nodes_before(paths, bitmap)
  claim rank_of(slots, 256 * bitmap + count) - rank_of(slots, 256 * bitmap)
    == if is_node_bitmap(paths, bitmap) {
      rank_of(nodes.flags(), start + count) - rank_of(nodes.flags(), start)
    } else {
      0
    }

  claim if count < 256 and is_node_bitmap(paths, bitmap) {
    is_set(slots, 256 * bitmap + count) == is_set(nodes.flags(), start + count)
  }

  prove every slot in 256 * bitmap..256 * bitmap + 256 {
    is_set(slots, slot)
      == (is_node_bitmap(paths, bitmap) and is_set(nodes.flags(), slot - 256 * bitmap + start))
  }

  if is_node_bitmap(paths, bitmap) {
    flags.same_ranks(slots, 256 * bitmap, nodes.flags(), start, count)
  }
}

proof fn spread_keeps_ranks(words: [u64], nodes: Bits, paths: [u64], count: Int) {
  require has_nodes(words, nodes, paths), 0 <= 4 * count <= words.size
  decreases count
  claim rank_of(unpacked(words, 64 * words.size), 256 * count)
    == rank_of(nodes.flags(), 256 * nodes_before(paths, count))

  if count > 0 {
    spread_keeps_ranks(words, nodes, paths, count - 1)
    bitmap_is_node(words, nodes, paths, count - 1, 256)
  }
}

proof fn spread_keeps_nodes(words: [u64], nodes: Bits, paths: [u64], count: Int) {
  require has_nodes(words, nodes, paths), 0 <= 4 * count <= words.size
  require every node in 0..paths.size { not is_empty(nodes.words, node) }
  decreases count
  claim nodes_in(words, count) == nodes.words[..4 * nodes_before(paths, count)]

  if count == 0 { return }
  spread_keeps_nodes(words, nodes, paths, count - 1)
  (from, node) = (4 * count - 4, nodes_before(paths, count - 1))
  prove every index in from..from + 4 {
    words[index]
      == if is_node_bitmap(paths, count - 1) { nodes.words[4 * node + index - from] } else { 0 }
  }

  if is_node_bitmap(paths, count - 1) { prove not is_empty(nodes.words, node) }
}

proof fn leaf_is_no_node(leaves: [Stretch], paths: [u64], shift: Shift, bitmap: Int) {
  require are_clear(leaves, paths, shift + 8)
  claim not (is_node_bitmap(paths, bitmap) and has_leaf(leaves, shift, bitmap))

  prove every leaf in leaves {
    path_of(leaf.low, shift + 8) == path_of(leaf.low, shift) / 256
      and path_of(leaf.high, shift + 8) == path_of(leaf.high, shift) / 256
  } by {
    keys.path_steps(leaf.low, shift)
  }
}

proof fn marks_are_not_edges(
  words: [u64],
  heads: [Head],
  bare_words: [u64],
  bare_heads: [Head],
  nodes: Bits,
  paths: [u64],
  leaves: [Stretch],
  shift: Shift,
) {
  require is_spread(bare_words, bare_heads, nodes, paths),
    only_marks(words, heads, bare_words, bare_heads, leaves, shift)
  require is_rising(paths),
    are_clear(leaves, paths, shift + 8),
    every path in paths { path < heads.size }
  claim has_nodes(edge_words(words, heads), nodes, paths)
  claim counts_edges(heads, edge_slots(words, heads))
  claim ones_in(edge_slots(words, heads)) == ones_in(nodes.flags())
  claim nodes_in(edge_words(words, heads), heads.size) == nodes.whole_words()

  prove every index in 0..words.size { edge_words(words, heads)[index] == bare_words[index] } by {
    leaf_is_no_node(leaves, paths, shift, index / 4)
  }

  prove every index, head in heads {
    first_edge(head) == rank_of(edge_slots(words, heads), 256 * index)
  } by {
    spread_keeps_ranks(bare_words, nodes, paths, index)
  }

  next_node_is(paths, heads.size, paths.size)
  spread_keeps_ranks(bare_words, nodes, paths, heads.size)
  spread_keeps_nodes(bare_words, nodes, paths, heads.size)
}

proof fn walk_is_ready(
  levels: [Level],
  depth: Int,
  paths: [u64],
  leaves: [Stretch],
  largest_key: u64,
) {
  require is_dense_to(levels, depth), paths.size == level.nodes_at(levels, depth, 1)

  spec shift = levels[depth].targets.cut.shift

  require walk.is_frontier(paths, leaves, levels[0].targets.cut.shift + 8 - 8 * depth)

  claim is_rising(paths) and are_apart(leaves) and are_clear(leaves, paths, shift + 8)
  claim bitmaps_of(levels[depth]).size == 256 * paths.size
  claim ones_in(bitmaps_of(levels[depth]).flags()) == levels[depth].targets.edge_count()
  claim path_of(largest_key, shift) < 256 * bitmap_count(largest_key, shift)

  unfold walk.is_frontier(paths, leaves, shift + 8)
  keys.path_steps(largest_key, shift)
}

proof fn slot_leads(words: [u64], levels: [Level], paths: [u64], node: Int, key: u64) {
  require levels.size > 0, levels[0].labels is :dense(_), holds(levels, node, key)
  require has_nodes(words, bitmaps_of(levels[0]), paths), is_rising(paths)

  spec shift = levels[0].targets.cut.shift

  require 0 <= node < paths.size,
    paths[node] == path_of(key, shift + 8),
    4 * paths[node] + 4 <= words.size

  spec slots = unpacked(words, 64 * words.size)
  claim is_set(slots, path_of(key, shift))
  claim levels[0].targets.lead_to(levels[1..], rank_of(slots, path_of(key, shift)), key)

  keys.path_steps(key, shift)
  label = levels[0].targets.cut.label_of(key)
  next_node_is(paths, paths[node], node)
  spread_keeps_ranks(words, bitmaps_of(levels[0]), paths, paths[node])
  bitmap_is_node(words, bitmaps_of(levels[0]), paths, paths[node], label)
}

proof fn early_leaf_is_found(front: Front, largest_key: u64, key: u64) {
  require marks_all(front.words, front.heads, front.early_leaves, front.shift, largest_key)
  require key <= largest_key, stand_for(front.early_leaves, key)
  claim front.has_early(key)
}

proof fn front_finds_all(
  front: Front,
  levels: [Level],
  depth: Int,
  paths: [u64],
  leaves: [Stretch],
  largest_key: u64,
) {
  require is_dense_to(levels, depth), front.shift == levels[depth].targets.cut.shift

  spec top = levels[0].targets.cut.shift + 8

  require path_of(largest_key, top) == 0, walk.loses_no_key(paths, leaves, levels, depth, top)
  require has_nodes(edge_words(front.words, front.heads), bitmaps_of(levels[depth]), paths)
  require is_rising(paths), every path in paths { path < front.heads.size }
  require marks_all(front.words, front.heads, front.early_leaves, front.shift, largest_key)
  require every leaf in leaves { front.early_leaves.has(leaf) }

  claim front.finds_all(levels, depth, largest_key)

  (targets, lower) = (levels[depth].targets, levels[depth + 1..])
  prove every key: u64 {
    if key <= largest_key and holds(levels, 0, key) { front.finds(targets, lower, key) }
  } by {
    if stand_for(leaves, key) {
      early_leaf_is_found(front, largest_key, key)
    } else {
      prove every node in 0..paths.size {
        if paths[node] == path_of(key, front.shift + 8) and holds(levels[depth..], node, key) {
          front.finds(targets, lower, key)
        }
      } by {
        slot_leads(edge_words(front.words, front.heads), levels[depth..], paths, node, key)
      }
    }
  }
}

proof fn count_edges(front: Front, index: Int, count: Int) {
  require 0 <= index < front.words.size, not is_early_leaf(front.heads[index / 4]), 0 <= count <= 64
  claim flags.lowest(front.words[index], count).count_ones()
    == rank_of(front.edges(), 64 * index + count) - rank_of(front.edges(), 64 * index)

  count_lowest(front.words[index], count, front.edges(), 64 * index)
}

proof fn head_counts(front: Front, slot: Int) {
  require front.is_whole(), 0 <= slot < front.slot_count()

  spec head = front.heads[slot / 256]
  claim first_edge(head) == rank_of(front.edges(), slot / 256 * 256)
  claim if is_early_leaf(head) { first_edge(head) == rank_of(front.edges(), slot) }
  claim is_set(front.edges(), slot)
    == (not is_early_leaf(head) and has_bit(front.words[slot / 64], slot % 64))
}

proof fn window_has_slots(word: u64, from: u64, to: u64) {
  require from <= to, from ^ to < 64

  spec window = window_of(word, from, to)
  claim from / 64 == to / 64
  claim window.count_ones()
    == flags.lowest(word, to % 64 + 1).count_ones() - flags.lowest(word, from % 64).count_ones()
  claim (window >> 63 == 1) == has_bit(word, to % 64)
  claim if window == 0 {
    every k in from % 64..to % 64 + 1 { not has_bit(word, k) }
  }

  prove ~(to -% from) & 63 == 63 - to % 64 + from % 64
  window_has_bits(word, Int(from % 64), Int(to % 64))
}

proof fn window_has_bits(word: u64, from: bits.Width, to: bits.Width) {
  require from <= to

  spec window = (word >> from) <<% (63 - to + from)
  claim window.count_ones()
    == flags.lowest(word, to + 1).count_ones() - flags.lowest(word, from).count_ones()
  claim (window >> 63 == 1) == has_bit(word, to)
  claim every k in from..to + 1 { window != 0 or not has_bit(word, k) }

  (in_word, in_window) = (unpacked([word], 64), unpacked([window], 64))
  start = 63 - to + from

  count_lowest(word, from, in_word, 0)
  count_lowest(word, to + 1, in_word, 0)
  count_lowest(window, 64, in_window, 0)
  flags.rank_skips_zeros(in_window, 0, start)
  flags.same_ranks(in_window, start, in_word, from, 64 - start)
}

proof fn window_has_edges(front: Front, from: u64, to: u64) {
  require front.is_whole(),
    from <= to < front.slot_count(),
    from ^ to < 64,
    not is_early_leaf(front.heads[from / 256])

  spec word = front.words[from / 64]
  claim from / 256 == to / 256
  claim first_edge(front.heads[from / 256]) == rank_of(front.edges(), from / 256 * 256)
  claim window_of(word, from, to).count_ones()
    == rank_of(front.edges(), to + 1) - rank_of(front.edges(), from)
  claim has_bit(word, from % 64) == is_set(front.edges(), from)
  claim (window_of(word, from, to) >> 63 == 1) == is_set(front.edges(), to)

  window_has_slots(word, from, to)
  head_counts(front, from)
  count_edges(front, from / 64, from % 64)
  count_edges(front, from / 64, to % 64 + 1)
}

proof fn one_node_has_no_early(front: Front, low: u64, high: u64) {
  spec bitmap = path_of(low, front.shift) / 256

  require front.covers(high),
    bitmap == path_of(high, front.shift) / 256,
    not is_early_leaf(front.heads[bitmap])

  claim every key: u64 {
    if low <= key <= high { not front.has_early(key) }
  }
}

proof fn empty_slots_hold_nothing(front: Front, low: u64, high: u64) {
  require every slot in path_of(low, front.shift)..path_of(high, front.shift) + 1 {
    not bit_at(front.words, slot)
  }

  claim every key: u64 {
    if low <= key <= high {
      not front.has_early(key) and not is_set(front.edges(), path_of(key, front.shift))
    }
  }
}
