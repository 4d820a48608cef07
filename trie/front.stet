// The dense level where every search starts, so that none walks the levels above it.
//
// It has a bitmap for every path that could lead to it, so a key's bit is found by a shift, and is
// called its slot. Most ranges in a quiet file are then ruled out by one read from memory.

part proofs/front

import ../model/fields { bytes_of }
import ../model/flags { bit_at, count_lowest, is_set, ones_in, rank_of, unpacked }
import ../model/paths as keys { path_of }
import ./bits { Bits, count_word, low_bits, put_words }
import ./level { Level, Shift, Targets, holds }
import ./span { Span }
import ./walk {
  Stretch, are_apart, are_clear, bitmaps_of, is_dense_to, is_rising, stand_for, walk_down,
}

pub type Front {
  pub readonly shift: Shift,
  words: List<u64>,
  heads: List<Head>,            // One for each bitmap of four words.
  early_leaves: List<Stretch>,  // Those of the levels above, in order.
} where words.size == 4 * heads.size and 64 * words.size <= max_slots

// This is true of every front, but can't be a claim on the type (see `Trie.is_remade`).
pub spec fn Front.is_whole(self) -> Bool {
  counts_edges(@heads, @edges()) and are_in_order(@early_leaves)
}

// A flag for each slot that has an edge.
pub spec fn Front.edges(self) -> [Bool] { edge_slots(@words, @heads) }

// The bitmaps of its nodes.
pub spec fn Front.bitmaps(self) -> [u64] { nodes_in(edge_words(@words, @heads), @heads.size) }

// An early leaf stands for the key, and its slot is marked.
pub spec fn Front.has_early(self, key: u64) -> Bool {
  opaque

  claim if result { not is_set(@edges(), path_of(key, @shift)) }

  stand_for(@early_leaves, key) and is_marked(@words, @heads, path_of(key, @shift))
}

// Either that, or the key's slot has an edge that leads to its leaf.
pub spec fn Front.finds(self, targets: Targets, lower: [Level], key: u64) -> Bool {
  slot = path_of(key, @shift)
  @has_early(key)
    or (is_set(@edges(), slot) and targets.lead_to(lower, rank_of(@edges(), slot), key))
}

// It has a slot for the key.
pub spec fn Front.covers(self, key: u64) -> Bool { path_of(key, @shift) < @slot_count() }

// Twice the number of edges before a bitmap, plus 1 if it's an early leaf's. A path that was cut
// off above this level has no node here. Its bitmap marks the slots that its leaf stands for, so
// that they aren't ruled out, but those bits aren't edges.
type Head = u32

// A Head has 31 bits for an edge's number. A trie that's any larger starts a level higher.
pub const max_slots = 1 << 30

inline fn first_edge(head: Head) -> Size { Int(head >> 1) }

inline fn is_early_leaf(head: Head) -> Bool { head & 1 == 1 }

// Returns how many bitmaps a level would need to be the front.
pub fn bitmap_count(largest_key: u64, shift: Shift) -> Size { Int(largest_key >> shift >> 8) + 1 }

// Lays out the level at `depth`, which has to be dense, as do those above it. Returns none if they
// have an empty node or a path past the largest key, as only a forged filter could.
//
// Neither this nor what it calls may build or edit a value whose type has claims, or share a
// function that has a `proved require` with a search or a save (see `Trie.is_remade`). Some callers
// couldn't be released, which only slow/ shows, so run slow/release_libraries.sh after a change.
pub simd fn Front.of(levels: [Level], depth: Size, largest_key: u64) -> Front? {
  proved require is_dense_to(levels, depth)
    and path_of(largest_key, levels[0].targets.cut.shift + 8) == 0
  spec targets = levels[depth].targets
  proved require bitmap_count(largest_key, targets.cut.shift) <= max_slots / 256
  claim if result is some(front) {
    front.is_whole()
      and front.shift == targets.cut.shift
      and front.covers(largest_key)
      and ones_in(front.edges()) == targets.edge_count()
      and front.bitmaps() == bitmaps_of(levels[depth]).whole_words()
  }

  claim if result is some(front) { front.finds_all(levels, depth, largest_key) }

  var (paths, early_leaves) = walk_down(levels, depth)
  spec leaves = early_leaves
  shift = levels[depth].targets.cut.shift
  count = bitmap_count(largest_key, shift)
  proof walk_is_ready(levels, depth, paths, leaves, largest_key)
  if paths.last() is some(last) and last >= u64(count) { return none }

  var (words, heads) = try spread(bitmaps_of(levels[depth]), paths, count)
  spec (bare_words, bare_heads) = (words, heads)
  put_in_order(edit early_leaves)
  if not mark_leaves(edit words, edit heads, early_leaves, shift, largest_key) { return none }
  proof marks_are_not_edges(
    words,
    heads,
    bare_words,
    bare_heads,
    bitmaps_of(levels[depth]),
    paths,
    early_leaves,
    shift,
  )
  front = Front { shift, words, heads, early_leaves }
  proof front_finds_all(front, levels, depth, paths, leaves, largest_key)
  front
}

pub spec fn Front.finds_all(self, levels: [Level], depth: Int, largest_key: u64) -> Bool {
  opaque

  0 <= depth < levels.size and every key: u64 {
    if key <= largest_key and holds(levels, 0, key) {
      @finds(levels[depth].targets, levels[depth + 1..], key)
    }
  }
}

// Puts each node's bitmap at its path, among `count` bitmaps. Returns none if a node is empty.
inline fn spread(nodes: Bits, paths: [u64], count: Size) -> (List<u64>, List<Head>)? {
  proved require nodes.size == 256 * paths.size and count <= max_slots / 256
  proved require is_rising(paths) and every path in paths { path < count }
  claim if result is some((words, heads)) {
    heads.size == count and is_spread(words, heads, nodes, paths)
  }

  var words = List.filled(4 * count, u64(0)), heads = List<Head>(), edges = 0
  heads.reserve_exact(count)
  for node, path in paths {
    invariant words.size == 4 * count and edges == rank_of(nodes.flags(), 256 * node)
    invariant node <= heads.size == if node == 0 { 0 } else { paths[node - 1] + 1 }
    invariant every index, head in heads { head == head_at(nodes, paths, index) }
    invariant every index, word in words {
      word == if index < 4 * heads.size { spread_word(nodes.words, paths, index) } else { 0 }
    }

    proof gap_is_empty(nodes, paths, node, heads.size, path + 1)
    push_until(edit heads, Int(path) + 1, u32(2 * edges))
    ones = copy_bitmap(edit words, Int(path), nodes, node)
    if ones == 0 { return none }
    edges += ones
  }

  proof gap_is_empty(nodes, paths, paths.size, heads.size, count)
  heads.grow_to(count, u32(2 * edges))
  (words, heads)
}

// It usually adds just one head, and then it's quicker than `grow_to`.
inline fn push_until(edit heads: List<Head>, size: Size, head: Head) {
  claim heads.size == max(old heads.size, size)
  claim every index, found in heads { found == ((old heads).get(index) else head) }

  while heads.size < size { heads.push(head) }
}

// Returns how many ones the bitmap has.
inline fn copy_bitmap(edit words: [u64], path: Size, nodes: Bits, node: Size) -> Int {
  proved require 4 * path + 4 <= words.size and 256 * node + 256 <= nodes.size
  claim every index, word in words {
    word == if index / 4 == path { nodes.words[4 * node + index % 4] } else { (old words)[index] }
  }

  claim result == rank_of(nodes.flags(), 256 * node + 256) - rank_of(nodes.flags(), 256 * node)
  claim result == 0 or not is_empty(nodes.words, node)

  proof count_bitmap(nodes, node)
  from = nodes.words[4 * node..4 * node + 4]  // `chunk` could edit the Bits (see `Trie.is_remade`).
  words.chunk(path, 4).copy_from(from)
  from[0].count_ones() + from[1].count_ones() + from[2].count_ones() + from[3].count_ones()
}

fn put_in_order(edit leaves: List<Stretch>) {
  proved require are_apart(leaves)
  claim are_in_order(leaves)
  claim (every leaf in leaves { (old leaves).has(leaf) })
    and every leaf in old leaves { leaves.has(leaf) }

  leaves.sort_by(leaf => leaf.low)
  leaves.shrink_to_fit()
}

// Returns false if a leaf is past the largest key.
fn mark_leaves(
  edit words: [u64],
  edit heads: [Head],
  leaves: [Stretch],
  shift: Shift,
  largest_key: u64,
) -> Bool {
  proved require words.size == 4 * heads.size and path_of(largest_key, shift) < 64 * words.size
  claim if result {
    only_marks(words, heads, old words, old heads, leaves, shift)
  }

  claim if result { marks_all(words, heads, leaves, shift, largest_key) }

  for leaf in leaves {
    invariant only_marks(words, heads, old words, old heads, leaves, shift)

    if leaf.low > largest_key { return false }
    proof slots_of_leaf(leaf, shift, largest_key)
    mark(edit words, edit heads, Int(leaf.low >> shift), Int(min(leaf.high, largest_key) >> shift))
  }

  true
}

// Marks the slots `from..=to` as an early leaf's.
fn mark(edit words: [u64], edit heads: [Head], from: Size, to: Size) {
  proved require words.size == 4 * heads.size and to < 64 * words.size
  claim every slot in 0..64 * words.size {
    is_marked(words, heads, slot)
      or not (from <= slot <= to or is_marked(old words, old heads, slot))
  }

  claim every index, head in heads {
    head == (old heads)[index]
      or (from / 256 <= index <= to / 256 and head == (old heads)[index] | 1)
  }

  claim every index, word in words {
    word == (old words)[index] or is_early_leaf(heads[index / 4])
  }

  for index in from / 64..to / 64 + 1 {
    invariant every at, head in heads {
      head
        == if from / 64 < index and from / 256 <= at and 4 * at < index {
          (old heads)[at] | 1
        } else {
          (old heads)[at]
        }
    }

    words[index] |= slots_in(index, from, to)
    heads[index / 4] |= 1
  }
}

// Returns a bit for each of a word's slots that's in `from..=to`. The word has to be one of theirs.
inline fn slots_in(word: Size, from: Size, to: Size) -> u64 {
  claim if from / 64 <= word <= to / 64 {
    every k in 0..64 { has_bit(result, k) == (from <= 64 * word + k <= to) }
  }

  first = if word == from / 64 { from % 64 } else { 0 }
  last = if word == to / 64 { to % 64 } else { 63 }
  (u64.max_value() >> (63 - last)) & (u64.max_value() <<% first)
}

pub fn Front.memory_size(self) -> Int {
  8 * @words.size + 4 * @heads.size + 16 * @early_leaves.size
}

pub fn Front.slot_count(self) -> Size { 64 * @words.size }

pub inline fn Front.edges_before(self, slot: Size) -> Size {
  proved require @is_whole() and slot < @slot_count()
  claim result == rank_of(@edges(), slot)

  @seek(u64(slot)).0
}

// Returns a bit for each of the slots from `64 * word` that has an edge.
pub inline fn Front.edges_in_word(self, word: Size) -> u64 {
  proved require 64 * word < @slot_count()
  claim every k in 0..64 { has_bit(result, k) == @edges()[64 * word + k] }

  if is_early_leaf(@heads[word / 4]) { 0 } else { @words[word] }
}

// Appends the bitmaps of the level's nodes, as a dense level's are saved.
pub fn Front.write(self, edit out: List<u8>) {
  claim out == old out + bytes_of(@bitmaps())

  spec bare = edge_words(@words, @heads)
  spec var written: List<u64> = []
  var start = 0
  for index, head in @heads {
    invariant 0 <= start <= 4 * index and out == old out + bytes_of(written)
    invariant nodes_in(bare, index) == written + @words[start..4 * index]

    if is_early_leaf(head) or @words.chunk(index, 4).all(word => word == 0) {
      spec written = written + @words[start..4 * index]
      put_words(edit out, @words[start..4 * index])
      start = 4 * index + 4
    }
  }

  put_words(edit out, @words[start..])
}

// Says whether one word shows that no leaf stands for a key in `low..=high`.
pub inline fn Front.rules_out(self, low: u64, high: u64) -> Bool {
  proved require low <= high and @covers(high)
  claim if result {
    every key: u64 {
      if low <= key <= high {
        not @has_early(key) and not is_set(@edges(), path_of(key, @shift))
      }
    }
  } by {
    empty_slots_hold_nothing(self, low, high)
  }

  proof slots_of_range(low, high, @shift)
  (from, to) = (low >> @shift, high >> @shift)
  if from ^ to >= 64 { return false }
  @heads.prefetch(Int(from >> 8))  // `span` needs this at once, if the word has a bit.
  proof window_has_slots(@words[Int(from >> 6)], from, to)
  window_of(@words[Int(from >> 6)], from, to) == 0
}

// Returns the bits of the slots `from..=to`, which are all in this word, at its high end.
inline fn window_of(word: u64, from: u64, to: u64) -> u64 {
  (word >> Int(from & 63)) <<% Int(~(to -% from) & 63)
}

// A span has each edge from the slot `from` to `to`.
pub spec fn spans_slots(span: Span, edges: [Bool], from: Int, to: Int) -> Bool {
  span.first == rank_of(edges, from)
    and span.first + span.count == rank_of(edges, to + 1)
    and span.has_low == is_set(edges, from)
    and span.has_high == is_set(edges, to)
}

// Returns the level's edges from the slot of one key to that of another, or none if an early leaf
// stands for one of the keys between them.
pub inline fn Front.span(self, low: u64, high: u64) -> Span? {
  proved require @is_whole() and low <= high and @covers(high)
  claim if result is some(span) {
    spans_slots(span, @edges(), path_of(low, @shift), path_of(high, @shift))
  }

  claim result is none or @has_no_early(low, high)

  (from, to) = (low >> @shift, high >> @shift)
  head = @heads[Int(from >> 8)]
  if from ^ to >= 64 or is_early_leaf(head) { return @wide_span(low, high) }

  word = @words[Int(from >> 6)]
  window = window_of(word, from, to)
  proof window_has_edges(self, from, to)
  proof one_node_has_no_early(self, low, high)
  Span {
    first: first_edge(head) + @ones_before(from),
    count: window.count_ones(),
    has_low: (word >> Int(from & 63)) & 1 == 1,
    has_high: window >> 63 == 1,
  }
}

pub spec fn Front.has_no_early(self, low: u64, high: u64) -> Bool {
  every key: u64 {
    if low <= key <= high { not @has_early(key) }
  }
}

simd fn Front.wide_span(self, low: u64, high: u64) -> Span? {
  proved require @is_whole() and low <= high and @covers(high)
  claim if result is some(span) {
    spans_slots(span, @edges(), path_of(low, @shift), path_of(high, @shift))
  }

  claim result is none or @has_no_early(low, high)

  if touches(@early_leaves, low, high) { return none }

  (first, has_low) = @seek(low >> @shift)
  (last, has_high) = @seek(high >> @shift)
  Span { first, count: last + Int(has_high) - first, has_low, has_high }
}

inline fn touches(leaves: [Stretch], low: u64, high: u64) -> Bool {
  proved require are_in_order(leaves)
  claim result or every leaf in leaves { leaf.high < low or high < leaf.low }

  next = leaves.partition_point(leaf => leaf.high < low)
  leaves.get(next) is some(leaf) and leaf.low <= high
}

// Returns the number of edges before a slot, and whether it has one.
inline fn Front.seek(self, slot: u64) -> (Size, Bool) {
  proved require @is_whole() and slot < @slot_count()
  claim result.0 == rank_of(@edges(), slot) and result.1 == is_set(@edges(), slot)

  proof head_counts(self, slot)
  head = @heads[Int(slot >> 8)]
  if is_early_leaf(head) { return (first_edge(head), false) }
  (first_edge(head) + @ones_before(slot), (@words[Int(slot >> 6)] >> Int(slot & 63)) & 1 == 1)
}

// Counts the ones in a slot's bitmap that come before it.
inline fn Front.ones_before(self, slot: u64) -> Size {
  proved require slot < @slot_count() and not is_early_leaf(@heads[slot / 256])
  claim result == rank_of(@edges(), slot) - rank_of(@edges(), slot / 256 * 256)

  start = Int(slot >> 8) * 4
  bitmap = @words[start..start + 4]
  index = Int((slot >> 6) & 3)
  proof {
    count_edges(self, start, 64)
    count_edges(self, start + 1, 64)
    count_edges(self, start + 2, 64)
    count_edges(self, start + index, slot % 64)
  }

  var ones = low_bits(bitmap[index], Int(slot & 63)).count_ones()
  for k in 0..3 { ones += bitmap[k].count_ones() * Int(k < index) }
  ones
}
