// The dense level where every search starts, so that none walks the levels above it.
//
// It has a bitmap for every path that could lead to it, so a key's bit is found by a shift, and is
// called its slot. Most ranges in a quiet file are then ruled out by one read from memory.
import ./bits { low_bits }
import ./level { Level, Shift }
import ./span { Span }
import ./walk { Stretch, bitmaps_of, walk_down }

pub type Front {
  pub readonly shift: Shift,
  words: List<u64>,
  heads: List<Head>,            // One for each bitmap of four words.
  early_leaves: List<Stretch>,  // Those of the levels above, in order.
}

// Twice the number of edges before a bitmap, plus 1 if it's an early leaf's. A path that was cut
// off above this level has no node here. Its bitmap marks the slots that its leaf stands for, so
// that they aren't ruled out, but those bits aren't edges.
type Head = u32

// A Head has 31 bits for an edge's number. A trie that's any larger starts a level higher.
pub const max_slots = 1 << 30

inline fn first_edge(head: Head) -> Size { Int(head >> 1) }

inline fn is_early_leaf(head: Head) -> Bool { head & 1 == 1 }

// Returns how many bitmaps a level would need to be the front.
pub fn bitmap_count(largest_key: u64, shift: Shift) -> Size { Int(largest_key >> shift >> 8) + 1 }

// Lays out the level at `depth`, which has to be dense, as do those above it. Returns none if they
// have an empty node or a path past the largest key, as only a forged filter could.
pub simd fn Front.of(levels: [Level], depth: Size, largest_key: u64) -> Front? {
  var (paths, early_leaves) = walk_down(levels, depth)
  level = levels[depth]
  shift = level.targets.cut.shift
  count = bitmap_count(largest_key, shift)
  if paths.last() is some(last) and last >= u64(count) { return none }

  var words = List.filled(4 * count, u64(0)), heads = List<Head>(), edges = 0
  heads.reserve_exact(count)
  nodes = bitmaps_of(level).words
  for node, path in paths {
    while heads.size <= Int(path) { heads.push(u32(2 * edges)) }
    from = nodes.chunk(node, 4)
    edit to = words.chunk(Int(path), 4)
    var ones = 0
    for index in 0..4 {
      to[index] = from[index]
      ones += from[index].count_ones()
    }

    if ones == 0 { return none }
    edges += ones
  }

  heads.grow_to(count, u32(2 * edges))
  early_leaves.sort_by(leaf => leaf.low)
  early_leaves.shrink_to_fit()
  for leaf in early_leaves {
    if leaf.low > largest_key { return none }
    mark(edit words, edit heads, Int(leaf.low >> shift), Int(min(leaf.high, largest_key) >> shift))
  }

  Front { shift, words, heads, early_leaves }
}

// Marks the slots `from..=to` as an early leaf's.
fn mark(edit words: [u64], edit heads: [Head], from: Size, to: Size) {
  for index in from / 64..=to / 64 {
    (first, last) = (max(from - 64 * index, 0), min(to - 64 * index, 63))
    words[index] |= (u64.max_value() >> (63 - last)) & (u64.max_value() <<% first)
    heads[index / 4] |= 1
  }
}

pub fn Front.memory_size(self) -> Int {
  8 * @words.size + 4 * @heads.size + 16 * @early_leaves.size
}

pub fn Front.slot_count(self) -> Size { 64 * @words.size }

pub inline fn Front.edges_before(self, slot: Size) -> Size { @seek(u64(slot)).0 }

// Returns a bit for each of the slots from `64 * word` that has an edge.
pub inline fn Front.edges_in_word(self, word: Size) -> u64 {
  if is_early_leaf(@heads[word / 4]) { 0 } else { @words[word] }
}

// Appends the bitmaps of the level's nodes, as a dense level's are saved.
pub fn Front.write(self, edit out: List<u8>) {
  var start = 0
  for index, head in @heads {
    if is_early_leaf(head) or @words.chunk(index, 4).all(word => word == 0) {
      out.put_le64s(@words[start..4 * index], word => word)
      start = 4 * index + 4
    }
  }

  out.put_le64s(@words[start..], word => word)
}

// Says whether one word shows that no leaf stands for a key in `low..=high`.
pub inline fn Front.rules_out(self, low: u64, high: u64) -> Bool {
  (from, to) = (low >> @shift, high >> @shift)
  if from ^ to >= 64 { return false }
  @heads.prefetch(Int(from >> 8))  // `span` needs this at once, if the word has a bit.
  (@words[Int(from >> 6)] >> Int(from & 63)) <<% Int(~(to -% from) & 63) == 0
}

// Returns the level's edges from the slot of one key to that of another, or none if an early leaf
// stands for one of the keys between them.
pub inline fn Front.span(self, low: u64, high: u64) -> Span? {
  (from, to) = (low >> @shift, high >> @shift)
  head = @heads[Int(from >> 8)]
  if from ^ to >= 64 or is_early_leaf(head) { return @wide_span(low, high) }

  from_low = @words[Int(from >> 6)] >> Int(from & 63)
  to_high = from_low <<% Int(~(to -% from) & 63)
  Span {
    first: first_edge(head) + @ones_before(from),
    count: to_high.count_ones(),
    has_low: from_low & 1 == 1,
    has_high: to_high >> 63 == 1,
  }
}

simd fn Front.wide_span(self, low: u64, high: u64) -> Span? {
  next = @early_leaves.partition_point(leaf => leaf.high < low)
  if @early_leaves.get(next) is some(leaf) and leaf.low <= high { return none }

  (first, has_low) = @seek(low >> @shift)
  (last, has_high) = @seek(high >> @shift)
  Span { first, count: last + Int(has_high) - first, has_low, has_high }
}

// Returns the number of edges before a slot, and whether it has one.
inline fn Front.seek(self, slot: u64) -> (Size, Bool) {
  head = @heads[Int(slot >> 8)]
  if is_early_leaf(head) { return (first_edge(head), false) }
  (first_edge(head) + @ones_before(slot), (@words[Int(slot >> 6)] >> Int(slot & 63)) & 1 == 1)
}

// Counts the ones in a slot's bitmap that come before it.
inline fn Front.ones_before(self, slot: u64) -> Size {
  start = Int(slot >> 8) * 4
  bitmap = @words[start..start + 4]
  index = Int((slot >> 6) & 3)
  var ones = low_bits(bitmap[index], Int(slot & 63)).count_ones()
  for k in 0..3 { ones += bitmap[k].count_ones() * Int(k < index) }
  ones
}
