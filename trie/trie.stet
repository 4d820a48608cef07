// A trie of keys, each written highest byte first and cut off once it differs from its neighbours.
// A leaf keeps a few extra bits of what was cut off. It stands for every key that begins with its
// bytes and those bits, which is where false alarms come from.

part proofs/trie

import ../model/edges { is_node }
import ../model/flags { ones_in, rank_of }
import ../model/paths { path_of, tail_has_limits }
import ./directory { Directory, links_of }
import ./front { Front, bitmap_count, max_slots }
import ./keys { root_byte }
import ./level { Level, Targets, admits, are_complete, holds, is_between }
import ./span { Span }
import ./walk { bitmaps_of }

// With no top, searches start from the root, and `lower` has every level.
pub type Trie {
  pub readonly top: Top?,
  pub readonly lower: List<Level>,
  pub readonly levels: ProofOnly<List<Level>>,  // What it was made from.
  pub readonly largest_key: ProofOnly<u64>,
}
  claim is_trie(@levels, @largest_key)
  claim if @top is some(top) {
    top.is_of(@levels, @lower, @largest_key) and top.is_over(@lower)
  } else {
    @lower == @levels
  }

// The front, where its edges lead, and the levels above it, which are only kept to be saved.
pub data Top { front: Front, directory: Directory?, targets: Targets, above: List<Level> }

// The levels go down from one root, on the highest byte of the largest key.
pub spec fn is_trie(levels: [Level], largest_key: u64) -> Bool {
  claim if result { levels.size <= 8 } by {
    prove if result { levels[levels.size - 1].targets.cut.shift >= 0 }
  }

  levels.size > 0
    and are_complete(levels, 1, 8 * root_byte(largest_key), levels[0].targets.cut.extra)
}

// Between them, it and `lower` have all that the levels do.
pub spec fn Top.is_of(self, levels: [Level], lower: [Level], largest_key: u64) -> Bool {
  depth = @above.size
  depth < levels.size
    and @above == levels[..depth]
    and @targets == levels[depth].targets
    and lower == levels[depth + 1..]
    and levels[depth].labels is :dense(_)
    and @front.bitmaps() == bitmaps_of(levels[depth]).whole_words()
    and @front.covers(largest_key)
    and @front.finds_all(levels, depth, largest_key)
}

// Takes the levels from the root down.
pub fn Trie.new(take levels: List<Level>, largest_key: u64) -> Trie {
  proved require is_trie(levels, largest_key)
  claim result.levels == levels and result.largest_key == largest_key and result.is_remade()
  claim never panics
  claim terminates

  spec all = levels
  top = take_top(edit levels, largest_key)
  Trie { top, lower: levels, levels: proof_only(all), largest_key: proof_only(largest_key) }
}

// It's what `new` makes of its levels, so saving those loses nothing.
//
// A type claims this, which limits the code that it reaches. That's `front_for` and all that it
// calls, such as `front_depth`, `Front.of` and `walk_down`, and also `root_byte`,
// `Front.slot_count` and `directory.is_worth_having`. None of it may build or edit a value whose
// type has claims, nor share a function that has a `proved require` with a search or a save. If it
// did, Stet would refuse to release a caller that uses a trie and never makes one.
//
// `stet prove` and `stet test` can't tell, so run slow/release_libraries.sh after changing that
// code.
pub spec fn Trie.is_remade(self) -> Bool { is_top_for(@top, @levels, @lower, @largest_key) }

// Takes the front and the levels above it, if there's a front, and leaves those below.
fn take_top(edit levels: List<Level>, largest_key: u64) -> Top? {
  proved require is_trie(levels, largest_key)
  claim if result is some(top) {
    top.is_of(old levels, levels, largest_key) and top.is_over(levels)
  } else {
    levels == old levels
  }

  claim is_top_for(result, old levels, levels, largest_key)

  (depth, front) = try front_for(levels, largest_key)
  lower = levels.split_off(depth + 1)
  var above = replace(edit levels, lower)
  last = above.remove(depth)
  above.shrink_to_fit()
  found = directory_for(front, last.targets, levels)
  Top { front, directory: found, targets: take last.targets, above }
}

// Returns the front and its depth, if there's to be one.
//
// Neither this nor what it calls may build or edit a value whose type has claims, or share a
// function that has a `proved require` with a search or a save (see `Trie.is_remade`). Some callers
// couldn't be released, which only slow/ shows, so run slow/release_libraries.sh after a change.
fn front_for(levels: [Level], largest_key: u64) -> (Size, Front)? {
  proved require is_trie(levels, largest_key)
  claim never panics
  claim terminates

  depth = try front_depth(levels, largest_key)
  proof root_has_all(largest_key)
  (depth, try Front.of(levels, depth, largest_key))
}

fn directory_for(front: Front, targets: Targets, lower: [Level]) -> Directory? {
  proved require front.is_whole()
  proved require ones_in(front.edges()) == targets.edge_count() and are_below(targets, lower)
  claim if result is some(nodes) { is_directory(nodes, front, targets, lower) }
  claim (result is not none) == needs_directory(front, lower)

  :sparse(sparse) = (try lower.first()).labels else return none
  if not directory.is_worth_having(front.slot_count(), sparse.starts.bits.size) { return none }
  Directory.of(front, targets.has_child, sparse.starts)
}

// The front is the deepest dense level where bitmaps for the missing paths cost little.
fn front_depth(levels: [Level], largest_key: u64) -> Size? {
  proved require levels.size <= 8
  claim if result is some(depth) { can_be_front(levels, depth, largest_key) }

  key_count = levels.sum(level => level.targets.leaf_count())
  var depth: Size? = none, node_count: Size = 1
  for index, level in levels {
    invariant every above in 0..index { levels[above].labels is :dense(_) }

    if level.labels is not :dense(_) { break }
    count = bitmap_count(largest_key, level.targets.cut.shift)
    if count > max_slots / 256 { break }
    if count <= node_count + node_count / 8 + 1 or is_small_front(count, key_count) {
      depth = index
    }

    node_count = level.targets.has_child.ones
  }

  depth
}

// A small filter is one of many that are asked in turn, so its time goes on cache misses. Its front
// may take a byte for each key, up to 8 KB, as that saves most of them.
pub fn is_small_front(bitmap_count: Size, key_count: Int) -> Bool {
  32 * bitmap_count <= min(key_count, 8192)
}

pub fn Trie.memory_size(self) -> Int {
  claim 0 <= result <= 1 << 62

  lower_size = size_of_levels(@lower)
  top = @top else return lower_size
  lower_size
    + (top.directory?.memory_size() else 0)
    + top.front.memory_size()
    + top.targets.memory_size()
    + size_of_levels(top.above)
}

fn size_of_levels(levels: [Level]) -> Int {
  proved require levels.size <= 8
  claim 0 <= result <= 1 << 59

  levels.sum(level => level.memory_size())
}

// Says whether a leaf stands for some key in `low..=high`, which mustn't pass the largest key.
pub inline fn Trie.overlaps(self, low: u64, high: u64) -> Bool {
  proved require low <= high <= @largest_key
  claim every key: u64 {
    if low <= key <= high and holds(@levels, 0, key) { result }
  } by {
    top_finds_key(self, key)
  }

  // This much is inlined in the caller's loop, and is kept short. The processor then gets several
  // filters ahead while it waits for the first one's word. A front with a directory is too busy to
  // rule much out.
  if @top is some(top) and top.directory is none {
    return not top.front.rules_out(low, high) and top.front_overlaps(@lower, low, high)
  }

  @search(low, high)
}

simd fn Trie.search(self, low: u64, high: u64) -> Bool {
  proved require low <= high <= @largest_key
  claim every key: u64 {
    if low <= key <= high and holds(@levels, 0, key) { result }
  } by {
    top_finds_key(self, key)
    key_is_between(low, key, high, @largest_key)
  }

  proof root_is_a_node(@levels, @largest_key)
  top = @top else return node_overlaps(@lower, 0, low, high)
  if top.directory is none { return top.front_overlaps(@lower, low, high) }
  (from, to) = (low >> top.front.shift, high >> top.front.shift)
  if from == to { return top.slot_overlaps(@lower, low, high) }
  proof slots_meet(low, high, top.front.shift)
  if to - from > 1 { return top.front_overlaps(@lower, low, high) }

  // The longer part is likelier to settle it, and is picked without a branch.
  middle = to << top.front.shift
  early = (low, middle - 1)
  late = (middle, high)
  (longer, shorter) = if high - middle >= middle - low { (late, early) } else { (early, late) }
  top.slot_overlaps(@lower, longer.0, longer.1) or top.slot_overlaps(@lower, shorter.0, shorter.1)
}

// Searches a range that's inside one slot, by way of the directory.
simd fn Top.slot_overlaps(self, lower: [Level], low: u64, high: u64) -> Bool {
  proved require @is_over(lower) and @directory is not none
  proved require low <= high and @front.covers(high) and low >> @front.shift == high >> @front.shift
  claim every key: u64 {
    if low <= key <= high and @front.finds(@targets, lower, key) { result }
  } by {
    slot_leads_to_node(self, lower, low, key, high)
  }

  nodes = @directory else never
  :sparse(sparse) = lower[0].labels else never
  slot = Int(low >> @front.shift)
  proof directory.node_is_found(
    nodes,
    links_of(@front, @targets.has_child, sparse.starts),
    sparse.labels(),
    slot,
  )
  proof first_is_below(@targets, lower)
  sparse.prefetch(nodes.estimate(slot))
  (start, size) = nodes.node_at(slot)
  if size == 0 { return @front_overlaps(lower, low, high) }
  listed_overlaps(lower, start, size, low, high)
}

// Searches the node of a sparse level that has `size` edges from `start`.
inline fn listed_overlaps(levels: [Level], start: Int, size: Size, low: u64, high: u64) -> Bool {
  proved require has_node(levels, 0) and levels[0].labels is :sparse(_)
  proved require 0 <= start and start + size <= levels[0].labels.edge_count()
  claim every key: u64 {
    if lists_key(levels, start, size, key)
        and is_between(low, key, high, levels[0].targets.cut.shift + 8) {
      result
    }
  }

  targets = levels[0].targets
  :sparse(sparse) = levels[0].labels else never
  targets.has_child.prefetch(start)
  span = sparse.span_among(start, size, targets.cut.label_of(low), targets.cut.label_of(high))
  prove every key: u64 {
    if lists_key(levels, start, size, key) and is_between(low, key, high, targets.cut.shift + 8) {
      leads_to(span, targets, levels[1..], low, key, high)
    }
  } by {
    listed_span_leads(span, levels, start, size, low, key, high)
  }

  span_overlaps(span, targets, levels[1..], low, high)
}

simd fn Top.front_overlaps(self, lower: [Level], low: u64, high: u64) -> Bool {
  proved require @is_over(lower) and low <= high and @front.covers(high)
  claim every key: u64 {
    if low <= key <= high and @front.finds(@targets, lower, key) { result }
  }

  span = @front.span(low, high) else return true
  proof front_span_leads(self, lower, span, low, high)
  @targets.prefetch_extras(span.first)
  lower.prefetch(0)
  span_overlaps(span, @targets, lower, low, high)
}

// Searches a node of the first of `levels`. Only the keys' bytes from that level down count.
simd fn node_overlaps(levels: [Level], node: Int, low: u64, high: u64) -> Bool {
  require 0 < levels.size <= 8
  decreases 3 * levels.size
  proved require has_node(levels, node)
  claim every key: u64 {
    if holds(levels, node, key) and is_between(low, key, high, levels[0].targets.cut.shift + 8) {
      result
    }
  }

  targets = levels[0].targets
  span = levels[0].span(node, low, high)

  // This is the heart of the main rule: the span has the edge of each key that's in the range.
  prove every key: u64 {
    if holds(levels, node, key) and is_between(low, key, high, targets.cut.shift + 8) {
      leads_to(span, targets, levels[1..], low, key, high)
    }
  }

  span_overlaps(span, targets, levels[1..], low, high)
}

inline fn span_overlaps(span: Span, targets: Targets, below: [Level], low: u64, high: u64) -> Bool {
  decreases 3 * below.size + 2
  proved require span.fits(targets.edge_count()) and are_below(targets, below)
  claim every key: u64 {
    if leads_to(span, targets, below, low, key, high) { result }
  } by {
    tail_has_limits(key, targets.cut.shift)
  }

  if not span.is_open() { return span.count != 0 }

  // An edge that's on just one end's path is in the range from that end on.
  if span.count == 2 and edge_overlaps(span.first + 1, targets, below, 0, high) { return true }
  from = if span.has_low { low } else { 0 }
  to = if span.has_high & (span.count == 1) { high } else { u64.max_value() }
  edge_overlaps(span.first, targets, below, from, to)
}

inline fn edge_overlaps(edge: Int, targets: Targets, below: [Level], low: u64, high: u64) -> Bool {
  decreases 3 * below.size + 1
  proved require 0 <= edge < targets.edge_count() and are_below(targets, below)
  claim every key: u64 {
    if targets.lead_to(below, edge, key) and is_between(low, key, high, targets.cut.shift) {
      result
    }
  } by {
    level.extras_keep_order(targets.cut, low, key)
    level.extras_keep_order(targets.cut, key, high)
  }

  proof first_is_below(targets, below)
  match targets.follow(edge) {
    :child(node) => node_overlaps(below, node, low, high)
    :leaf(leaf) => {
      extra = targets.extra_at(leaf)
      (targets.cut.extra_of(low) <= extra) & (extra <= targets.cut.extra_of(high))
    }
  }
}
