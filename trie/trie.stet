// A trie of keys, each written highest byte first and cut off once it differs from its neighbours.
// A leaf keeps a few extra bits of what was cut off. It stands for every key that begins with its
// bytes and those bits, which is where false alarms come from.
import ./directory { Directory }
import ./front { Front, bitmap_count, max_slots }
import ./level { Level, Targets }
import ./span { Span }

// With no top, searches start from the root, and `lower` has every level.
pub data Trie { top: Top?, lower: List<Level> }

// The front, where its edges lead, and the levels above it, which are only kept to be saved.
pub data Top { front: Front, directory: Directory?, targets: Targets, above: List<Level> }

// Takes the levels from the root down.
pub fn Trie.new(take levels: List<Level>, largest_key: u64) -> Trie {
  depth = front_depth(levels, largest_key) else return Trie { top: none, lower: levels }
  front = Front.of(levels, depth, largest_key) else return Trie { top: none, lower: levels }
  lower = levels.split_off(depth + 1)
  level = levels.remove(depth)
  levels.shrink_to_fit()
  found = directory_for(front, level.targets, lower)
  Trie { top: Top { front, directory: found, targets: take level.targets, above: levels }, lower }
}

fn directory_for(front: Front, targets: Targets, lower: [Level]) -> Directory? {
  :sparse(sparse) = (try lower.first()).labels else return none
  if not directory.is_worth_having(front.slot_count(), sparse.starts.bits.size) { return none }
  Directory.of(front, targets.has_child, sparse.starts)
}

// The front is the deepest dense level where bitmaps for the missing paths cost little.
fn front_depth(levels: [Level], largest_key: u64) -> Int? {
  key_count = levels.sum(level => level.targets.leaf_count())
  var depth: Int? = none, node_count = 1
  for index, level in levels {
    if level.labels is not :dense(_) { break }
    count = bitmap_count(largest_key, level.targets.cut.shift)
    if count > max_slots / 256 { break }
    if count <= node_count + node_count / 8 + 1 or is_small_front(count, key_count) {
      depth = index
    }

    node_count = level.targets.has_child.ones
  }

  depth
}

// A small filter is one of many that are asked in turn, so its time goes on cache misses. Its front
// may take a byte for each key, up to 8 KB, as that saves most of them.
pub fn is_small_front(bitmap_count: Size, key_count: Size) -> Bool {
  32 * bitmap_count <= min(key_count, 8192)
}

pub fn Trie.memory_size(self) -> Int {
  lower_size = @lower.sum(level => level.memory_size())
  top = @top else return lower_size
  lower_size
    + (top.directory?.memory_size() else 0)
    + top.front.memory_size()
    + top.targets.memory_size()
    + top.above.sum(level => level.memory_size())
}

// Says whether a leaf stands for some key in `low..=high`, which mustn't pass the largest key.
pub inline fn Trie.overlaps(self, low: u64, high: u64) -> Bool {
  require low <= high

  // This much is inlined in the caller's loop, and is kept short. The processor then gets several
  // filters ahead while it waits for the first one's word. A front with a directory is too busy to
  // rule much out.
  if @top is some(top) and top.directory is none {
    return not top.front.rules_out(low, high) and top.front_overlaps(@lower, low, high)
  }

  @search(low, high)
}

simd fn Trie.search(self, low: u64, high: u64) -> Bool {
  require low <= high
  decreases high - low

  top = @top else return node_overlaps(@lower, 0, low, high)
  nodes = top.directory else return top.front_overlaps(@lower, low, high)
  (from, to) = (low >> top.front.shift, high >> top.front.shift)
  if from != to {
    if to - from > 1 { return top.front_overlaps(@lower, low, high) }

    // The longer part is likelier to settle it, and is picked without a branch.
    middle = to << top.front.shift
    early = (low, middle - 1)
    late = (middle, high)
    (longer, shorter) = if high - middle >= middle - low { (late, early) } else { (early, late) }

    // allow(deep-input): each part is inside one slot, so it isn't split again
    return @search(longer.0, longer.1) or @search(shorter.0, shorter.1)
  }

  level = @lower[0]
  :sparse(sparse) = level.labels else panic("a directory is for a sparse level")
  sparse.prefetch(nodes.estimate(Int(from)))
  (start, size) = nodes.node_at(Int(from))
  if size == 0 { return top.front_overlaps(@lower, low, high) }
  level.targets.has_child.prefetch(start)
  cut = level.targets.cut
  span = sparse.span_among(start, size, cut.label_of(low), cut.label_of(high))
  span_overlaps(span, level.targets, @lower[1..], low, high)
}

simd fn Top.front_overlaps(self, lower: [Level], low: u64, high: u64) -> Bool {
  span = @front.span(low, high) else return true
  @targets.prefetch_extras(span.first)
  lower.prefetch(0)
  span_overlaps(span, @targets, lower, low, high)
}

// Searches a node of the first of `levels`. Only the keys' bytes from that level down count.
simd fn node_overlaps(levels: [Level], node: Int, low: u64, high: u64) -> Bool {
  decreases levels.size

  level = levels[0]
  span_overlaps(level.span(node, low, high), level.targets, levels[1..], low, high)
}

inline fn span_overlaps(span: Span, targets: Targets, below: [Level], low: u64, high: u64) -> Bool {
  if not span.is_open() { return span.count != 0 }

  // An edge that's on just one end's path is in the range from that end on.
  if span.count == 2 and edge_overlaps(span.first + 1, targets, below, 0, high) { return true }
  from = if span.has_low { low } else { 0 }
  to = if span.has_high & (span.count == 1) { high } else { u64.max_value() }
  edge_overlaps(span.first, targets, below, from, to)
}

inline fn edge_overlaps(edge: Int, targets: Targets, below: [Level], low: u64, high: u64) -> Bool {
  match targets.follow(edge) {
    // allow(deep-input): a trie has at most eight levels
    :child(node) => node_overlaps(below, node, low, high)
    :leaf(leaf) => {
      extra = targets.extra_at(leaf)
      (targets.cut.extra_of(low) <= extra) & (extra <= targets.cut.extra_of(high))
    }
  }
}
