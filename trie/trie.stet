// A trie of keys, each written highest byte first and cut off once it differs from its neighbours.
// A leaf keeps a few extra bits of what was cut off. It stands for every key that begins with its
// bytes and those bits, which is where false alarms come from.
import ./level { Level, Shift }

pub data Trie { levels: List<Level> }

// The root branches on the highest byte that any key uses.
pub fn root_shift(largest_key: u64) -> Shift { max(largest_key.bit_width() - 1, 0) / 8 * 8 }

// Says whether a leaf stands for some key in `low..=high`, which mustn't pass the largest key.
//
// It follows the bytes that the two ends share. Where they part, any edge between them settles the
// question, and otherwise only the ends' own paths are left. So it never has to back up.
pub simd fn Trie.overlaps(self, low: u64, high: u64) -> Bool {
  require low <= high

  var number = 0
  for depth, level in @levels {
    node = level.node(number)
    from = level.seek(node, low)
    if level.cut.label_of(low) != level.cut.label_of(high) {
      to = level.seek(node, high)
      return from.next() < to.edge
        or (from.is_match and @has_at_least(depth, from.edge, low))
        or (to.is_match and @has_at_most(depth, to.edge, high))
    }

    if not from.is_match { return false }
    match level.follow(from.edge) {
      :child(child) => number = child
      :leaf(leaf) =>
        return level.cut.extra_of(low) <= level.extra_at(leaf) <= level.cut.extra_of(high)
    }
  }

  panic("the last level has only leaves")
}

// Says whether a leaf under an edge of `low`'s path stands for `low` or a later key.
inline fn Trie.has_at_least(self, first_depth: Int, first_edge: Int, low: u64) -> Bool {
  var edge = first_edge
  for depth in first_depth..@levels.size {
    level = @levels[depth]
    match level.follow(edge) {
      :leaf(leaf) => return level.extra_at(leaf) >= level.cut.extra_of(low)
      :child(number) => {
        below = @levels[depth + 1]
        node = below.node(number)
        spot = below.seek(node, low)
        if spot.next() < node.end { return true }
        if not spot.is_match { return false }
        edge = spot.edge
      }
    }
  }

  panic("the last level has only leaves")
}

// Says whether a leaf under an edge of `high`'s path stands for `high` or an earlier key.
inline fn Trie.has_at_most(self, first_depth: Int, first_edge: Int, high: u64) -> Bool {
  var edge = first_edge
  for depth in first_depth..@levels.size {
    level = @levels[depth]
    match level.follow(edge) {
      :leaf(leaf) => return level.extra_at(leaf) <= level.cut.extra_of(high)
      :child(number) => {
        below = @levels[depth + 1]
        node = below.node(number)
        spot = below.seek(node, high)
        if spot.edge > node.start { return true }
        if not spot.is_match { return false }
        edge = spot.edge
      }
    }
  }

  panic("the last level has only leaves")
}
