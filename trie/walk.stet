// Walks down the dense levels above the front, to find the path to each of its nodes, and the
// leaves that are cut off before they get there.

part proofs/walk

import masks
import ../model/flags { is_set, rank_of }
import ../model/paths as keys { path_of }
import ./bits { Bits, low_bits }
import ./level { Cut, Level, are_linked, holds, nodes_at }

// The keys that a leaf stands for.
pub data Stretch { low: u64, high: u64 }

pub spec fn is_rising(paths: [u64]) -> Bool {
  every late in 0..paths.size {
    every early in 0..late { paths[early] < paths[late] }
  }
}

pub spec fn are_apart(leaves: [Stretch]) -> Bool {
  (every leaf in leaves { leaf.low <= leaf.high }) and every one in 0..leaves.size {
    every other in 0..leaves.size {
      one == other or leaves[one].high < leaves[other].low or leaves[other].high < leaves[one].low
    }
  }
}

// No leaf stands for a key that takes one of the paths.
pub spec fn are_clear(leaves: [Stretch], paths: [u64], shift: Int) -> Bool {
  every leaf in leaves {
    every path in paths {
      path < path_of(leaf.low, shift) or path_of(leaf.high, shift) < path
    }
  }
}

pub spec fn stand_for(leaves: [Stretch], key: u64) -> Bool {
  any leaf in leaves { leaf.low <= key <= leaf.high }
}

// One of the paths is the key's, and its node holds the key.
pub spec fn lead_on(paths: [u64], shift: Int, levels: [Level], key: u64) -> Bool {
  any node in 0..paths.size {
    paths[node] == path_of(key, shift) and holds(levels, node, key)
  }
}

pub spec fn is_dense_to(levels: [Level], depth: Int) -> Bool {
  0 <= depth < levels.size
    and are_linked(levels, 1, levels[0].targets.cut.shift, levels[0].targets.cut.extra)
    and every above in 0..depth + 1 { levels[above].labels is :dense(_) }
}

// Returns the path to each node of the level at `depth`, and the leaves of the levels above it.
//
// Neither this nor what it calls may build or edit a value whose type has claims, or share a
// function that has a `proved require` with a search or a save (see `Trie.is_remade`). Some callers
// couldn't be released, which only slow/ shows, so run slow/release_libraries.sh after a change.
pub inline fn walk_down(levels: [Level], depth: Size) -> (List<u64>, List<Stretch>) {
  proved require is_dense_to(levels, depth)
  spec top = levels[0].targets.cut.shift + 8
  claim result.0.size == nodes_at(levels, depth, 1)
    and is_frontier(result.0, result.1, top - 8 * depth)
  claim loses_no_key(result.0, result.1, levels, depth, top)

  var paths: List<u64> = [0], leaves = List<Stretch>()
  for above in 0..depth {
    spec earlier = leaves
    proof level_can_be_walked(levels, above, paths, leaves)
    below = paths_below(levels[above], paths, edit leaves)
    proof steps_down(levels, above, paths, earlier, top)
    paths = below
  }

  (paths, leaves)
}

// The paths and the leaves share no keys.
pub spec fn is_frontier(paths: [u64], leaves: [Stretch], shift: Int) -> Bool {
  opaque

  is_rising(paths)
    and are_apart(leaves)
    and are_clear(leaves, paths, shift)
    and every path in paths { path <= path_of(u64.max_value(), shift) }
}

pub spec fn loses_no_key(
  paths: [u64],
  leaves: [Stretch],
  levels: [Level],
  depth: Int,
  top: Int,
) -> Bool {
  opaque

  0 <= depth <= levels.size and every key: u64 {
    if holds(levels, 0, key) and path_of(key, top) == 0 {
      stand_for(leaves, key) or lead_on(paths, top - 8 * depth, levels[depth..], key)
    }
  }
}

pub fn bitmaps_of(level: Level) -> read Bits {
  proved require level.labels is :dense(_)

  :dense(dense) = level.labels else never
  dense.bitmaps.bits
}

// Takes the path to each of a level's nodes, and returns those to the next level's.
inline fn paths_below(level: Level, paths: [u64], edit leaves: List<Stretch>) -> List<u64> {
  proved require can_walk(level, paths)
  claim result == child_paths(level, paths, 256 * paths.size)
  claim leaves == old leaves + stretches(level, paths, 256 * paths.size)

  var below = List<u64>(), edge = 0
  below.reserve(level.targets.has_child.ones)
  for index, word in bitmaps_of(level).words {
    invariant edge == rank_of(bitmap_flags(level), 64 * index)
      and below == child_paths(level, paths, 64 * index)
    invariant leaves == old leaves + stretches(level, paths, 64 * index)

    var labels = word
    spec var from = 64 * index
    while labels != 0 {
      invariant 64 * index <= from <= 64 * index + 64
      invariant every k in 0..64 {
        has_bit(labels, k) == (64 * index + k >= from and has_bit(word, k))
      }

      invariant edge == rank_of(bitmap_flags(level), from)
        and below == child_paths(level, paths, from)
      invariant leaves == old leaves + stretches(level, paths, from)

      bit = 64 * index + masks.first_set_bit(labels)
      proof skips_to(level, paths, index, from, bit)
      proof takes_edge(level, paths, bit)
      path = 256 * paths[bit / 256] + u64(bit % 256)
      if level.targets.has_child.bits.has(edge) {
        below.push(path)
      } else {
        leaves.push(stretch_of(level.targets.cut, path, level.targets.extra_at(edge - below.size)))
      }

      edge += 1
      labels = masks.clear_first_set_bit(labels)
      spec from = bit + 1
    }

    proof skips_to(level, paths, index, from, 64 * index + 64)
  }

  below
}

inline fn stretch_of(cut: Cut, path: u64, extra: u64) -> Stretch {
  lost_bits = cut.shift - cut.extra
  low = (path <<% cut.shift) | (extra <<% lost_bits)
  Stretch { low, high: low | low_bits(u64.max_value(), lost_bits) }
}
