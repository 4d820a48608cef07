// What a walk has found after the first `count` bits of a dense level, and why it loses no key.
part of walk

spec fn bitmap_flags(level: Level) -> [Bool] {
  if level.labels is :dense(dense) { dense.bitmaps.bits.flags() } else { [] }
}

spec fn can_walk(level: Level, paths: [u64]) -> Bool {
  level.labels is :dense(_)
    and bitmap_flags(level).size == 256 * paths.size
    and flags.ones_in(bitmap_flags(level)) == level.targets.edge_count()
    and are_paths(paths, level.targets.cut.shift + 8)
}

spec fn are_paths(paths: [u64], shift: Int) -> Bool {
  opaque

  is_rising(paths) and every path in paths { path <= path_of(u64.max_value(), shift) }
}

// The path through the edge at a bit of the level.
spec fn path_at(paths: [u64], bit: Int) -> u64 {
  opaque

  u64(min(256 * (paths.get(bit / 256) else 0) + max(bit, 0) % 256, u64.max_value()))
}

spec fn is_child(level: Level, bit: Int) -> Bool {
  is_set(level.targets.has_child.bits.flags(), rank_of(bitmap_flags(level), bit))
}

spec fn children_before(level: Level, bit: Int) -> Int {
  rank_of(level.targets.has_child.bits.flags(), rank_of(bitmap_flags(level), bit))
}

spec fn leaf_at(level: Level, bit: Int) -> Int {
  rank_of(bitmap_flags(level), bit) - children_before(level, bit)
}

spec fn stretch_at(level: Level, paths: [u64], bit: Int) -> Stretch {
  opaque

  leaf = leaf_at(level, bit)
  extra = if 0 <= leaf < level.targets.leaf_count() { level.targets.extra_at(leaf) } else { 0 }
  stretch_of(level.targets.cut, path_at(paths, bit), extra)
}

spec fn child_paths(level: Level, paths: [u64], count: Int) -> [u64] {
  decreases count
  claim result.size == children_before(level, count)

  if count <= 0 { return [] }
  before = child_paths(level, paths, count - 1)
  if is_set(bitmap_flags(level), count - 1) and is_child(level, count - 1) {
    before + [path_at(paths, count - 1)]
  } else {
    before
  }
}

spec fn stretches(level: Level, paths: [u64], count: Int) -> [Stretch] {
  decreases count

  if count <= 0 { return [] }
  before = stretches(level, paths, count - 1)
  if is_set(bitmap_flags(level), count - 1) and not is_child(level, count - 1) {
    before + [stretch_at(level, paths, count - 1)]
  } else {
    before
  }
}

proof fn skips_to(level: Level, paths: [u64], index: Int, from: Int, to: Int) {
  require level.labels is :dense(_), 0 <= index < bitmaps_of(level).words.size
  require 64 * index <= from <= to <= 64 * index + 64

  spec word = bitmaps_of(level).words[index]

  require every k in from - 64 * index..to - 64 * index { not has_bit(word, k) }
  decreases to - from

  claim rank_of(bitmap_flags(level), to) == rank_of(bitmap_flags(level), from)
  claim child_paths(level, paths, to) == child_paths(level, paths, from)
  claim stretches(level, paths, to) == stretches(level, paths, from)
  claim if has_bit(word, to - 64 * index) { is_set(bitmap_flags(level), to) }

  if from < to { skips_to(level, paths, index, from, to - 1) }
}

proof fn path_fits(paths: [u64], shift: Int, bit: Int) {
  require 0 <= shift <= 56, are_paths(paths, shift + 8), 0 <= bit < 256 * paths.size
  claim path_at(paths, bit) == 256 * paths[bit / 256] + bit % 256
  claim path_at(paths, bit) <= path_of(u64.max_value(), shift)
  claim bit == 0 or path_at(paths, bit - 1) < path_at(paths, bit)

  unfold path_at(paths, bit - 1)
}

proof fn takes_edge(level: Level, paths: [u64], bit: Int) {
  require can_walk(level, paths), is_set(bitmap_flags(level), bit)

  spec path = path_at(paths, bit)
  claim path == 256 * paths[bit / 256] + bit % 256
  claim rank_of(bitmap_flags(level), bit) < level.targets.edge_count()
  claim if not is_child(level, bit) {
    0 <= leaf_at(level, bit) < level.targets.leaf_count()
      and stretch_at(level, paths, bit)
        == stretch_of(level.targets.cut, path, level.targets.extra_at(leaf_at(level, bit)))
  }

  flags.rank_grows(bitmap_flags(level), bit, bitmap_flags(level).size)
  flags.rank_grows(
    level.targets.has_child.bits.flags(),
    rank_of(bitmap_flags(level), bit) + 1,
    level.targets.edge_count(),
  )
}

// All of a leaf's keys take this path.
spec fn is_on_path(leaf: Stretch, path: Int, shift: Int) -> Bool {
  leaf.low <= leaf.high and path_of(leaf.low, shift) == path and path_of(leaf.high, shift) == path
}

proof fn stretch_is_on_path(cut: Cut, path: u64, extra: u64) {
  require path <= path_of(u64.max_value(), cut.shift), extra >> cut.extra == 0

  spec leaf = stretch_of(cut, path, extra)
  claim is_on_path(leaf, path, cut.shift)

  prove if path <= u64.max_value() >> cut.shift {
    leaf.low >> cut.shift == path and leaf.high >> cut.shift == path
  } by bits
}

proof fn stretch_has_key(cut: Cut, key: u64) {
  spec leaf = stretch_of(cut, key >> cut.shift, cut.extra_of(key))
  claim leaf.low <= key <= leaf.high by bits
}

// A path that goes on from one of `paths`, by one of the first `count` bits.
spec fn is_found(path: Int, paths: [u64], shift: Int, count: Int) -> Bool {
  count > 0
    and path <= path_at(paths, count - 1) <= path_of(u64.max_value(), shift)
    and any parent in paths { parent == path / 256 }
}

proof fn children_rise(level: Level, paths: [u64], count: Int) {
  require can_walk(level, paths), 0 <= count <= 256 * paths.size
  decreases count
  claim every path in child_paths(level, paths, count) {
    is_found(path, paths, level.targets.cut.shift, count)
  }

  claim is_rising(child_paths(level, paths, count))

  if count > 0 {
    children_rise(level, paths, count - 1)
    path_fits(paths, level.targets.cut.shift, count - 1)
  }
}

proof fn leaf_is_on_path(level: Level, paths: [u64], bit: Int) {
  require can_walk(level, paths)
  claim if is_set(bitmap_flags(level), bit) and not is_child(level, bit) {
    is_on_path(stretch_at(level, paths, bit), path_at(paths, bit), level.targets.cut.shift)
  } by {
    takes_edge(level, paths, bit)
    path_fits(paths, level.targets.cut.shift, bit)
    stretch_is_on_path(
      level.targets.cut,
      path_at(paths, bit),
      level.targets.extra_at(leaf_at(level, bit)),
    )
  }
}

proof fn leaves_are_found(level: Level, paths: [u64], count: Int) {
  require can_walk(level, paths), 0 <= count <= 256 * paths.size
  decreases count

  spec shift = level.targets.cut.shift
  claim every leaf in stretches(level, paths, count) {
    is_on_path(leaf, path_of(leaf.low, shift), shift)
      and is_found(path_of(leaf.low, shift), paths, shift, count)
  }

  if count > 0 {
    leaves_are_found(level, paths, count - 1)
    path_fits(paths, shift, count - 1)
    leaf_is_on_path(level, paths, count - 1)
  }
}

proof fn leaves_rise(level: Level, paths: [u64], count: Int) {
  require can_walk(level, paths), 0 <= count <= 256 * paths.size
  decreases count

  spec shift = level.targets.cut.shift
  spec leaves = stretches(level, paths, count)
  claim every late in 0..leaves.size {
    every early in 0..late {
      path_of(leaves[early].low, shift) < path_of(leaves[late].low, shift)
    }
  }

  claim every leaf in leaves {
    every path in child_paths(level, paths, count) { path != path_of(leaf.low, shift) }
  }

  if count > 0 {
    leaves_rise(level, paths, count - 1)
    leaves_are_found(level, paths, count - 1)
    children_rise(level, paths, count - 1)
    path_fits(paths, shift, count - 1)
    leaf_is_on_path(level, paths, count - 1)
  }
}

proof fn new_leaves_are_apart(level: Level, paths: [u64]) {
  require can_walk(level, paths)

  spec found = stretches(level, paths, 256 * paths.size)
  claim are_apart(found)
  claim are_clear(found, child_paths(level, paths, 256 * paths.size), level.targets.cut.shift)

  leaves_rise(level, paths, 256 * paths.size)
  leaves_are_found(level, paths, 256 * paths.size)
}

proof fn old_leaves_stay_clear(level: Level, paths: [u64], leaves: [Stretch]) {
  spec shift = level.targets.cut.shift

  require can_walk(level, paths), are_clear(leaves, paths, shift + 8)

  spec found = stretches(level, paths, 256 * paths.size)
  claim are_clear(leaves, child_paths(level, paths, 256 * paths.size), shift)
  claim every leaf in leaves {
    every other in found { leaf.high < other.low or other.high < leaf.low }
  }

  children_rise(level, paths, 256 * paths.size)
  leaves_are_found(level, paths, 256 * paths.size)
  prove every leaf in leaves {
    path_of(leaf.low, shift + 8) == path_of(leaf.low, shift) / 256
      and path_of(leaf.high, shift + 8) == path_of(leaf.high, shift) / 256
  } by {
    keys.path_steps(leaf.low, shift)
    keys.path_steps(leaf.high, shift)
  }

  prove every leaf in leaves {
    every other in found { leaf.high < other.low or other.high < leaf.low }
  }
}

proof fn frontier_moves(level: Level, paths: [u64], leaves: [Stretch]) {
  spec shift = level.targets.cut.shift

  require can_walk(level, paths), is_frontier(paths, leaves, shift + 8)

  spec below = child_paths(level, paths, 256 * paths.size)
  spec found = stretches(level, paths, 256 * paths.size)
  claim is_frontier(below, leaves + found, shift)

  new_leaves_are_apart(level, paths)
  old_leaves_stay_clear(level, paths, leaves)
  children_rise(level, paths, 256 * paths.size)
}

proof fn key_moves(levels: [Level], paths: [u64], node: Int, key: u64) {
  require levels.size > 0, can_walk(levels[0], paths), holds(levels, node, key)

  spec level = levels[0]
  spec shift = level.targets.cut.shift

  require 0 <= node < paths.size, paths[node] == path_of(key, shift + 8)

  claim stand_for(stretches(level, paths, 256 * paths.size), key)
    or lead_on(child_paths(level, paths, 256 * paths.size), shift, levels[1..], key)

  bit = 256 * node + level.targets.cut.label_of(key)
  dense_edge_leads(levels, node, key)
  takes_edge(level, paths, bit)
  keys.path_steps(key, shift)
  edge_is_kept(level, paths, bit, 256 * paths.size)
  if not is_child(level, bit) { stretch_has_key(level.targets.cut, key) }
}

// A dense level has just one edge that a key could take.
pub proof fn dense_edge_leads(levels: [Level], node: Int, key: u64) {
  require levels.size > 0, levels[0].labels is :dense(_), holds(levels, node, key)

  spec bit = 256 * node + levels[0].targets.cut.label_of(key)
  spec row = bitmaps_of(levels[0]).flags()
  claim is_set(row, bit) and levels[0].targets.lead_to(levels[1..], rank_of(row, bit), key)
}

proof fn edge_is_kept(level: Level, paths: [u64], bit: Int, count: Int) {
  require is_set(bitmap_flags(level), bit), bit < count
  decreases count
  claim if is_child(level, bit) {
    child_paths(level, paths, count).get(children_before(level, bit)) == path_at(paths, bit)
  } else {
    stretches(level, paths, count).has(stretch_at(level, paths, bit))
  }

  if bit < count - 1 { edge_is_kept(level, paths, bit, count - 1) }
}

proof fn level_can_be_walked(levels: [Level], depth: Int, paths: [u64], leaves: [Stretch]) {
  require is_dense_to(levels, depth), paths.size == nodes_at(levels, depth, 1)

  spec shift = levels[0].targets.cut.shift - 8 * depth

  require is_frontier(paths, leaves, shift + 8)

  claim can_walk(levels[depth], paths) and levels[depth].targets.cut.shift == shift

  unfold is_frontier(paths, leaves, shift + 8)
  unfold are_paths(paths, shift + 8)
}

proof fn steps_down(levels: [Level], depth: Int, paths: [u64], leaves: [Stretch], top: Int) {
  require 0 <= depth < levels.size, can_walk(levels[depth], paths)

  spec shift = levels[depth].targets.cut.shift

  require shift + 8 == top - 8 * depth
  require is_frontier(paths, leaves, shift + 8), loses_no_key(paths, leaves, levels, depth, top)

  spec below = child_paths(levels[depth], paths, 256 * paths.size)
  spec found = stretches(levels[depth], paths, 256 * paths.size)
  claim below.size == nodes_at(levels, depth + 1, 1) and is_frontier(below, leaves + found, shift)
  claim loses_no_key(below, leaves + found, levels, depth + 1, top)

  frontier_moves(levels[depth], paths, leaves)
  prove every key: u64 {
    every node in 0..paths.size {
      if paths[node] == path_of(key, shift + 8) and holds(levels[depth..], node, key) {
        stand_for(found, key) or lead_on(below, shift, levels[depth + 1..], key)
      }
    }
  } by {
    key_moves(levels[depth..], paths, node, key)
  }
}
