// One level of the trie, which branches on one byte of a key. Its nodes, edges and leaves are each
// numbered from 0, in the order of their keys. There are no pointers, since the nth edge that has a
// child leads to the nth node of the next level.

import ../model/flags { is_set, rank_of }
import ../model/paths { tail_of }
import ./bits { Bits, low_bits }
import ./dense { Dense }
import ./rank { Ranked }
import ./span { Span }
import ./sparse { Sparse }

// How many of a key's bits come after a level's byte.
pub type Shift = Int where 0 <= it <= 56

// Which of a key's bits a level keeps: its byte, and for a leaf, the `extra` bits after that.
pub data Cut { shift: Shift, extra: Shift } where extra <= shift

pub type Labels = dense(Dense) | sparse(Sparse)

// Where a level's edges lead: a bit for each that has a child, and each leaf's extra bits.
pub type Targets {
  pub readonly cut: Cut,
  pub readonly has_child: Ranked,
  pub readonly extras: Bits,
  extras_per_edge: u64,  // The average, in 65,536ths of a bit.
}
  claim @extras.size == (@has_child.bits.size - @has_child.ones) * @cut.extra
  claim @extras_per_edge == (@extras.size << 16) / max(@has_child.bits.size, 1)

pub data Level { labels: Labels, targets: Targets }

// Where an edge leads, and that node's or leaf's number.
pub type Target = child(Int) | leaf(Int)

// They have this many whole nodes, and each edge is in one.
pub spec fn Labels.has_nodes(self, count: Int) -> Bool {
  count > 0 and match self {
    :dense(dense) => dense.bitmaps.bits.size == 256 * count
    :sparse(sparse) => sparse.starts.ones == count and is_set(sparse.starts.bits.flags(), 0)
  }
}

pub spec fn Labels.has_edge(self, node: Int, label: u8, edge: Int) -> Bool {
  match self {
    :dense(dense) => dense.has_edge(node, label, edge)
    :sparse(sparse) => sparse.has_edge(node, label, edge) and sparse.is_ordered()
  }
}

pub spec fn Targets.edge_count(self) -> Int { @has_child.bits.size }

// It has this many nodes, and a target for each edge.
pub spec fn Level.fits(self, node_count: Int, shift: Int, extra_bits: Int) -> Bool {
  @labels.has_nodes(node_count)
    and @labels.edge_count() == @targets.edge_count()
    and @targets.cut.shift == shift
    and @targets.cut.extra == min(extra_bits, shift)
}

// The levels start from this many nodes, and each has a node for each child of the one above.
// That's all that a search needs to stay in bounds, and all that loading checks.
pub spec fn are_linked(levels: [Level], node_count: Int, shift: Int, extra_bits: Int) -> Bool {
  every depth, level in levels {
    level.fits(nodes_at(levels, depth, node_count), shift - 8 * depth, extra_bits)
  }
}

pub spec fn nodes_at(levels: [Level], depth: Int, root_count: Int) -> Int {
  if 0 < depth <= levels.size { levels[depth - 1].targets.has_child.ones } else { root_count }
}

// The same, and the last has no children.
pub spec fn are_complete(levels: [Level], node_count: Int, shift: Int, extra_bits: Int) -> Bool {
  are_linked(levels, node_count, shift, extra_bits)
    and nodes_at(levels, levels.size, node_count) == 0
}

pub proof fn one_more_is_linked(levels: [Level], next: Level, shift: Int, extra_bits: Int) {
  require are_linked(levels, 1, shift, extra_bits)
  require next.fits(nodes_at(levels, levels.size, 1), shift - 8 * levels.size, extra_bits)
  claim are_linked(levels + [next], 1, shift, extra_bits)
}

// A leaf's extra bits are those of `key`.
pub spec fn Targets.keeps(self, leaf: Int, key: u64) -> Bool {
  opaque

  every k in 0..@cut.extra {
    is_set(@extras.flags(), leaf * @cut.extra + k) == has_bit(key, @cut.shift - @cut.extra + k)
  }
}

// A key's bytes lead from a node of the first of `levels` to a leaf that stands for it.
pub spec fn holds(levels: [Level], node: Int, key: u64) -> Bool {
  opaque

  decreases 2 * levels.size

  level = levels.first() else return false
  any edge in 0..level.targets.edge_count() {
    level.has_edge(node, key, edge) and level.targets.lead_to(levels[1..], edge, key)
  }
}

pub spec fn Level.has_edge(self, node: Int, key: u64, edge: Int) -> Bool {
  opaque

  @labels.has_edge(node, @targets.cut.label_of(key), edge)
}

// The same, from an edge.
pub spec fn Targets.lead_to(self, below: [Level], edge: Int, key: u64) -> Bool {
  opaque

  decreases 2 * below.size + 1

  children_before = rank_of(@has_child.bits.flags(), edge)
  if is_set(@has_child.bits.flags(), edge) {
    holds(below, children_before, key)
  } else {
    @keeps(edge - children_before, key)
  }
}

// A deep level keeps fewer extra bits than were asked for, if its keys have no more.
pub fn Cut.new(shift: Shift, extra_bits: Size) -> Cut {
  Cut { shift, extra: min(extra_bits, shift) }
}

pub fn Targets.new(cut: Cut, take has_child: Ranked, take extras: Bits) -> Targets {
  proved require extras.size == (has_child.bits.size - has_child.ones) * cut.extra
  claim result.cut == cut and result.has_child == has_child and result.extras == extras

  extras_per_edge = u64((i128(extras.size) << 16) / max(has_child.bits.size, 1))
  Targets { cut, has_child, extras, extras_per_edge }
}

pub inline fn Cut.label_of(self, key: u64) -> u8 { u8.wrap(key >> @shift) }

pub inline fn Cut.extra_of(self, key: u64) -> u64 { low_bits(key >> (@shift - @extra), @extra) }

pub fn Labels.edge_count(self) -> Size {
  match self {
    :dense(dense) => dense.bitmaps.ones
    :sparse(sparse) => sparse.starts.bits.size
  }
}

pub fn Level.memory_size(self) -> Size {
  labels_size = match @labels {
    :dense(dense) => dense.bitmaps.memory_size()
    :sparse(sparse) => sparse.memory_size()
  }

  labels_size + @targets.memory_size()
}

pub fn Targets.memory_size(self) -> Int { @has_child.memory_size() + @extras.memory_size() }

pub fn Targets.leaf_count(self) -> Size { @has_child.bits.size - @has_child.ones }

// Returns a node's edges from the label of one key to that of another.
pub inline fn Level.span(self, node: Int, low: u64, high: u64) -> Span {
  proved require @labels.has_node(node)
  spec cut = @targets.cut
  claim result.fits(@labels.edge_count())
  claim every key: u64 {
    every edge: Int {
      if @has_edge(node, key, edge) and is_between(low, key, high, cut.shift + 8) {
        admits(result, edge, low, key, high, cut.shift)
      }
    }
  } by {
    labels_admit(result, edge, low, key, high, cut)
  }

  (from, to) = (@targets.cut.label_of(low), @targets.cut.label_of(high))
  match @labels {
    :dense(dense) => dense.span(node, from, to)
    :sparse(sparse) => {
      // Guessing where the node is lets the waits for its rows overlap the wait for its position.
      guess = sparse.starts.estimate(node)
      sparse.prefetch(guess)
      @targets.has_child.prefetch(guess)
      @targets.prefetch_extras(guess)
      sparse.span(node, from, to)
    }
  }
}

// Starts fetching an edge's extra bits, by guessing that leaves are evenly spread. In a small level
// that's close enough, and saves waiting for the edge's rank first.
pub inline fn Targets.prefetch_extras(self, edge: Int) {
  @extras.prefetch(Int.wrap((u64.wrap(edge) *% @extras_per_edge) >> 16))
}

pub inline fn Targets.follow(self, edge: Int) -> Target {
  proved require 0 <= edge < @edge_count()
  claim match result {
    :child(node) => 0 <= node < @has_child.ones
    :leaf(leaf) => 0 <= leaf < @leaf_count()
  }

  spec children = rank_of(@has_child.bits.flags(), edge)
  claim match result {
    :child(node) => is_set(@has_child.bits.flags(), edge) and node == children
    :leaf(leaf) => not is_set(@has_child.bits.flags(), edge) and leaf == edge - children
  }

  proof flags.rank_grows(@has_child.bits.flags(), edge + 1, @edge_count())
  children_before = @has_child.rank(edge)
  if @has_child.bits.has(edge) { :child(children_before) } else { :leaf(edge - children_before) }
}

pub inline fn Targets.extra_at(self, leaf: Int) -> u64 {
  require 0 <= leaf < @leaf_count()  // It can't be a `proved require` (see `Trie.is_remade`).
  claim result >> @cut.extra == 0
  claim every key: u64 {
    if @keeps(leaf, key) { result == @cut.extra_of(key) }
  } by {
    extra_is_kept(self, leaf, key, result)
  }

  @extras.field(leaf * @cut.extra, @cut.extra)
}

proof fn extra_is_kept(targets: Targets, leaf: Int, key: u64, extra: u64) {
  spec cut = targets.cut

  require targets.keeps(leaf, key)
  require every k in 0..64 {
    has_bit(extra, k) == (k < cut.extra and is_set(targets.extras.flags(), leaf * cut.extra + k))
  }

  claim extra == cut.extra_of(key)

  flags.same_bits(extra, cut.extra_of(key))
}

pub spec fn Labels.has_node(self, node: Int) -> Bool {
  node >= 0 and match self {
    :dense(dense) => 256 * (node + 1) <= dense.bitmaps.bits.size
    :sparse(sparse) => node < sparse.starts.ones
  }
}

// A key is in a range, going by the lowest `shift` bits of each.
pub spec fn is_between(low: u64, key: u64, high: u64, shift: Int) -> Bool {
  tail_of(low, shift) <= tail_of(key, shift) <= tail_of(high, shift)
}

// A span has a key's edge. If it puts that on an end's path, the key's tail is within that end's.
pub spec fn admits(span: Span, edge: Int, low: u64, key: u64, high: u64, shift: Int) -> Bool {
  span.catches(
    edge,
    tail_of(low, shift) <= tail_of(key, shift),
    tail_of(key, shift) <= tail_of(high, shift),
  )
}

pub proof fn labels_admit(span: Span, edge: Int, low: u64, key: u64, high: u64, cut: Cut) {
  require is_between(low, key, high, cut.shift + 8)

  spec label = cut.label_of(key)
  claim cut.label_of(low) <= label <= cut.label_of(high)
  claim if span.catches(edge, label == cut.label_of(low), label == cut.label_of(high)) {
    admits(span, edge, low, key, high, cut.shift)
  }

  paths.tails_keep_order(low, key, cut.shift)
  paths.tails_keep_order(key, high, cut.shift)
}

pub proof fn extras_keep_order(cut: Cut, early: u64, late: u64) {
  require tail_of(early, cut.shift) <= tail_of(late, cut.shift)
  claim cut.extra_of(early) <= cut.extra_of(late)

  extra_is_top_of_tail(cut, early)
  extra_is_top_of_tail(cut, late)
}

proof fn extra_is_top_of_tail(cut: Cut, key: u64) {
  claim tail_of(key, cut.shift) == flags.lowest(key, cut.shift)
  claim cut.extra_of(key) == paths.path_of(flags.lowest(key, cut.shift), cut.shift - cut.extra)
}

pub proof fn saved_parts_decide(a: Targets, b: Targets) {
  require a.cut == b.cut, a.has_child.bits == b.has_child.bits, a.extras == b.extras
  claim a == b
}
