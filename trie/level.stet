// One level of the trie, which branches on one byte of a key. Its nodes, edges and leaves are each
// numbered from 0, in the order of their keys. There are no pointers, since the nth edge that has a
// child leads to the nth node of the next level.
import ./bits { Bits, low_bits }
import ./dense { Dense }
import ./rank { Ranked }
import ./span { Span }
import ./sparse { Sparse }

// How many of a key's bits come after a level's byte.
pub type Shift = Int where 0 <= it <= 56

// Which of a key's bits a level keeps: its byte, and for a leaf, the `extra` bits after that.
pub data Cut { shift: Shift, extra: Shift } where extra <= shift

pub type Labels = dense(Dense) | sparse(Sparse)

// Where a level's edges lead: a bit for each that has a child, and each leaf's extra bits.
pub type Targets {
  pub readonly cut: Cut,
  pub readonly has_child: Ranked,
  pub readonly extras: Bits,
  extras_per_edge: u64,  // The average, in 65,536ths of a bit.
}

pub data Level { labels: Labels, targets: Targets }

// Where an edge leads, and that node's or leaf's number.
pub type Target = child(Int) | leaf(Int)

// A deep level keeps fewer extra bits than were asked for, if its keys have no more.
pub fn Cut.new(shift: Shift, extra_bits: Size) -> Cut {
  Cut { shift, extra: min(extra_bits, shift) }
}

pub fn Targets.new(cut: Cut, take has_child: Ranked, take extras: Bits) -> Targets {
  extras_per_edge = u64((i128(extras.size) << 16) / max(has_child.bits.size, 1))
  Targets { cut, has_child, extras, extras_per_edge }
}

pub inline fn Cut.label_of(self, key: u64) -> u8 { u8.wrap(key >> @shift) }

pub inline fn Cut.extra_of(self, key: u64) -> u64 { low_bits(key >> (@shift - @extra), @extra) }

pub fn Labels.edge_count(self) -> Size {
  match self {
    :dense(dense) => dense.bitmaps.ones
    :sparse(sparse) => sparse.starts.bits.size
  }
}

pub fn Level.memory_size(self) -> Int {
  labels_size = match @labels {
    :dense(dense) => dense.bitmaps.memory_size()
    :sparse(sparse) => sparse.memory_size()
  }

  labels_size + @targets.memory_size()
}

pub fn Targets.memory_size(self) -> Int { @has_child.memory_size() + @extras.memory_size() }

pub fn Targets.leaf_count(self) -> Size { @has_child.bits.size - @has_child.ones }

// Returns a node's edges from the label of one key to that of another.
pub inline fn Level.span(self, node: Int, low: u64, high: u64) -> Span {
  (from, to) = (@targets.cut.label_of(low), @targets.cut.label_of(high))
  match @labels {
    :dense(dense) => dense.span(node, from, to)
    :sparse(sparse) => {
      // Guessing where the node is lets the waits for its rows overlap the wait for its position.
      guess = sparse.starts.estimate(node)
      sparse.prefetch(guess)
      @targets.has_child.prefetch(guess)
      @targets.prefetch_extras(guess)
      sparse.span(node, from, to)
    }
  }
}

// Starts fetching an edge's extra bits, by guessing that leaves are evenly spread. In a small level
// that's close enough, and saves waiting for the edge's rank first.
pub inline fn Targets.prefetch_extras(self, edge: Int) {
  @extras.prefetch(Int.wrap((u64.wrap(edge) *% @extras_per_edge) >> 16))
}

pub inline fn Targets.follow(self, edge: Int) -> Target {
  children_before = @has_child.rank(edge)
  if @has_child.bits.has(edge) { :child(children_before) } else { :leaf(edge - children_before) }
}

pub inline fn Targets.extra_at(self, leaf: Int) -> u64 {
  @extras.field(leaf * @cut.extra, @cut.extra)
}
