// One level of the trie, which branches on one byte of a key. Its nodes, edges and leaves are each
// numbered from 0, in the order of their keys. There are no pointers, since the nth edge that has a
// child leads to the nth node of the next level.
import ./bits { Bits, low_bits }
import ./dense { Dense }
import ./rank { Ranked }
import ./sparse { Sparse }

// How many of a key's bits come after a level's byte.
pub type Shift = Int where 0 <= it <= 56

// Which of a key's bits a level keeps: its byte, and for a leaf, the `extra` bits after that.
pub data Cut { shift: Shift, extra: Shift } where extra <= shift

pub type Labels = dense(Dense) | sparse(Sparse)

pub data Level { cut: Cut, labels: Labels, has_child: Ranked, extras: Bits }

// A node's edges are those in `start..end`.
pub data Node { number: Int, start: Int, end: Int }

// Where a key's byte belongs among a node's edges. The edges before `edge` have lower labels.
pub data Spot { edge: Int, is_match: Bool }

// Where an edge leads, and that node's or leaf's number.
pub type Target = child(Int) | leaf(Int)

// Returns the first edge with a higher label.
pub inline fn Spot.next(self) -> Int { @edge + Int(@is_match) }

// A deep level keeps fewer extra bits than were asked for, if its keys have no more.
pub fn Cut.new(shift: Shift, extra_bits: Size) -> Cut {
  Cut { shift, extra: min(extra_bits, shift) }
}

pub inline fn Cut.label_of(self, key: u64) -> u8 { u8.wrap(key >> @shift) }

pub inline fn Cut.extra_of(self, key: u64) -> u64 { low_bits(key >> (@shift - @extra), @extra) }

pub fn Labels.edge_count(self) -> Size {
  match self {
    :dense(dense) => dense.bitmaps.ones
    :sparse(sparse) => sparse.starts.bits.size
  }
}

pub fn Level.memory_size(self) -> Int {
  labels_size = match @labels {
    :dense(dense) => dense.bitmaps.memory_size()
    :sparse(sparse) => sparse.memory_size()
  }

  labels_size + @has_child.memory_size() + @extras.memory_size()
}

pub inline fn Level.node(self, number: Int) -> Node {
  (start, end) = match @labels {
    :dense(dense) => dense.edges_of(number)
    :sparse(sparse) => {
      // A large level's time goes on cache misses, each of which would wait for the one before.
      // Guessing where the node is lets them overlap.
      guess = sparse.starts.estimate(number)
      sparse.prefetch(guess)
      @has_child.prefetch(guess)
      edges = sparse.edges_of(number)
      @extras.prefetch((edges.0 - @has_child.rank(edges.0)) * @cut.extra)
      edges
    }
  }

  Node { number, start, end }
}

pub inline fn Level.seek(self, node: Node, key: u64) -> Spot {
  label = @cut.label_of(key)
  (edge, is_match) = match @labels {
    :dense(dense) => dense.seek(node.number, label)
    :sparse(sparse) => sparse.seek(node.start, node.end, label)
  }

  Spot { edge, is_match }
}

pub inline fn Level.follow(self, edge: Int) -> Target {
  children_before = @has_child.rank(edge)
  if @has_child.bits.has(edge) { :child(children_before) } else { :leaf(edge - children_before) }
}

pub inline fn Level.extra_at(self, leaf: Int) -> u64 {
  @extras.field(leaf * @cut.extra, @cut.extra)
}
