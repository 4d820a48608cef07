// Where the node below each of the front's slots is, in a sparse level whose nodes are wide. There
// select would scan many words, so its answers are worked out once, for two bytes a slot.
import ./front { Front }
import ./rank { Ranked }
import ./select { Selectable }

const slots_per_base = 32

// A slot with no node has the position of the next node, and so no edges.
pub type Directory {
  positions: List<u16>,  // The low bits of each slot's first edge, and then of the level's end.
  bases: List<Size>,     // The whole position of every 32nd.
}

// It's worth having if it takes at most two bits for each edge of the level.
pub fn is_worth_having(slot_count: Size, edge_count: Size) -> Bool { 8 * slot_count <= edge_count }

// `has_child` is for the front's edges, and `starts` marks the nodes that they lead to.
pub simd fn Directory.of(front: Front, has_child: Ranked, starts: Selectable) -> Directory {
  slot_count = front.slot_count()
  var positions = List.filled(slot_count + 1, u16(0))
  var bases = List.filled(slot_count / slots_per_base + 1, Size(0))
  var at: Size = 0, edge = 0
  for slot in 0..slot_count {
    if slot % slots_per_base == 0 { bases[slot / slots_per_base] = at }
    positions[slot] = u16.wrap(at)
    if front.has_edge(slot) {
      if has_child.bits.has(edge) { at = starts.bits.next_one(at) }
      edge += 1
    }
  }

  positions[slot_count] = u16.wrap(at)
  bases[slot_count / slots_per_base] = at
  Directory { positions, bases }
}

pub fn Directory.memory_size(self) -> Int { 2 * @positions.size + 8 * @bases.size }

// Returns roughly where a slot's node is, from the bases alone, which are likelier to be cached.
pub inline fn Directory.estimate(self, slot: Int) -> Int {
  before = @bases[slot >> 5]
  after = @bases[(slot >> 5) + 1]
  before + (((after - before) * (slot & 31)) >> 5)
}

// Returns the first edge of a slot's node, and its number of edges.
pub inline fn Directory.node_at(self, slot: Int) -> (Int, Int) {
  base = @bases[slot >> 5]
  position = @positions[slot]
  (base + Int(position -% u16.wrap(base)), Int(@positions[slot + 1] -% position))
}
