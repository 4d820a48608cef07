// Where the node below each of the front's slots is, in a sparse level whose nodes are wide. There
// select would scan many words, so its answers are worked out once, for two bytes a slot.
import ./front { Front }
import ./rank { Ranked }
import ./select { Selectable }

const slots_per_base = 32
const slots_per_job = 1 << 14

// A slot with no node has the position of the next node, and so no edges.
pub type Directory {
  positions: List<u16>,  // The low bits of each slot's first edge, and then of the level's end.
  bases: List<Size>,     // The whole position of every 32nd.
}

// It's worth having if it takes at most two bits for each edge of the level.
pub fn is_worth_having(slot_count: Size, edge_count: Size) -> Bool { 8 * slot_count <= edge_count }

// `has_child` is for the front's edges, and `starts` marks the nodes that they lead to.
pub fn Directory.of(front: Front, has_child: Ranked, starts: Selectable) -> Directory {
  var positions = List.filled(front.slot_count() + 1, u16.wrap(starts.bits.size))
  positions[..front.slot_count()].parallel_chunks(slots_per_job, (slot, edit chunk) => {
    find_nodes(front, has_child, starts, slot, edit chunk)
  })

  // A node has at most 256 edges, so the low bits tell how far it is from one base to the next.
  var base: Size = 0
  bases = List.filled_by(front.slot_count() / slots_per_base + 1, index => {
    base += Int(positions[index * slots_per_base] -% u16.wrap(base))
    base
  })

  Directory { positions, bases }
}

simd fn find_nodes(
  front: Front,
  has_child: Ranked,
  starts: Selectable,
  first_slot: Size,
  edit positions: [u16],
) {
  var edge = front.edges_before(first_slot)
  node = has_child.rank(edge)
  var at = if node < starts.ones { starts.select(node) } else { starts.bits.size }
  for word in 0..positions.size / 64 {
    edges = front.edges_in_word(first_slot / 64 + word)
    for bit, edit position in positions.chunk(word, 64) {
      position = u16.wrap(at)
      if (edges >> bit) & 1 == 1 {
        if has_child.bits.has(edge) { at = starts.bits.next_one(at) }
        edge += 1
      }
    }
  }
}

pub fn Directory.memory_size(self) -> Int { 2 * @positions.size + 8 * @bases.size }

// Returns roughly where a slot's node is, from the bases alone, which are likelier to be cached.
pub inline fn Directory.estimate(self, slot: Int) -> Int {
  before = @bases[slot >> 5]
  after = @bases[(slot >> 5) + 1]
  before + (((after - before) * (slot & 31)) >> 5)
}

// Returns the first edge of a slot's node, and its number of edges.
pub inline fn Directory.node_at(self, slot: Int) -> (Int, Int) {
  base = @bases[slot >> 5]
  position = @positions[slot]
  (base + Int(position -% u16.wrap(base)), Int(@positions[slot + 1] -% position))
}
