// Where the node below each of the front's slots is, in a sparse level whose nodes are wide. There
// select would scan many words, so its answers are worked out once, for two bytes a slot.

part proofs/directory

import ../model/edges { is_node, is_ordered }
import ../model/flags { is_set, ones_in, rank_grows, rank_of, rank_skips_zeros }
import ./front { Front }
import ./rank { Ranked }
import ./select { Selectable }

const slots_per_base = 32
const slots_per_job = 1 << 14

// A slot with no node has the position of the next node, and so no edges.
pub type Directory {
  positions: List<u16>,  // The low bits of each slot's first edge, and then of the level's end.
  bases: List<Size>,     // The whole position of every 32nd.
}
  claim @positions.size == slots_per_base * (@bases.size - 1) + 1
  claim every index, base in @bases { base == base_at(@positions, index) }

// The flags that lead from a slot to its node.
pub spec data Links { edges: List<Bool>, has_child: List<Bool>, starts: List<Bool> }

pub spec fn links_of(front: Front, has_child: Ranked, starts: Selectable) -> Links {
  Links { edges: front.edges(), has_child: has_child.bits.flags(), starts: starts.bits.flags() }
}

pub spec fn Links.are_whole(self) -> Bool {
  ones_in(@edges) == @has_child.size
    and ones_in(@has_child) == ones_in(@starts)
    and is_set(@starts, 0)
}

// The node below a slot, or else the next one.
pub spec fn Links.node(self, slot: Int) -> Int { rank_of(@has_child, rank_of(@edges, slot)) }

pub spec fn Links.has_node(self, slot: Int) -> Bool {
  is_set(@edges, slot) and is_set(@has_child, rank_of(@edges, slot))
}

// A forged node may be too wide for its position to be told, but then that comes out too low.
pub spec fn Directory.is_for(self, links: Links) -> Bool {
  opaque

  claim if result { @slot_count() == links.edges.size }

  links.are_whole() and has_low_bits(@positions, links) and are_bases(@bases, links)
}

pub spec fn Directory.slot_count(self) -> Int { @positions.size - 1 }

// It's worth having if it takes at most two bits for each edge of the level.
pub fn is_worth_having(slot_count: Size, edge_count: Size) -> Bool { 8 * slot_count <= edge_count }

// `has_child` is for the front's edges, and `starts` marks the nodes that they lead to.
pub fn Directory.of(front: Front, has_child: Ranked, starts: Selectable) -> Directory {
  spec links = links_of(front, has_child, starts)
  proved require front.is_whole() and links.are_whole()
  claim result.is_for(links)

  var positions = List.filled(front.slot_count() + 1, u16.wrap(starts.bits.size))
  find_all_nodes(front, has_child, starts, edit positions[..front.slot_count()])
  bases = bases_of(positions, proof_only(links))
  Directory { positions, bases }
}

// A node has at most 256 edges, so the low bits tell how far it is from one base to the next.
fn bases_of(positions: [u16], links: ProofOnly<Links>) -> List<Size> {
  proved require links.are_whole()
    and has_low_bits(positions, links)
    and links.starts.size <= 1 << 56
  claim result.size == links.edges.size / slots_per_base + 1 and are_bases(result, links)
  claim every index, base in result { base == base_at(positions, index) }

  var bases = List.filled(positions.size.ceil_div(slots_per_base), Size(0)), base = 0
  for index in 0..bases.size {
    invariant base == base_at(positions, index - 1)

    proof next_base(links, index, base)
    base += Int(positions[index * slots_per_base] -% u16.wrap(base))
    bases[index] = base
  }

  bases
}

fn find_all_nodes(front: Front, has_child: Ranked, starts: Selectable, edit positions: [u16]) {
  spec links = links_of(front, has_child, starts)
  proved require front.is_whole() and links.are_whole() and positions.size == front.slot_count()
  claim every slot, position in positions { position == links.low_bits(slot) }

  positions.parallel_chunks(slots_per_job, (slot, edit chunk) => {
    invariant every done in 0..min(slot, positions.size) { positions[done] == links.low_bits(done) }

    find_nodes(front, has_child, starts, slot, edit chunk)
  })
}

simd fn find_nodes(
  front: Front,
  has_child: Ranked,
  starts: Selectable,
  first_slot: Size,
  edit positions: [u16],
) {
  spec links = links_of(front, has_child, starts)
  proved require front.is_whole() and links.are_whole()
  proved require first_slot % 64 == 0 and positions.size % 64 == 0
  proved require first_slot < first_slot + positions.size <= front.slot_count()
  claim every index, position in positions { position == links.low_bits(first_slot + index) }

  var edge = front.edges_before(first_slot)
  proof slot_is_linked(links, first_slot)
  node = has_child.rank(edge)
  var at = if node < starts.ones { starts.select(node) } else { starts.bits.size }
  proof starts_at(links, first_slot, at)
  for word in 0..positions.size / 64 {
    spec start = first_slot + 64 * word

    invariant edge == rank_of(links.edges, start) and at == links.position(start)

    has_edge = front.edges_in_word(first_slot / 64 + word)
    edit chunk = positions.chunk(word, 64)
    for bit in 0..64 {
      invariant edge == rank_of(links.edges, start + bit) and at == links.position(start + bit)
      invariant every done in 0..bit { chunk[done] == links.low_bits(start + done) }

      chunk[bit] = u16.wrap(at)
      proof slot_is_linked(links, start + bit)
      prove has_bit(has_edge, bit) == is_set(links.edges, start + bit)
      if (has_edge >> bit) & 1 == 1 {
        if has_child.bits.has(edge) {
          spec from = at
          at = starts.bits.next_one(at)
          proof rank_skips_zeros(links.starts, from + 1, at)
        }

        edge += 1
      }

      proof starts_at(links, start + bit + 1, at)
    }
  }
}

pub fn Directory.memory_size(self) -> Int { 2 * @positions.size + 8 * @bases.size }

// Returns roughly where a slot's node is, from the bases alone, which are likelier to be cached.
pub inline fn Directory.estimate(self, slot: Int) -> Int {
  proved require 0 <= slot < @slot_count()
  claim 0 <= result <= 1 << 56

  before = @bases[slot >> 5]
  after = @bases[(slot >> 5) + 1]
  before + (((after - before) * (slot & 31)) >> 5)
}

// Returns the first edge of a slot's node, and its number of edges.
pub inline fn Directory.node_at(self, slot: Int) -> (Int, Int) {
  proved require 0 <= slot < @slot_count()

  base = @bases[slot >> 5]
  position = @positions[slot]
  (base + Int(position -% u16.wrap(base)), Int(@positions[slot + 1] -% position))
}

// A slot's edges are in the level even if it's forged. Otherwise they're exactly those of its node.
pub proof fn node_is_found(nodes: Directory, links: Links, labels: [u8], slot: Int) {
  require nodes.is_for(links), 0 <= slot < links.edges.size, labels.size == links.starts.size

  spec start = nodes.node_at(slot).0
  spec size = nodes.node_at(slot).1
  claim 0 <= start and start + size <= links.starts.size
  claim size == 0 or links.has_node(slot)
  claim if size > 0 and is_ordered(labels, links.starts) {
    is_node(links.starts, links.node(slot), start, start + size)
  }

  slot_is_linked(links, slot)
  positions_grow(links, slot / 32 * 32, slot)
  positions_grow(links, slot, slot + 1)
  if is_ordered(labels, links.starts) { ordered_nodes_are_narrow(links, labels) }
}
