// Where each slot's node starts, and why 16 bits of that are enough.
part of directory

// The last position up to `limit` that has at most `node` starts before it.
spec fn start_of(starts: [Bool], node: Int, limit: Int) -> Int {
  decreases limit
  claim 0 <= result <= max(limit, 0)

  if limit <= 0 {
    0
  } else if rank_of(starts, limit) <= node {
    limit
  } else {
    start_of(starts, node, limit - 1)
  }
}

spec fn Links.position(self, slot: Int) -> Int {
  opaque

  claim 0 <= result <= @starts.size

  start_of(@starts, @node(slot), @starts.size)
}

spec fn Links.low_bits(self, slot: Int) -> Int { @position(slot) % 65_536 }

spec fn Links.are_narrow(self) -> Bool {
  opaque

  every slot in 0..@edges.size { @position(slot + 1) <= @position(slot) + 256 }
}

spec fn has_low_bits(positions: [u16], links: Links) -> Bool {
  positions.size == links.edges.size + 1
    and every slot, position in positions { position == links.low_bits(slot) }
}

spec fn is_base(base: Int, links: Links, index: Int) -> Bool {
  exact = links.position(slots_per_base * index)
  0 <= base <= exact and (base == exact or not links.are_narrow())
}

spec fn are_bases(bases: [Size], links: Links) -> Bool {
  every index, base in bases { is_base(base, links, index) }
}

// Each base is the first position, from the one before it on, that has its slot's low bits.
spec fn base_at(positions: [u16], index: Int) -> Int {
  decreases index + 1

  if index < 0 { return 0 }
  before = base_at(positions, index - 1)
  before + (Int(positions.get(slots_per_base * index) else 0) - before).floor_mod(65_536)
}

pub proof fn links_decide(one: Directory, other: Directory, links: Links) {
  require one.is_for(links), other.is_for(links)
  claim identical(one, other)
}

// A node starts at `at`, or else it's the one after the last, and that's the level's end.
spec fn is_start(starts: [Bool], node: Int, at: Int) -> Bool {
  rank_of(starts, at) == node and (at == starts.size or is_set(starts, at))
}

proof fn start_is_found(starts: [Bool], node: Int, limit: Int) {
  require 0 <= node <= rank_of(starts, limit), limit >= 0
  decreases limit

  spec at = start_of(starts, node, limit)
  claim rank_of(starts, at) == node and (at == limit or is_set(starts, at))

  if rank_of(starts, limit) > node { start_is_found(starts, node, limit - 1) }
}

proof fn slot_is_linked(links: Links, slot: Int) {
  require links.are_whole(), slot <= links.edges.size
  claim rank_of(links.edges, slot) + Int(is_set(links.edges, slot)) <= links.has_child.size
  claim links.node(slot) + Int(links.has_node(slot))
    == links.node(slot + 1)
    <= ones_in(links.starts)
  claim is_start(links.starts, links.node(slot), links.position(slot))

  rank_grows(links.has_child, rank_of(links.edges, slot), links.has_child.size)
  start_is_found(links.starts, links.node(slot), links.starts.size)
}

proof fn starts_at(links: Links, slot: Int, at: Int) {
  require links.are_whole(), slot <= links.edges.size, is_start(links.starts, links.node(slot), at)
  claim links.position(slot) == at

  slot_is_linked(links, slot)
}

proof fn positions_grow(links: Links, from: Int, to: Int) {
  require links.are_whole(), 0 <= from <= to <= links.edges.size
  decreases to - from
  claim links.position(from) <= links.position(to)
  claim if links.are_narrow() {
    links.position(to) <= links.position(from) + 256 * (to - from)
  }

  if from < to {
    positions_grow(links, from, to - 1)
    slot_is_linked(links, to - 1)
    rank_grows(links.starts, links.position(to), links.position(to - 1))
  }
}

proof fn next_base(links: Links, index: Int, base: Int) {
  require links.are_whole(), 0 <= slots_per_base * index <= links.edges.size
  require is_base(base, links, max(index - 1, 0)) or index == 0 == base
  claim is_base(
    base + Int(u16(links.low_bits(slots_per_base * index)) -% u16(base % 65_536)),
    links,
    index,
  )

  starts_at(links, 0, 0)
  positions_grow(links, slots_per_base * max(index - 1, 0), slots_per_base * index)
}

proof fn ordered_nodes_are_narrow(links: Links, labels: [u8]) {
  require links.are_whole(), labels.size == links.starts.size, is_ordered(labels, links.starts)
  claim links.are_narrow()

  prove every slot in 0..links.edges.size {
    links.position(slot + 1) <= links.position(slot) + 256
  } by {
    slot_is_linked(links, slot)
    if links.has_node(slot) {
      edges.node_rises(
        labels,
        links.starts,
        links.node(slot),
        links.position(slot),
        links.position(slot + 1),
      )
    }
  }
}
