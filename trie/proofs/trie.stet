// Why each step of a search stays in bounds, and keeps to the path of any key that's in its range.
part of trie

// The levels have a node for each of these targets' children, and so on down.
spec fn are_below(targets: Targets, below: [Level]) -> Bool {
  opaque

  are_complete(below, targets.has_child.ones, targets.cut.shift - 8, targets.cut.extra)
}

spec fn has_node(levels: [Level], node: Int) -> Bool {
  0 < levels.size <= 8
    and levels[0].labels.has_node(node)
    and levels[0].labels.edge_count() == levels[0].targets.edge_count()
    and are_below(levels[0].targets, levels[1..])
}

spec fn is_directory(nodes: Directory, front: Front, targets: Targets, lower: [Level]) -> Bool {
  lower.size > 0
    and lower[0].labels is :sparse(sparse)
    and nodes.is_for(links_of(front, targets.has_child, sparse.starts))
}

spec fn Top.is_over(self, lower: [Level]) -> Bool {
  @front.is_whole()
    and @front.shift == @targets.cut.shift
    and ones_in(@front.edges()) == @targets.edge_count()
    and are_below(@targets, lower)
    and if @directory is some(nodes) { is_directory(nodes, @front, @targets, lower) } else { true }
}

spec fn needs_directory(front: Front, lower: [Level]) -> Bool {
  lower.size > 0
    and lower[0].labels is :sparse(sparse)
    and directory.is_worth_having(front.slot_count(), sparse.starts.bits.size)
}

// It has the front that the levels get, if they get one, and a directory just if that needs one.
spec fn is_top_for(found: Top?, levels: [Level], lower: [Level], largest_key: u64) -> Bool {
  opaque

  if not is_trie(levels, largest_key) { return false }
  (depth, front) = front_for(levels, largest_key) else return found is none
  found is some(top)
    and top.above.size == depth
    and identical(top.front, front)
    and (top.directory is not none) == needs_directory(front, lower)
}

// This is why a trie loads as it was, though only its levels are saved.
pub proof fn levels_decide_trie(one: Trie, other: Trie) {
  require one.is_remade(), other.is_remade()
  require one.levels == other.levels, one.largest_key == other.largest_key
  claim identical(one, other)

  if one.top is some(top)
      and top.directory is some(nodes)
      and other.top?.directory is some(others)
      and one.lower[0].labels is :sparse(sparse) {
    directory.links_decide(nodes, others, links_of(top.front, top.targets.has_child, sparse.starts))
  }
}

spec fn can_be_front(levels: [Level], depth: Int, largest_key: u64) -> Bool {
  0 <= depth < levels.size
    and (every above in 0..depth + 1 { levels[above].labels is :dense(_) })
    and bitmap_count(largest_key, levels[depth].targets.cut.shift) <= max_slots / 256
}

// One of a span's edges leads to the key's leaf.
spec fn leads_to(
  span: Span,
  targets: Targets,
  below: [Level],
  low: u64,
  key: u64,
  high: u64,
) -> Bool {
  opaque

  any edge in 0..targets.edge_count() {
    admits(span, edge, low, key, high, targets.cut.shift) and targets.lead_to(below, edge, key)
  }
}

// These edges are those of a node that holds the key.
spec fn lists_key(levels: [Level], start: Int, size: Int, key: u64) -> Bool {
  opaque

  levels.size > 0
    and levels[0].labels is :sparse(sparse)
    and is_node(
      sparse.starts.bits.flags(),
      rank_of(sparse.starts.bits.flags(), start),
      start,
      start + size,
    )
    and holds(levels, rank_of(sparse.starts.bits.flags(), start), key)
}

proof fn rest_are_below(levels: [Level], depth: Int, node_count: Int, shift: Int, extra_bits: Int) {
  require are_complete(levels, node_count, shift, extra_bits), 0 <= depth < levels.size
  claim are_below(levels[depth].targets, levels[depth + 1..])
}

proof fn first_is_below(targets: Targets, below: [Level]) {
  require are_below(targets, below)
  claim (below.size == 0) == (targets.has_child.ones == 0)
  claim if below.size > 0 {
    has_node(below, 0)
      and below[0].fits(targets.has_child.ones, targets.cut.shift - 8, targets.cut.extra)
  }

  if below.size > 0 {
    rest_are_below(below, 0, targets.has_child.ones, targets.cut.shift - 8, targets.cut.extra)
  }
}

proof fn root_is_a_node(levels: [Level], largest_key: u64) {
  require is_trie(levels, largest_key)
  claim has_node(levels, 0) and levels[0].targets.cut.shift == 8 * root_byte(largest_key)

  rest_are_below(levels, 0, 1, 8 * root_byte(largest_key), levels[0].targets.cut.extra)
}

proof fn root_has_all(largest_key: u64) {
  claim path_of(largest_key, 8 * root_byte(largest_key) + 8) == 0
}

proof fn key_is_between(low: u64, key: u64, high: u64, largest_key: u64) {
  require low <= key <= high <= largest_key

  spec shift = 8 * root_byte(largest_key) + 8
  claim is_between(low, key, high, shift)

  paths.paths_keep_order(key, high, shift)
}

proof fn top_finds_key(trie: Trie, key: u64) {
  require key <= trie.largest_key
  claim if trie.top is some(top) {
    top.front.covers(key)
      and (top.front.finds(top.targets, trie.lower, key) or not holds(trie.levels, 0, key))
  }
}

proof fn slots_meet(low: u64, high: u64, shift: level.Shift) {
  require low <= high, low >> shift != high >> shift

  spec middle = (high >> shift) <<% shift
  claim low >> shift < high >> shift and middle == (high >> shift) << shift
  claim low < middle <= high and middle >> shift == high >> shift
  claim (middle -% 1) >> shift == (high >> shift) - 1
  claim path_of(middle -% 1, shift) <= path_of(high, shift)
}

proof fn front_span_leads(top: Top, lower: [Level], span: Span, low: u64, high: u64) {
  spec from = path_of(low, top.front.shift)
  spec to = path_of(high, top.front.shift)

  require top.is_over(lower), low <= high, top.front.covers(high)
  require front.spans_slots(span, top.front.edges(), from, to), top.front.has_no_early(low, high)

  claim span.fits(top.targets.edge_count())
  claim every key: u64 {
    if low <= key <= high and top.front.finds(top.targets, lower, key) {
      leads_to(span, top.targets, lower, low, key, high)
    }
  } by {
    slot = path_of(key, top.front.shift)
    paths.paths_keep_order(low, key, top.front.shift)
    paths.paths_keep_order(key, high, top.front.shift)
    flags.rank_grows(top.front.edges(), from, slot)
    flags.rank_grows(top.front.edges(), slot, to)
  }
}

proof fn held_level_is_ordered(levels: [Level], node: Int, key: u64) {
  require holds(levels, node, key)
  claim levels.size > 0
  claim if levels[0].labels is :sparse(sparse) { sparse.is_ordered() }
}

proof fn slot_leads_to_node(top: Top, lower: [Level], low: u64, key: u64, high: u64) {
  require top.is_over(lower), low <= key <= high, top.front.covers(high)
  require low >> top.front.shift == high >> top.front.shift,
    top.front.finds(top.targets, lower, key)

  spec slot = path_of(high, top.front.shift)
  claim if top.directory is some(nodes) {
    (start, size) = nodes.node_at(slot)
    is_between(low, key, high, lower[0].targets.cut.shift + 8)
      and (size == 0 or lists_key(lower, start, size, key))
  }

  paths.paths_keep_order(low, key, top.front.shift)
  paths.paths_keep_order(key, high, top.front.shift)
  first_is_below(top.targets, lower)
  if top.directory is some(nodes) and lower[0].labels is :sparse(sparse) {
    links = links_of(top.front, top.targets.has_child, sparse.starts)
    directory.node_is_found(nodes, links, sparse.labels(), slot)
    (start, size) = nodes.node_at(slot)
    if size > 0 { held_level_is_ordered(lower, links.node(slot), key) }
  }
}

proof fn listed_span_leads(
  span: Span,
  levels: [Level],
  start: Int,
  size: Int,
  low: u64,
  key: u64,
  high: u64,
) {
  require levels.size > 0, lists_key(levels, start, size, key)

  spec cut = levels[0].targets.cut

  require is_between(low, key, high, cut.shift + 8)
  require levels[0].labels is :sparse(sparse)
    and sparse.spans(span, start, size, cut.label_of(low), cut.label_of(high))

  claim leads_to(span, levels[0].targets, levels[1..], low, key, high)

  unfold lists_key(levels, start, size, key)
  if levels[0].labels is :sparse(sparse) {
    starts = sparse.starts.bits.flags()
    node = rank_of(starts, start)
    edges.edges_of_node(starts, node, start, start + size)
    edges.node_rises(sparse.labels(), starts, node, start, start + size)
    prove every edge in 0..levels[0].targets.edge_count() {
      if levels[0].has_edge(node, key, edge) { admits(span, edge, low, key, high, cut.shift) }
    } by {
      level.labels_admit(span, edge, low, key, high, cut)
    }
  }
}
