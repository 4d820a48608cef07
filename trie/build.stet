// Builds every level of a trie in one pass over its keys.
import ./bits { Bits }
import ./dense { Dense }
import ./level { Cut, Labels, Level }
import ./rank { Ranked }
import ./sparse { Sparse }
import ./trie { Trie, root_shift }

// A level that's still being written.
data Draft {
  cut: Cut,
  labels: List<u8> = [],
  starts: Bits = Bits.zeros(0),
  has_child: Bits = Bits.zeros(0),
  extras: Bits = Bits.zeros(0),
}

// The keys have to be in order, and may repeat.
pub simd fn trie_of(count: Size, extra_bits: Size, key_at: fn(Int) -> u64) -> Trie {
  require count > 0

  top = root_shift(key_at(count - 1))
  var drafts = List.filled_by(top / 8 + 1, depth => Draft { cut: Cut(top - 8 * depth, extra_bits) })

  // A key's path leaves that of the key before at one depth, and that of the key after at another.
  // It needs new edges from the first of those, and is cut off at the deeper one.
  var key = key_at(0), fork_before = 0
  for index in 1..count {
    next = key_at(index)
    if next == key { continue }
    fork_after = top / 8 - ((key ^ next).bit_width() - 1) / 8
    add_path(edit drafts, key, fork_before, max(fork_before, fork_after))
    key = next
    fork_before = fork_after
  }

  add_path(edit drafts, key, fork_before, fork_before)

  finish(drafts, count)
}

inline fn add_path(edit drafts: [Draft], key: u64, fork: Int, leaf: Int) {
  for depth in fork..=leaf {
    edit draft = drafts[depth]
    draft.starts.push(depth > fork or draft.labels.is_empty())
    draft.labels.push(draft.cut.label_of(key))
    draft.has_child.push(depth < leaf)
  }

  edit last = drafts[leaf]
  last.extras.push_field(last.cut.extra_of(key), last.cut.extra)
}

// Levels are dense from the root down, until the first that isn't worth it.
fn finish(take drafts: List<Draft>, key_count: Size) -> Trie {
  var levels = List<Level>(), is_dense = true
  for edit draft in drafts { draft.extras.shrink_to_fit() }
  for draft in take drafts {
    Draft { cut, labels, starts, has_child, extras } = take draft
    if labels.is_empty() { break }
    node_count = starts.count_ones()
    is_dense = is_dense and is_worth_bitmaps(node_count, labels.size, key_count)
    stored: Labels = if is_dense {
      :dense(Dense.of(labels, starts, node_count))
    } else {
      :sparse(Sparse.new(labels, starts))
    }

    levels.push(Level { cut, labels: stored, has_child: Ranked.new(has_child), extras })
  }

  Trie { levels }
}

// Bitmaps are quicker to search, so they may take a sixteenth of a bit more for each key. That also
// keeps a thin root, such as one stray time makes, from turning the busy levels below it sparse.
fn is_worth_bitmaps(node_count: Size, edge_count: Size, key_count: Size) -> Bool {
  dense_bits = 320 * node_count                  // A bitmap and its rank counts.
  sparse_bits = 9 * edge_count + 2 * node_count  // Labels, their marks, and select's samples.
  dense_bits <= sparse_bits + key_count / 16
}
