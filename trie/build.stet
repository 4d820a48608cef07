// Builds every level of a trie in one pass over its keys.
import ./bits { Bits }
import ./level { Level, Shift, label_of }
import ./rank { Ranked }
import ./sparse { Sparse }
import ./trie { Trie, root_shift }

// A level that's still being written.
data Draft {
  shift: Shift,
  labels: List<u8> = [],
  starts: Bits = Bits.zeros(0),
  has_child: Bits = Bits.zeros(0),
}

// The keys have to be in order, and may repeat.
pub simd fn trie_of(count: Size, key_at: fn(Int) -> u64) -> Trie {
  require count > 0

  top = root_shift(key_at(count - 1))
  var drafts = List.filled_by(top / 8 + 1, depth => Draft { shift: top - 8 * depth })

  // A key's path leaves that of the key before at one depth, and that of the key after at another.
  // It needs new edges from the first of those, and is cut off at the deeper one.
  var key = key_at(0), fork_before = 0
  for index in 1..count {
    next = key_at(index)
    if next == key { continue }
    fork_after = top / 8 - ((key ^ next).bit_width() - 1) / 8
    add_path(edit drafts, key, fork_before, max(fork_before, fork_after))
    key = next
    fork_before = fork_after
  }

  add_path(edit drafts, key, fork_before, fork_before)

  var levels = List<Level>()
  for draft in take drafts {
    if draft.labels.is_empty() { break }
    levels.push(finish(draft))
  }

  Trie { levels }
}

inline fn add_path(edit drafts: [Draft], key: u64, fork: Int, leaf: Int) {
  for depth in fork..=leaf {
    edit draft = drafts[depth]
    draft.starts.push(depth > fork or draft.labels.is_empty())
    draft.labels.push(label_of(key, draft.shift))
    draft.has_child.push(depth < leaf)
  }
}

fn finish(take draft: Draft) -> Level {
  Draft { shift, labels, starts, has_child } = take draft
  Level { shift, labels: Sparse.new(labels, starts), has_child: Ranked.new(has_child) }
}
