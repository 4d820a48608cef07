// Builds a trie by joining the shares that runs of its keys have in each level.
import parallel
import ./bits { Bits }
import ./dense { Dense }
import ./front { bitmap_count }
import ./keys { key_of, root_byte }
import ./level { Cut, Labels, Level, Targets }
import ./piece { Share, piece_size, shares_of }
import ./rank { Ranked }
import ./sparse { Sparse }
import ./trie { Trie, is_small_front }

// Returns the trie of each time less `first`, or none if they're out of order. They may repeat.
pub fn trie_of(times: [Int], first: Int, extra_bits: Size) -> Trie? {
  Trie.new(try levels_of(times, first, extra_bits), key_of(times[times.size - 1], first))
}

fn levels_of(times: [Int], first: Int, extra_bits: Size) -> List<Level>? {
  require not times.is_empty()

  largest_key = key_of(times[times.size - 1], first)
  root = root_byte(largest_key)
  if times.size <= piece_size {
    return finish(
      try shares_of(times, first, 0, root, extra_bits),
      largest_key,
      extra_bits,
      times.size,
    )
  }

  found = parallel.filled_by(times.size.ceil_div(piece_size), number => {
    shares_of(times, first, number * piece_size, root, extra_bits)
  })

  var pieces = List<List<Share>>(), level_count: Size = 0
  for piece in take found {
    shares = try piece
    level_count = max(level_count, shares.size)
    pieces.push(shares)
  }

  joined =
    parallel.filled_by(level_count, depth => join(pieces.filter_map(piece => piece.get(depth))))
  finish(joined, largest_key, extra_bits, times.size)
}

fn join(shares: [read Share]) -> Share {
  (labels, (starts, has_child, extras)) = parallel.both_complete(
    () => join_labels(shares),
    () => (
      join_bits(shares, share => share.starts),
      join_bits(shares, share => share.has_child),
      join_bits(shares, share => share.extras),
    ),
  )

  Share { labels, starts, has_child, extras }
}

fn join_labels(shares: [read Share]) -> List<u8> {
  var labels = List<u8>()
  labels.reserve_exact(shares.sum(share => share.labels.size) + sparse.lanes)
  for share in shares { labels.extend(share.labels) }
  labels
}

fn join_bits(shares: [read Share], row_of: fn(Share) -> read Bits) -> Bits {
  var bits = Bits.zeros(0)
  bits.reserve(shares.sum(share => row_of(share).size))
  for share in shares { bits.append(row_of(share)) }
  bits
}

// Levels are dense from the root down, until the first that isn't worth it.
fn finish(
  take shares: List<Share>,
  largest_key: u64,
  extra_bits: Size,
  key_count: Size,
) -> List<Level> {
  var levels = List<Level>(), is_dense = true, node_count: Size = 1
  levels.reserve_exact(shares.size)
  leaf_count = shares.sum(share => share.labels.size - share.has_child.count_ones())
  for share in take shares {
    Share { labels, starts, has_child, extras } = take share
    cut = Cut(8 * (root_byte(largest_key) - levels.size), extra_bits)
    is_dense = is_dense
      and (is_worth_bitmaps(node_count, labels.size, key_count)
        or is_small_front(bitmap_count(largest_key, cut.shift), leaf_count))
    stored: Labels = if is_dense {
      :dense(Dense.of(labels, starts, node_count))
    } else {
      :sparse(Sparse.new(labels, starts))
    }

    ranked = Ranked.new(has_child)
    node_count = ranked.ones
    levels.push(Level { labels: stored, targets: Targets(cut, ranked, extras) })
  }

  levels
}

// Bitmaps are quicker to search, so they may take a sixteenth of a bit more for each key. That also
// keeps a thin root, such as one stray time makes, from turning the busy levels below it sparse.
fn is_worth_bitmaps(node_count: Size, edge_count: Size, key_count: Size) -> Bool {
  dense_bits = 320 * node_count                  // A bitmap and its rank counts.
  sparse_bits = 9 * edge_count + 2 * node_count  // Labels, their marks, and select's samples.
  dense_bits <= sparse_bits + key_count / 16
}
