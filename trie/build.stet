// Writes the trie of a file's times in its saved form, by joining the shares of runs of them.
import cursor
import leb128
import ./keys { key_of, root_byte }
import ./piece { Share, piece_size, shares_of }
import ./rows { Row }
import ./saved { read_trie }
import ./trie { Trie }

// A run's shares, from the root down.
type Piece = List<Share>

const node_bytes = 32

// Returns the trie of each time less `first`, or none if they're out of order. They may repeat.
pub fn trie_of(times: [Int], first: Int, extra_bits: Size) -> Trie? {
  saved = try saved_trie_of(times, first, extra_bits)
  var input = cursor.new(saved)
  read_trie(edit input, key_of(times[times.size - 1], first)) catch _ {
    panic("a trie that was just written can be read")
  }
}

fn saved_trie_of(times: [Int], first: Int, extra_bits: Size) -> List<u8>? {
  require not times.is_empty()

  root = root_byte(key_of(times[times.size - 1], first))
  pieces = List.filled_by(times.size.ceil_div(piece_size), number => {
    shares_of(times, first, number * piece_size, root, extra_bits) else fail Unsorted {}
  }) catch _ {
    return none
  }

  var out: List<u8> = [u8(min(extra_bits, 8 * root))], is_dense = true
  out.reserve(pieces.sum(piece => piece.sum(share => size_of(share))))
  for depth in 0..=root {
    edges = pieces.sum(piece => piece[depth].labels.size)
    nodes = pieces.sum(piece => piece[depth].nodes)
    if edges == 0 { break }

    // Levels are dense from the root down, until the first that isn't worth it.
    is_dense = is_dense and is_worth_bitmaps(nodes, edges, times.size)
    if is_dense {
      out.push(0)
      out.grow_by(nodes * node_bytes, 0)
      write_bitmaps(pieces, depth, edit out[out.size - nodes * node_bytes..])
    } else {
      leb128.put(edit out, u64(edges))
      for piece in pieces { out.extend(piece[depth].labels) }
      join(pieces, edit out, piece => piece[depth].starts)
    }

    join(pieces, edit out, piece => piece[depth].has_child)
    join(pieces, edit out, piece => piece[depth].extras)
  }

  out
}

data Unsorted {}

fn size_of(share: Share) -> Int {
  share.labels.size + share.starts.bytes.size + share.has_child.bytes.size + share.extras.bytes.size
}

fn join(pieces: [Piece], edit out: List<u8>, row_of: fn(Piece) -> read Row) {
  var size: Size = 0
  for piece in pieces { row_of(piece).append_to(edit out, edit size) }
}

simd fn write_bitmaps(pieces: [Piece], depth: Int, edit bitmaps: [u8]) {
  var node = -1
  for piece in pieces {
    share = piece[depth]
    for edge, label in share.labels {
      node += (share.starts.bytes[edge / 8] >> (edge % 8)) & 1
      bitmaps[node * node_bytes + label / 8] |= u8(1) << Int(label % 8)
    }
  }
}

// Bitmaps are quicker to search, so they may take a sixteenth of a bit more for each key. That also
// keeps a thin root, such as one stray time makes, from turning the busy levels below it sparse.
fn is_worth_bitmaps(node_count: Size, edge_count: Size, key_count: Size) -> Bool {
  dense_bits = 320 * node_count                  // A bitmap and its rank counts.
  sparse_bits = 9 * edge_count + 2 * node_count  // Labels, their marks, and select's samples.
  dense_bits <= sparse_bits + key_count / 16
}
