// A plain writer of the saved format, to compare the builder with. It calls none of its code.
import crc
import leb128

// What a builder knows of a level when it chooses between bitmaps and packed labels.
// `paths` counts the nodes that it could have, and `keys` the events that aren't repeats.
pub data Shape { depth: Int, nodes: Int, paths: Int, edges: Int, events: Int, keys: Int }

// The choice that the first release made.
pub fn first_release_is_dense(shape: Shape) -> Bool {
  320 * shape.nodes <= 9 * shape.edges + 2 * shape.nodes + shape.events / 16
}

pub fn todays_is_dense(shape: Shape) -> Bool {
  first_release_is_dense(shape) or (shape.paths <= 256 and shape.paths <= shape.keys / 32)
}

// Levels are dense from the root down, for as long as `is_dense` says so.
pub fn saved_of(times: [Int], extra_bits: Int, is_dense: fn(Shape) -> Bool) -> List<u8> {
  var out = concat(["TRMR", [u8(1)]])
  if not times.is_empty() {
    out.put_le_i64(times[0])
    out.put_le_i64(times[times.size - 1])
    write_trie(times, extra_bits, is_dense, edit out)
  }

  with_checksum(out)
}

// A saved filter ends this way, and so does a saved index.
pub fn with_checksum(bytes: [u8]) -> List<u8> { concat([bytes, crc.crc32(0, bytes).le_bytes()]) }

fn write_trie(times: [Int], extra_bits: Int, is_dense: fn(Shape) -> Bool, edit out: List<u8>) {
  var keys = times.map(time => u64(i128(time) - i128(times[0])))
  keys.dedup()
  var shift = 0
  while keys[keys.size - 1] >> shift > 255 { shift += 8 }
  out.push(u8(min(extra_bits, shift)))

  // A node is the keys that pass through it, and so is an edge.
  var nodes: List<List<u64>> = [keys], depth = 0, stays_dense = true
  while not nodes.is_empty() {
    var edges = List<List<u64>>(), starts = List<Bool>(), bitmaps = List<Bool>()
    for node in nodes {
      bitmaps.grow_by(256, false)
      for index, edge in node.chunks_by(key => key >> shift) {
        edges.push(edge.list())
        starts.push(index == 0)
        bitmaps[bitmaps.size - 256 + Int(u8.wrap(edge[0] >> shift))] = true
      }
    }

    paths = Int(keys[keys.size - 1] >> shift >> 8) + 1
    shape = Shape {
      depth,
      nodes: nodes.size,
      paths,
      edges: edges.size,
      events: times.size,
      keys: keys.size,
    }

    stays_dense = stays_dense and is_dense(shape)
    leb128.put(edit out, if stays_dense { 0 } else { u64(edges.size) })
    if not stays_dense { out.append(edges.map(edge => u8.wrap(edge[0] >> shift))) }
    write_row(if stays_dense { bitmaps } else { starts }, edit out)
    write_row(edges.map(edge => edge.size > 1), edit out)

    extra = min(extra_bits, shift)
    extras = edges.filter(edge => edge.size == 1).flat_map(leaf => {
      List.filled_by(extra, bit => (leaf[0] >> (shift - extra + bit)) & 1 == 1)
    })

    write_row(extras, edit out)
    nodes = edges.filter(edge => edge.size > 1)
    shift -= 8
    depth += 1
  }
}

fn write_row(flags: [Bool], edit out: List<u8>) {
  for at, flag in flags {
    if at % 8 == 0 { out.push(0) }
    if flag { out[out.size - 1] |= u8(1) << (at % 8) }
  }
}
