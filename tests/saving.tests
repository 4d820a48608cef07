import tremor { ExtraBits }
import ./plain_writer { with_checksum }
import ./samples { Gaps }

// The keys are 00 00, 00 35 and 02 ab.
const three_times = [1000, 1000 + 0x35, 1000 + 0x2ab]
const three_span: List<u8> = [0xe8, 3, 0, 0, 0, 0, 0, 0, 0x93, 6, 0, 0, 0, 0, 0, 0]

const three_trie: List<u8> = [
  4,                               // Extra bits.
  2, 0x00, 0x02, 0b01, 0b01, 0xa,  // Two labels in one node, of which the first has a child.
  2, 0x00, 0x35, 0b01, 0b00,       // Two leaves, whose keys have no more bits.
]

// These make a dense root, and sparse levels below it.
fn mixed_times() -> List<Int> {
  (List.filled_by(60, index => index * 250_007) + [1, 700, 250_008]).sorted()
}

fn saved_with(span: [u8], trie: [u8]) -> List<u8> {
  with_checksum(concat(["TRMR", [u8(1)], span, trie]))
}

test "a filter's format, worked by hand" {
  expect tremor.build(three_times).save() == saved_with(three_span, three_trie)
  expect tremor.build([]).save() == saved_with([], [])
}

test "a dense level's format, worked by hand" {
  times = List.filled_by(64, index => 4 * index)
  span = concat([u64(0).le_bytes(), u64(252).le_bytes()])
  trie = concat([[u8(0), 0], List.filled(32, u8(0b0001_0001)), List.filled(8, u8(0))])
  expect tremor.build(times).save() == saved_with(span, trie)
}

test "a reloaded filter saves the same bytes" (first: Int, gaps: Gaps, extra_bits: ExtraBits) {
  saved = tremor.build(samples.times_from(first, gaps), extra_bits).save()
  expect tremor.load(saved).save() == saved
}

test "a filter with any bit flipped, cut short or added to is refused" {
  saved = tremor.build(mixed_times()).save()
  for bit in 0..8 * saved.size {
    var damaged = copy saved
    damaged[bit / 8] ^= u8(1) << (bit % 8)
    expect tremor.load(damaged) fails _
  }

  for size in 0..saved.size { expect tremor.load(saved[..size]) fails _ }
  expect tremor.load(saved + [0]) fails :damaged
}

// The first time's low bytes are the checksum that ends a saved filter with no events.
fn times_like_no_events() -> List<Int> {
  first = (400_000_000 << 32) + Int(tremor.build([]).save().load_le32(5))
  [first, first + 5000, first + 70_000]
}

test "a filter that's cut short never passes for one with no events" {
  times = times_like_no_events()
  saved = tremor.build(times).save()
  for size in 4..saved.size { expect tremor.load(saved[..size]) fails :damaged }
  expect tremor.load(saved).might_hold(times[1], times[1])
}

test "a filter that now gets version 129 still loads if an earlier release saved it as version 1" {
  times = times_like_no_events()
  earlier = plain_writer.saved_of(times, 4, plain_writer.todays_is_dense)
  expect earlier[4] == 1 and tremor.load(earlier).save() == tremor.build(times).save()
}

test "a refusal to load a filter says what's wrong" {
  expect tremor.load("time,magnitude") fails :not_a_filter
  expect tremor.load(with_checksum(concat(["TRMR", [u8(2)]]))) fails :unknown_version(2)
  expect tremor.load(saved_with(three_span, three_trie)[..20]) fails :damaged
  expect "{tremor.LoadError.damaged}" == "the filter is damaged or cut short"
}

fn refusal_of(saved: [u8]) -> Text {
  _ = tremor.load(saved) catch e { return "{e}" }
  panic("the filter loaded")
}

test "no bytes aren't a filter, and just its first four are one that's cut short" {
  expect refusal_of([]) == "this isn't a saved tremor filter"
  expect refusal_of("TRMR") == "the filter is damaged or cut short"
}

test "a filter with another version byte is refused, even with the right checksum" {
  saved = tremor.build([1000, 52_000]).save()
  var bytes = copy saved[..saved.size - 4]
  bytes[4] = 129
  expect refusal_of(with_checksum(bytes))
    == "the filter's checksum is right, but its parts don't fit together"
  bytes[4] = 2
  expect refusal_of(with_checksum(bytes))
    == "the filter is in format 2, which this version can't read"
}

test "a filter whose parts don't fit together is refused, even with the right checksum" {
  (at, byte) = each(
    (0, 9),      // More extra bits than a key has.
    (1, 127),    // More labels than there are bytes.
    (4, 0b11),   // Two roots.
    (4, 0b10),   // An edge before the first node.
    (5, 0b11),   // A child with no node.
    (6, 0x1a),   // Padding that isn't zero.
    (11, 0b01),  // A path that's longer than a key.
  )

  var trie = copy three_trie
  trie[at] = u8(byte)
  expect tremor.load(saved_with(three_span, trie)) fails :malformed
}

test "a backward span, a missing part or a spare byte is refused" {
  backward = concat([three_span[8..], three_span[..8]])
  expect tremor.load(saved_with(backward, three_trie)) fails :malformed
  expect tremor.load(saved_with(three_span, [])) fails :malformed
  expect tremor.load(saved_with(three_span, three_trie + [0])) fails :malformed
}

// Flips every `stride`th bit in turn, and mends the checksum.
fn expect_forgeries_are_safe(saved: [u8], times: [Int], stride: Int) {
  instants = samples.critical_instants(times[..8], [])
  var accepted = 0
  for bit in 0..8 * (saved.size - 4) by stride {
    var bytes = copy saved[..saved.size - 4]
    bytes[bit / 8] ^= u8(1) << (bit % 8)
    forged = with_checksum(bytes)
    filter = tremor.load(forged) catch _ { continue }
    accepted += 1
    expect filter.save() == forged
    samples.each_range(instants, (from, to) => { _ = filter.might_hold(from, to) })
    for time in times { _ = filter.might_hold(time, time) }
  }

  expect accepted > 0
}

test "a forged filter is refused, or can be asked without a panic" {
  expect_forgeries_are_safe(tremor.build(mixed_times()).save(), mixed_times(), 1)
}

test "a forged filter with a leaf above its front is refused, or can be asked without a panic" {
  times = [0, 1, 0x300, 0x340, 0x4400, 0x1_8000, 0x2_0100, 0x2_0101, 0x2_ff00]
  expect_forgeries_are_safe(plain_writer.saved_of(times, 4, shape => shape.depth < 2), times, 1)
}

test "a forged filter with a directory is refused, or can be asked without a panic" {
  times = List.filled_by(2100, index => 31 * index)
  expect_forgeries_are_safe(tremor.build(times).save(), times.filter(time => time % 50 == 0), 47)
}

test "a forged node that's empty, or wider than a byte allows, can be asked without a panic" {
  span = concat([u64(0).le_bytes(), u64(0xffff).le_bytes()])
  empty_root = concat([[u8(0), 0], List.filled(32, u8(0))])

  // The root has one child, with 80,000 edges that are all leaves.
  var wide_child = concat([[u8(0), 0, 1], List.filled(31, u8(0)), [u8(1), 0x80, 0xf1, 0x04]])
  wide_child += List.filled_by(80_000, edge => u8.wrap(edge * 7))
  wide_child += concat([[u8(1)], List.filled(19_999, u8(0))])

  forged = saved_with(span, each(empty_root, wide_child))
  filter = tremor.load(forged)
  expect filter.save() == forged
  for from in 0..0xffff by 97 { _ = filter.might_hold(from, from + from % 300) }
}
