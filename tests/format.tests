import crc
import tremor { ExtraBits }
import ./plain_writer { first_release_is_dense, todays_is_dense }
import ./samples { Gaps }

fn expect_plain_bytes(times: [Int], extra_bits: ExtraBits) {
  expected = plain_writer.saved_of(times, extra_bits, todays_is_dense)
  expect tremor.build(times, extra_bits).save() == expected
}

test "a few events are saved as the plain writer saves them" (
  first: Int,
  gaps: Gaps,
  extra_bits: ExtraBits,
) {
  expect_plain_bytes(samples.times_from(first, gaps), extra_bits)
}

test "thousands of events are saved as the plain writer saves them" {
  scale = each(1, 5, 12, 27, 44, 50)
  expect_plain_bytes(samples.bursts(scale, 3000, scale), each(0, 3, 4, 8, 11))
}

test "a file that's built in several pieces is saved as the plain writer saves it" {
  (scale, count) = each((1, 16_384), (20, 8193), (40, 20_000))
  expect_plain_bytes(samples.bursts(scale, count, scale), each(4, 11))
}

test "a piece that only repeats the key before it adds nothing" {
  var times: List<Int> = [0, 5]
  times.grow_by(20_000, 1 << 30)
  times.push((1 << 30) + 1)
  expect_plain_bytes(times, 4)
}

// The sizes and checksums are of what that release saved.
test "the plain writer can write the first release's files" {
  (scale, size, checksum) =
    each((5, 5522, 2_814_965_114), (27, 7110, 3_216_635_820), (44, 8696, 3_845_149_479))

  saved = plain_writer.saved_of(samples.bursts(scale, 5000, scale), 4, first_release_is_dense)
  expect saved.size == size and crc.crc32(0, saved[..size - 4]) == checksum
}
