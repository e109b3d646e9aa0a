import random
import ./plain

fn expect_agreement(samples: [i16], thresholds: Thresholds) {
  (bytes, expected) = (pcm.encode(samples), plain.measure(samples, thresholds))
  expect measure(bytes, thresholds) == expected
  expect measure_without_energy(bytes, thresholds) == Measurement { ..expected, energy: 0 }
}

const usual = Thresholds { silence: 100, clipping: 32_000 }

test "a block's measurements are those that were worked out by hand" {
  expect measure(pcm.encode([100, -101, 31_999, -32_000]), usual)
    == Measurement { samples: 4, energy: 2_047_956_202, peak: 32_000, audible: 3, clipped: 1 }
}

test "the meter agrees with the plain one on any samples" (
  samples: List<i16>,
  thresholds: Thresholds,
) {
  expect_agreement(samples, thresholds)
}

test "the meter agrees with the plain one on any noise" (
  seed: u32,
  size: u8,
  thresholds: Thresholds,
) {
  var rng = random.new(seed)
  reach = 1 << rng.below(16)
  expect_agreement(List.filled_by(size, _ => i16(rng.below(2 * reach) - reach)), thresholds)
}

test "the meter agrees with the plain one at each threshold, in each lane and in the tail" {
  var samples = List.filled(2 * lanes + 3, i16(0))
  samples[each(0..2 * lanes + 3)] =
    each(100, 101, -100, -101, 31_999, 32_000, -31_999, -32_000, -32_768)
  expect_agreement(samples, usual)
}

test "nothing overflows in a long block of the lowest sample" {
  expect_agreement(List.filled(each(max_stretch, 70_001), i16(-32_768)), usual)
}

// Two squares of 32,767 and 255 add up to a number whose low 16 bits are nearly all ones.
test "nothing overflows where the squares' low halves are large" {
  expect_agreement(
    List.filled_by(each(max_stretch, 70_001), i => if i % 2 == 0 { 32_767 } else { 255 }),
    usual,
  )
}

test "the zeros that fill the last row aren't counted, even at a threshold of 0" {
  expect_agreement(List.filled(each(0, 1, 33), i16(0)), Thresholds { silence: 0, clipping: 0 })
}
