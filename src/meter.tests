import random
import ./plain

fn expect_agreement(samples: [i16], thresholds: Thresholds) {
  expect measure(pcm.encode(samples), thresholds) == plain.measure(samples, thresholds)
}

const usual = Thresholds { silence: 100, clipping: 32_000 }

test "a block that's worked out by hand" {
  expect measure(pcm.encode([100, -101, 31_999, -32_000]), usual)
    == Measurement { samples: 4, energy: 2_047_956_202, peak: 32_000, audible: 3, clipped: 1 }
}

test "agrees with the plain version on any samples" (samples: List<i16>, thresholds: Thresholds) {
  expect_agreement(samples, thresholds)
}

test "agrees on noise of any length and level" (seed: u32, size: u8, thresholds: Thresholds) {
  var rng = random.new(seed)
  reach = 1 << rng.below(16)
  expect_agreement(List.filled_by(size, _ => i16(rng.below(2 * reach) - reach)), thresholds)
}

test "agrees at each threshold, in each lane and in the tail" {
  var samples = List.filled(2 * lanes + 3, i16(0))
  samples[each(0..35)] = each(100, 101, -100, -101, 31_999, 32_000, -31_999, -32_000, -32_768)
  expect_agreement(samples, usual)
}

test "nothing overflows in a long block of the lowest sample" {
  expect_agreement(List.filled(each(max_stretch, 70_001), i16(-32_768)), usual)
}
