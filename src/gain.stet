// Scales samples by a gain that moves evenly across a block. Gains are in fixed point, so that the
// arithmetic is exact and the same on every processor.
import ./pcm { Magnitude }

const fraction_bits = 12
pub const unity = 1 << fraction_bits
pub const max_gain = 16 * unity  // 24 dB

pub type Gain = Int where 1 <= it <= max_gain

// No sample ends up further from zero than this. It's 1 dB below full scale, which leaves room for
// the overshoot that encoding to MP3 or AAC adds.
pub const ceiling = 29_204

pub spec fn is_safe(peak: Int, gain: Int) -> Bool { peak * gain <= ceiling * unity }

// The highest gain that keeps a block with this peak under the ceiling.
pub fn highest_safe(peak: Magnitude) -> Gain {
  claim is_safe(peak, result)
  claim result == max_gain or not is_safe(peak, result + 1)

  if peak == 0 { max_gain } else { min(ceiling * unity / peak, max_gain) }
}

pub simd fn peak_of(bytes: [u8]) -> Magnitude {
  var peak: u16 = 0
  for index in 0..bytes.size / 2 { peak = max(peak, u16(i32(pcm.sample(bytes, index)).abs())) }
  peak
}

// Multiplies the first sample by `from`, and moves toward `to`, where the next block begins.
pub simd fn ramp(edit bytes: [u8], from: Gain, to: Gain) {
  require 2 <= bytes.size <= pcm.max_bytes

  // These have twice a gain's fraction bits. The step is rounded toward zero, so it can't
  // overshoot.
  count = bytes.size / 2
  start = i32(from * unity)
  step = i32((to - from) * unity / count)

  // Nothing here wraps if both gains are safe for the block's peak.
  for index in 0..count {
    gain = (start +% step *% i32(index)) >> fraction_bits
    scaled = (i32(pcm.sample(bytes, index)) *% gain +% unity / 2) >> fraction_bits
    bytes.store_le16(2 * index, u16.wrap(scaled))
  }
}
