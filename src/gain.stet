// Scales samples by a gain that moves evenly across a block. Gains are in fixed point, so that the
// arithmetic is exact and the same on every processor.
import cpu/simd512
import ./pcm { Magnitude, magnitude, value }

const fraction_bits = 12
pub const unity = 1 << fraction_bits
pub const max_gain = 16 * unity  // 24 dB

pub type Gain = Int where 1 <= it <= max_gain

// No sample ends up further from zero than this. It's 1 dB below full scale, which leaves room for
// the overshoot that encoding to MP3 or AAC adds.
pub const ceiling = 29_204

pub spec fn is_safe(peak: Int, gain: Int) -> Bool { peak * gain <= 29_204 * unity }

// Whether `after` is `before` times some gain from `a` to `b`, rounded to the nearest integer.
pub spec fn is_scaled(before: Int, after: Int, a: Int, b: Int) -> Bool {
  min(before * a, before * b) - unity / 2 < after * unity <= max(before * a, before * b) + unity / 2
}

// The highest gain that keeps a block with this peak under the ceiling.
pub fn highest_safe(peak: Magnitude) -> Gain {
  claim is_safe(peak, result)
  claim result == max_gain or not is_safe(peak, result + 1)

  if peak == 0 { max_gain } else { min(ceiling * unity / peak, max_gain) }
}

pub simd fn peak_of(bytes: [u8]) -> Magnitude {
  claim every at in 0..bytes.size / 2 { magnitude(bytes, at) <= result }
  claim result == 0 or any at in 0..bytes.size / 2 { magnitude(bytes, at) == result }

  simd512.enable()
  var peak: u16 = 0
  for index in 0..bytes.size / 2 { peak = max(peak, u16(i32(pcm.sample(bytes, index)).abs())) }

  peak
}

// Nothing here wraps, as the claims show. Guards would slow down the loop that this is part of.
inline fn scale(sample: i16, gain: i32) -> i16 {
  proved require 1 <= gain <= max_gain and is_safe(Int(sample).abs(), gain)
  claim Int(result).abs() <= ceiling
  claim is_scaled(sample, result, gain, gain)

  i16.wrap((i32(sample) *% gain +% unity / 2) >> fraction_bits)
}

// Multiplies the first sample by `from`, and moves toward `to`, where the next block begins.
pub simd fn ramp(edit bytes: [u8], from: Gain, to: Gain) {
  require 2 <= bytes.size <= pcm.max_bytes
  proved require every at in 0..bytes.size / 2 { is_safe(magnitude(bytes, at), max(from, to)) }
  claim every at in 0..bytes.size / 2 { magnitude(bytes, at) <= ceiling }
  claim every at in 0..bytes.size / 2 {
    is_scaled(value(old bytes, at), value(bytes, at), from, to)
  }

  simd512.enable()

  // These have twice a gain's fraction bits. The step is rounded toward zero, so it can't
  // overshoot.
  count = bytes.size / 2
  start = i32(from * unity)
  step = i32((to - from) * unity / count)
  var position = start

  for index in 0..count {
    invariant position == start + step * index
    invariant every at in 2 * index..bytes.size { bytes[at] == (old bytes)[at] }
    invariant every at in 0..index { is_scaled(value(old bytes, at), value(bytes, at), from, to) }

    prove min(from, to) * unity <= start + step * index <= max(from, to) * unity
    gain = position >> fraction_bits
    prove min(from, to) <= gain <= max(from, to)
    bytes.store_le16(2 * index, u16.wrap(scale(pcm.sample(bytes, index), gain)))
    position +%= step
  }
}
