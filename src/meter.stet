// Measures a block of samples with vector instructions. plain.tests has the plain version.
import ./pcm { Magnitude }

// A row of this many samples fills an AVX2 vector.
const lanes = 16

// The counts are kept in 16 bits, so a long block is measured in stretches that can't overflow
// them.
const max_stretch = 65_520

// A sample is audible if it's above `silence`, and clipped if it's at or above `clipping`.
pub data Thresholds { silence: Magnitude, clipping: Magnitude }

// `energy` is the sum of the samples' squares. `audible` and `clipped` count samples.
pub data Measurement {
  samples: Size = 0,
  energy: Int = 0,
  peak: Magnitude = 0,
  audible: Size = 0,
  clipped: Size = 0,
}

inline fn measure_stretch(bytes: [u8], thresholds: Thresholds) -> Measurement {
  require bytes.size <= 2 * max_stretch

  count = bytes.size / 2
  silence = u16(thresholds.silence)
  clipping = u16(thresholds.clipping)
  var energies = [u64(0); lanes / 2], peaks = [u16(0); lanes]
  var audibles = [u16(0); lanes], clippeds = [u16(0); lanes]

  // Nothing here wraps, apart from the one sum that says so. A guard would cost more than the work.
  for row in 0..count / lanes {
    var values = [i16(0); lanes], pairs = [u32(0); lanes / 2]
    for k in 0..lanes { values[k] = pcm.sample(bytes, lanes * row + k) }

    // This is one instruction. Two squares can add up to 2^31, which only fits once it's unsigned.
    for k in 0..lanes / 2 {
      (even, odd) = (i32(values[2 * k]), i32(values[2 * k + 1]))
      pairs[k] = u32.wrap(even * even +% odd * odd)
    }

    for k in 0..lanes / 2 { energies[k] +%= u64(pairs[k]) }
    for k in 0..lanes {
      magnitude = u16(i32(values[k]).abs())
      peaks[k] = max(peaks[k], magnitude)
      audibles[k] +%= u16(magnitude > silence)
      clippeds[k] +%= u16(magnitude >= clipping)
    }
  }

  var energy: u64 = 0, peak: u16 = 0, audible: u16 = 0, clipped: u16 = 0
  for k in 0..lanes / 2 { energy +%= energies[k] }
  for k in 0..lanes {
    peak = max(peak, peaks[k])
    audible +%= audibles[k]
    clipped +%= clippeds[k]
  }

  for index in count - count % lanes..count {
    magnitude = u16(i32(pcm.sample(bytes, index)).abs())
    energy += u64(magnitude) * u64(magnitude)
    peak = max(peak, magnitude)
    audible += u16(magnitude > silence)
    clipped += u16(magnitude >= clipping)
  }

  Measurement { samples: count, energy: Int(energy), peak, audible, clipped }
}

pub simd fn measure(bytes: [u8], thresholds: Thresholds) -> Measurement {
  require bytes.size <= pcm.max_bytes

  var total = Measurement {}
  for stretch in bytes.chunks(2 * max_stretch) {
    part = measure_stretch(stretch, thresholds)
    total.samples += part.samples
    total.energy += part.energy
    total.peak = max(total.peak, part.peak)
    total.audible += part.audible
    total.clipped += part.clipped
  }

  total
}
