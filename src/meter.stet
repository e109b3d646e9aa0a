// Measures a block of samples with vector instructions. plain.tests has the plain version.
import cpu/simd512
import ./pcm { Magnitude }

// A row of this many samples fills one AVX-512 vector, or two with AVX2.
const lanes = 32

// The counts are kept in 16 bits, so a long block is measured in stretches that can't overflow
// them. The sum of the squares' low halves then fits in 32.
const max_stretch = 65_504

// A sample is audible if it's above `silence`, and clipped if it's at or above `clipping`.
pub data Thresholds { silence: Magnitude, clipping: Magnitude }

// `energy` is the sum of the samples' squares. `audible` and `clipped` count samples.
pub data Measurement {
  samples: Size = 0,
  energy: Int = 0,
  peak: Magnitude = 0,
  audible: Size = 0,
  clipped: Size = 0,
}

// A stretch's totals, lane by lane. The squares are summed in pairs: `wrapped` has the low 32 bits
// of that sum, and `high` the sum of each pair's top 16 bits. Together they give it exactly.
type Totals {
  wrapped: [u32; lanes / 2] = [0; lanes / 2],
  high: [u32; lanes / 2] = [0; lanes / 2],
  peaks: [u16; lanes] = [0; lanes],
  audibles: [u16; lanes] = [0; lanes],
}

inline fn magnitude_of(sample: i16) -> u16 { u16(i32(sample).abs()) }

// `pairs` and `wrapped` are meant to wrap. The other sums can't, and a guard on them would cost
// more than the work.
inline fn Totals.add(edit self, row: [i16; lanes], silence: u16, has_energy: Bool) {
  if has_energy {
    // This is one instruction. Two squares can add up to 2^31, which only fits once it's unsigned.
    var pairs = [u32(0); lanes / 2]
    for k in 0..lanes / 2 {
      (even, odd) = (i32(row[2 * k]), i32(row[2 * k + 1]))
      pairs[k] = u32.wrap(even * even +% odd * odd)
    }

    for k in 0..lanes / 2 {
      @wrapped[k] +%= pairs[k]
      @high[k] +%= pairs[k] >> 16
    }
  }

  for k in 0..lanes {
    magnitude = magnitude_of(row[k])
    @peaks[k] = max(@peaks[k], magnitude)
    @audibles[k] = if magnitude > silence { @audibles[k] +% 1 } else { @audibles[k] }
  }
}

inline fn row_at(bytes: [u8], first: Size) -> [i16; lanes] {
  require first + lanes <= bytes.size / 2

  var row = [i16(0); lanes]
  for k in 0..lanes { row[k] = pcm.sample(bytes, first + k) }
  row
}

// The samples that follow the last whole row, with zeros in the other lanes.
inline fn last_row(bytes: [u8]) -> [i16; lanes] {
  count = bytes.size / 2
  var row = [i16(0); lanes]
  if count >= lanes {
    row = row_at(bytes, count - lanes)
    counted = u16(lanes - count % lanes)
    for k in 0..lanes {
      row[k] = if u16(k) < counted { 0 } else { row[k] }
    }
  } else {
    var padded = [u8(0); 2 * lanes]
    padded[..2 * count].copy_from(bytes[..2 * count])
    row = row_at(padded, 0)
  }

  row
}

simd fn count_clipped(bytes: [u8], clipping: Magnitude) -> Size {
  var clipped: Size = 0
  for index in 0..bytes.size / 2 {
    clipped += Int(magnitude_of(pcm.sample(bytes, index)) >= u16(clipping))
  }

  clipped
}

inline fn measure_stretch(bytes: [u8], thresholds: Thresholds, has_energy: Bool) -> Measurement {
  require bytes.size <= 2 * max_stretch

  count = bytes.size / 2
  silence = u16(thresholds.silence)
  var totals = Totals {}
  for row in 0..count / lanes { totals.add(row_at(bytes, lanes * row), silence, has_energy) }
  if count % lanes != 0 { totals.add(last_row(bytes), silence, has_energy) }

  var wrapped: u32 = 0, high: u32 = 0, peak: u16 = 0, audible: u16 = 0
  for k in 0..lanes / 2 {
    wrapped +%= totals.wrapped[k]
    high +%= totals.high[k]
  }

  for k in 0..lanes {
    peak = max(peak, totals.peaks[k])
    audible +%= totals.audibles[k]
  }

  energy = (Int(high) << 16) + Int(wrapped -% (high <<% 16))

  // Few blocks clip, so the others aren't searched for it.
  clipped = if peak >= thresholds.clipping { count_clipped(bytes, thresholds.clipping) } else { 0 }
  Measurement { samples: count, energy, peak, audible, clipped }
}

inline fn measure_stretches(bytes: [u8], thresholds: Thresholds, has_energy: Bool) -> Measurement {
  require bytes.size <= pcm.max_bytes

  var total = Measurement {}
  for stretch in bytes.chunks(2 * max_stretch) {
    part = measure_stretch(stretch, thresholds, has_energy)
    total.samples += part.samples
    total.energy += part.energy
    total.peak = max(total.peak, part.peak)
    total.audible += part.audible
    total.clipped += part.clipped
  }

  total
}

pub simd fn measure(bytes: [u8], thresholds: Thresholds) -> Measurement {
  simd512.enable()
  measure_stretches(bytes, thresholds, true)
}

// Leaves the energy at 0, which saves time. The list of passages doesn't need it.
pub simd fn measure_without_energy(bytes: [u8], thresholds: Thresholds) -> Measurement {
  simd512.enable()
  measure_stretches(bytes, thresholds, false)
}
