// Measures a block of samples with vector instructions. `energy_of` and `is_of` say what the
// answers are, one sample at a time.
part proofs/meter

import cpu/simd512
import ./pcm { Magnitude }

// A row of this many samples fills one AVX-512 vector, or two with AVX2.
const lanes = 32

// The counts are kept in 16 bits, so a long block is measured in stretches that can't overflow
// them. The sum of the squares' low halves then fits in 32.
const max_stretch = 65_504

// A sample is audible if it's above `silence`, and clipped if it's at or above `clipping`.
pub data Thresholds { silence: Magnitude, clipping: Magnitude }

// `energy` is the sum of the samples' squares. `audible` and `clipped` count samples.
pub data Measurement {
  samples: Size = 0,
  energy: Int = 0,
  peak: Magnitude = 0,
  audible: Size = 0,
  clipped: Size = 0,
}

pub spec fn energy_of(samples: [Int]) -> Int { samples.sum(sample => sample * sample) }

pub spec fn is_peak(peak: Int, samples: [Int]) -> Bool {
  (every sample in samples { sample.abs() <= peak })
    and (peak == 0 or any sample in samples { sample.abs() == peak })
}

// Whether these are the samples' measurements, apart from their energy.
pub spec fn Measurement.is_of(self, samples: [Int], thresholds: Thresholds) -> Bool {
  @samples == samples.size
    and is_peak(@peak, samples)
    and @audible == samples.count(sample => sample.abs() > thresholds.silence)
    and @clipped == samples.count(sample => sample.abs() >= thresholds.clipping)
}

// A stretch's totals, lane by lane. The squares are summed in pairs: `wrapped` has the low 32 bits
// of that sum, and `high` the sum of each pair's top 16 bits. Together they give it exactly.
type Totals {
  wrapped: [u32; lanes / 2] = [0; lanes / 2],
  high: [u32; lanes / 2] = [0; lanes / 2],
  peaks: [u16; lanes] = [0; lanes],
  audibles: [u16; lanes] = [0; lanes],
}

inline fn magnitude_of(sample: i16) -> u16 { u16(i32(sample).abs()) }

// `pairs` and `wrapped` are meant to wrap. The other sums can't, and a guard on them would cost
// more than the work.
inline fn Totals.add(edit self, row: [i16; lanes], silence: u16, has_energy: Bool) {
  claim has_added(old self, self, row, silence, has_energy)

  if has_energy {
    // This is one instruction. Two squares can add up to 2^31, which only fits once it's unsigned.
    var pairs = [u32(0); lanes / 2]
    for k in 0..lanes / 2 {
      (even, odd) = (i32(row[2 * k]), i32(row[2 * k + 1]))
      pairs[k] = u32.wrap(even * even +% odd * odd)
    }

    for k in 0..lanes / 2 {
      @wrapped[k] +%= pairs[k]
      @high[k] +%= pairs[k] >> 16
    }
  }

  for k in 0..lanes {
    magnitude = magnitude_of(row[k])
    @peaks[k] = max(@peaks[k], magnitude)
    @audibles[k] = if magnitude > silence { @audibles[k] +% 1 } else { @audibles[k] }
  }
}

inline fn Totals.energy(self) -> Int {
  claim if @has_room(max_stretch / lanes) { result == @exact_energy() }

  var wrapped: u32 = 0, high: u32 = 0
  for k in 0..lanes / 2 {
    invariant if @has_room(max_stretch / lanes) {
      high == range_list(0, k).sum(j => @high[j])
        and high <= k * 32_768 * (max_stretch / lanes)
        and low_of(wrapped, high) == range_list(0, k).sum(j => @low(j))
        and low_of(wrapped, high) <= k * 65_535 * (max_stretch / lanes)
    }

    wrapped +%= @wrapped[k]
    high +%= @high[k]
  }

  (Int(high) << 16) + Int(wrapped -% (high <<% 16))
}

// The peak, and the number of audible samples.
inline fn Totals.levels(self) -> (u16, u16) {
  claim every k in 0..lanes { @peaks[k] <= result.0 }
  claim result.0 == 0 or any k in 0..lanes { @peaks[k] == result.0 }
  claim if @has_room(max_stretch / lanes) { result.1 == @exact_audible() }

  var peak: u16 = 0, audible: u16 = 0
  for k in 0..lanes {
    peak = max(peak, @peaks[k])
    audible +%= @audibles[k]
  }

  (peak, audible)
}

inline fn row_at(bytes: [u8], first: Size) -> [i16; lanes] {
  require first + lanes <= bytes.size / 2
  claim every k in 0..lanes { result[k] == pcm.value(bytes, first + k) }

  var row = [i16(0); lanes]
  for k in 0..lanes { row[k] = pcm.sample(bytes, first + k) }
  row
}

// The samples that follow the last whole row, with zeros in the other lanes.
inline fn last_row(bytes: [u8]) -> [i16; lanes] {
  claim is_padded(widened(result), pcm.values(bytes)[bytes.size / 2 / lanes * lanes..])

  count = bytes.size / 2
  var row = [i16(0); lanes]
  if count >= lanes {
    row = row_at(bytes, count - lanes)
    counted = u16(lanes - count % lanes)
    for k in 0..lanes {
      row[k] = if u16(k) < counted { 0 } else { row[k] }
    }
  } else {
    var padded = [u8(0); 2 * lanes]
    padded[..2 * count].copy_from(bytes[..2 * count])
    row = row_at(padded, 0)
  }

  row
}

simd fn count_clipped(bytes: [u8], clipping: Magnitude) -> Size {
  claim result == pcm.values(bytes).count(sample => sample.abs() >= clipping)

  var clipped: Size = 0
  for index in 0..bytes.size / 2 {
    clipped += Int(magnitude_of(pcm.sample(bytes, index)) >= u16(clipping))
  }

  clipped
}

inline fn measure_stretch(bytes: [u8], thresholds: Thresholds, has_energy: Bool) -> Measurement {
  require bytes.size <= 2 * max_stretch
  claim result.is_of(pcm.values(bytes), thresholds)
  claim result.energy == if has_energy { energy_of(pcm.values(bytes)) } else { 0 }

  count = bytes.size / 2
  silence = u16(thresholds.silence)
  spec samples = pcm.values(bytes)
  var totals = Totals {}
  for row in 0..count / lanes {
    invariant totals.are_of(samples[..lanes * row], row, silence, has_energy)

    next = row_at(bytes, lanes * row)
    totals.add(next, silence, has_energy)
    prove is_padded(widened(next), widened(next))
    prove samples[..lanes * (row + 1)] == samples[..lanes * row] + widened(next)
  }

  if count % lanes != 0 { totals.add(last_row(bytes), silence, has_energy) }
  prove samples == samples[..count / lanes * lanes] + samples[count / lanes * lanes..]
  prove totals.are_of(samples, count.ceil_div(lanes), silence, has_energy)
  energy = totals.energy()
  (peak, audible) = totals.levels()

  // Few blocks clip, so the others aren't searched for it.
  clipped = if peak >= thresholds.clipping { count_clipped(bytes, thresholds.clipping) } else { 0 }
  Measurement { samples: count, energy, peak, audible, clipped }
}

inline fn measure_stretches(bytes: [u8], thresholds: Thresholds, has_energy: Bool) -> Measurement {
  require bytes.size <= pcm.max_bytes
  claim result.is_of(pcm.values(bytes), thresholds)
  claim result.energy == if has_energy { energy_of(pcm.values(bytes)) } else { 0 }

  var total = Measurement {}
  spec samples = pcm.values(bytes)
  var at: Size = 0
  while at < bytes.size {
    invariant at <= bytes.size and (at % 2 == 0 or at == bytes.size)
    invariant total.is_of(samples[..at / 2], thresholds)
    invariant total.energy == if has_energy { energy_of(samples[..at / 2]) } else { 0 }

    end = min(at + 2 * max_stretch, bytes.size)
    part = measure_stretch(bytes[at..end], thresholds, has_energy)
    prove samples[..end / 2] == samples[..at / 2] + pcm.values(bytes[at..end])
    at = end
    total.samples += part.samples
    total.energy += part.energy
    total.peak = max(total.peak, part.peak)
    total.audible += part.audible
    total.clipped += part.clipped
  }

  total
}

pub simd fn measure(bytes: [u8], thresholds: Thresholds) -> Measurement {
  claim result.is_of(pcm.values(bytes), thresholds)
  claim result.energy == energy_of(pcm.values(bytes))

  simd512.enable()
  measure_stretches(bytes, thresholds, true)
}

// Leaves the energy at 0, which saves time. The list of passages needs it only with `--room`.
pub simd fn measure_without_energy(bytes: [u8], thresholds: Thresholds) -> Measurement {
  claim result.is_of(pcm.values(bytes), thresholds)

  simd512.enable()
  measure_stretches(bytes, thresholds, false)
}
