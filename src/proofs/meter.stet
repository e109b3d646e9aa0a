// Why the lanes' totals add up to the plain measurements.
part of meter

spec fn widened(row: [i16; lanes]) -> [Int] {
  claim result.size == lanes and every k in 0..lanes { result[k] == row[k] }

  range_list(0, lanes).map(k => Int(row[k]))
}

// Whether the row begins or ends with the samples, and has zeros in its other lanes.
spec fn is_padded(row: [Int], samples: [Int]) -> Bool {
  zeros = range_list(0, row.size - samples.size).map(_ => 0)
  row == samples + zeros or row == zeros + samples
}

spec fn pair(row: [i16; lanes], k: Int) -> Int {
  require 0 <= k < lanes / 2
  claim 0 <= result <= 1 << 31

  Int(row[2 * k]) * row[2 * k] + Int(row[2 * k + 1]) * row[2 * k + 1]
}

spec fn has_added_squares(before: Totals, after: Totals, row: [i16; lanes]) -> Bool {
  every k in 0..lanes / 2 {
    after.wrapped[k] == (before.wrapped[k] + pair(row, k)) % (1 << 32)
      and after.high[k] == (before.high[k] + pair(row, k) / 65_536) % (1 << 32)
  }
}

spec fn has_added_levels(before: Totals, after: Totals, row: [i16; lanes], silence: Int) -> Bool {
  every k in 0..lanes {
    after.peaks[k] == max(Int(before.peaks[k]), Int(row[k]).abs())
      and after.audibles[k] == (before.audibles[k] + Int(Int(row[k]).abs() > silence)) % 65_536
  }
}

spec fn has_added(
  before: Totals,
  after: Totals,
  row: [i16; lanes],
  silence: Int,
  has_energy: Bool,
) -> Bool {
  opaque

  has_added_levels(before, after, row, silence)
    and if has_energy {
      has_added_squares(before, after, row)
    } else {
      after.wrapped == before.wrapped and after.high == before.high
    }
}

// The sum of the pairs' low 16 bits, as long as that fits in 32.
spec fn low_of(wrapped: Int, high: Int) -> Int { (wrapped - 65_536 * high).floor_mod(1 << 32) }

spec fn Totals.low(self, k: Int) -> Int {
  require 0 <= k < lanes / 2

  low_of(@wrapped[k], @high[k])
}

spec fn Totals.exact_energy(self) -> Int {
  65_536 * range_list(0, lanes / 2).sum(k => @high[k]) + range_list(0, lanes / 2).sum(k => @low(k))
}

spec fn Totals.exact_audible(self) -> Int { range_list(0, lanes).sum(k => @audibles[k]) }

// No lane has more than this many rows could have put there.
spec fn Totals.has_room(self, rows: Int) -> Bool {
  (every k in 0..lanes / 2 { @high[k] <= 32_768 * rows and @low(k) <= 65_535 * rows })
    and every k in 0..lanes { @audibles[k] <= rows }
}

spec fn Totals.has_peaks_of(self, samples: [Int]) -> Bool {
  (every sample in samples {
    any k in 0..lanes { sample.abs() <= @peaks[k] }
  })
    and every k in 0..lanes {
      @peaks[k] == 0 or any sample in samples { sample.abs() == @peaks[k] }
    }
}

spec fn Totals.are_of(self, samples: [Int], rows: Int, silence: Int, has_energy: Bool) -> Bool {
  @has_room(rows)
    and @exact_energy() == (if has_energy { energy_of(samples) } else { 0 })
    and @exact_audible() == samples.count(sample => sample.abs() > silence)
    and @has_peaks_of(samples)
}

proof fn adding_squares(before: Totals, after: Totals, rows: Int, row: [i16; lanes]) {
  require 0 <= rows < max_stretch / lanes, before.has_room(rows)
  require has_added_squares(before, after, row)
  claim every k in 0..lanes / 2 {
    after.high[k] == before.high[k] + pair(row, k) / 65_536
      and after.low(k) == before.low(k) + pair(row, k) % 65_536
  }

  claim after.exact_energy() == before.exact_energy() + energy_of(widened(row))

  prove every k in 0..lanes / 2 { after.high[k] == before.high[k] + pair(row, k) / 65_536 }
  prove every k in 0..lanes / 2 { after.low(k) == before.low(k) + pair(row, k) % 65_536 }
  prove every n in 0..=lanes / 2 {
    65_536 * range_list(0, n).sum(k => after.high[k]) + range_list(0, n).sum(k => after.low(k))
      == 65_536 * range_list(0, n).sum(k => before.high[k])
        + range_list(0, n).sum(k => before.low(k))
        + energy_of(widened(row)[..2 * n])
  }
}

proof fn adding_levels(before: Totals, after: Totals, rows: Int, row: [i16; lanes], silence: Int) {
  require 0 <= rows < max_stretch / lanes, before.has_room(rows)
  require has_added_levels(before, after, row, silence)
  claim every k in 0..lanes { after.audibles[k] <= rows + 1 }
  claim after.exact_audible()
    == before.exact_audible() + widened(row).count(sample => sample.abs() > silence)

  prove every n in 0..=lanes {
    range_list(0, n).sum(k => after.audibles[k])
      == range_list(0, n).sum(k => before.audibles[k])
        + widened(row)[..n].count(sample => sample.abs() > silence)
  }
}

proof fn adding_peaks(
  before: Totals,
  after: Totals,
  earlier: [Int],
  row: [i16; lanes],
  added: [Int],
  silence: Int,
) {
  require before.has_peaks_of(earlier),
    has_added_levels(before, after, row, silence),
    is_padded(widened(row), added)
  claim after.has_peaks_of(earlier + added)
}

proof fn zeros_add_nothing(row: [Int], samples: [Int], silence: Int) {
  require is_padded(row, samples), silence >= 0
  claim energy_of(row) == energy_of(samples)
  claim row.count(sample => sample.abs() > silence)
    == samples.count(sample => sample.abs() > silence)
}

proof fn adding_row(
  before: Totals,
  after: Totals,
  earlier: [Int],
  rows: Int,
  row: [i16; lanes],
  added: [Int],
  silence: Int,
  has_energy: Bool,
) {
  require 0 <= rows < max_stretch / lanes, silence >= 0, is_padded(widened(row), added)
  require before.are_of(earlier, rows, silence, has_energy)
  require has_added(before, after, row, silence, has_energy)

  about has_added(before, after, row, silence, has_energy),
    before.are_of(earlier, rows, silence, has_energy),
    is_padded(widened(row), added)
  claim after.are_of(earlier + added, rows + 1, silence, has_energy)

  if has_energy { adding_squares(before, after, rows, row) }
  adding_levels(before, after, rows, row, silence)
  adding_peaks(before, after, earlier, row, added, silence)
  zeros_add_nothing(widened(row), added, silence)
}
