// A plain leveler, which holds a whole recording and takes one sample or block at a time. It's
// what the fast code is compared with, so it shares no code or constant with it.
import ./blocks { Power }
import ./meter { Measurement, Thresholds }
import ./passages { Passage }
import ./room_tone { Choice, Problem, RoomTone }
import ./wav

pub fn measure(samples: [i16], thresholds: Thresholds) -> Measurement {
  var result = Measurement {}
  for sample in samples {
    value = Int(sample)
    result.samples += 1
    result.energy += value * value
    result.peak = max(result.peak, value.abs())
    if value.abs() > thresholds.silence { result.audible += 1 }
    if value.abs() >= thresholds.clipping { result.clipped += 1 }
  }

  result
}

fn is_silent(block: Measurement, room: Power?) -> Bool {
  noise = room else return 50 * block.audible <= block.samples
  block.energy * noise.samples <= 4 * noise.energy * block.samples
}

fn nearby_sums(items: [Int], reach: Size) -> List<Int> {
  List.filled_by(items.size, at => items[max(at - reach, 0)..min(at + reach + 1, items.size)].sum())
}

fn least(items: [Int]) -> Int { items.min() else panic("a window includes its own block") }

fn change(powers: [Int], at: Size, lag: Size) -> F64 {
  (now, earlier) = (powers[at], powers[max(at - lag, 0)])
  if now == earlier { return 0.0 }
  difference = F64(now - earlier) / F64(now + earlier)
  min(difference * difference, 0.3)
}

fn total_swing(swing: [F64], at: Size, reach: Size) -> F64 {
  min(swing[..at].last_items(reach).sum(), swing[at..].first_items(reach).sum())
}

// The most power that five blocks in a row all have, with this one among them.
fn held_power(powers: [Int], at: Size) -> Int {
  var held = 0
  for first in max(at - 4, 0)..=at {
    if first + 5 <= powers.size { held = max(held, least(powers[first..first + 5])) }
  }

  held
}

fn without_knock(powers: [Int], at: Size) -> Int {
  held = held_power(powers, at)
  if powers[at] > 8 * held { held } else { powers[at] }
}

fn is_among_syllables(powers: [Int], flattened: [Int], swing: [F64], at: Size) -> Bool {
  around = flattened[max(at - 100, 0)..min(at + 100, powers.size)]
  quieter_side = min(powers[..at + 1].last_items(100).sum(), powers[at..].first_items(100).sum())
  3 * powers[at] > around.sum() / around.size
    and 3 * powers[at] > quieter_side / 100
    and total_swing(swing, at, 100) > 1.4
    and total_swing(swing, at, 50) > 0.0
}

// Marks each 250 blocks in a row whose loudest has at most six times the power of the quietest.
fn even_marks(powers: [Int]) -> List<Bool> {
  var marks = List.filled(powers.size, false)
  for end in 250..=powers.size {
    stretch = powers[end - 250..end]
    quietest = least(stretch)
    if stretch.all(power => power <= 6 * quietest) {
      for at in end - 250..end { marks[at] = true }
    }
  }

  marks
}

fn stands_out(powers: [Int], flattened: [Int], swing: [F64], is_even: Bool, at: Size) -> Bool {
  if powers[at] >= 32_768 * 32_768 / 100 { return true }
  if is_even { return false }
  floor = max(least(powers[..at + 1].last_items(50)), least(powers[at..].first_items(50)))
  (powers[at] > 8 * floor and held_power(powers, at) > 4 * floor)
    or (powers[at] > 2 * floor and is_among_syllables(powers, flattened, swing, at))
}

// For each block, the mean power of the speech around it, or none if it's in a pause.
pub fn loudness(measured: [Measurement], room: Power? = none) -> List<F64?> {
  powers = measured.map(block => block.energy / block.samples)
  swing = List.filled_by(powers.size, at => change(powers, at, 5) - 1.25 * change(powers, at, 1))
  flattened = List.filled_by(powers.size, at => without_knock(powers, at))
  is_even = even_marks(powers)
  var speech_blocks = List<Int>(), counted = List<Int>(), counted_powers = List<Int>()
  var balance = List<Int>()
  for at, block in measured {
    is_sound = not is_silent(block, room) and stands_out(powers, flattened, swing, is_even[at], at)
    is_speech = is_sound and flattened[at] == powers[at]
    speech_blocks.push(Int(is_speech))
    balance.push(if flattened[at] < powers[at] { -powers[at] } else { Int(is_speech) * powers[at] })
    follows_talk = speech_blocks.last_items(51).sum() >= 5
      and balance[max(at - 100, 0)..max(at - 4, 0)].sum() > 0
    counts = is_speech or (is_sound and not follows_talk)
    counted.push(Int(counts))
    counted_powers.push(if counts { powers[at] } else { 0 })
  }

  nearby = nearby_sums(speech_blocks, 30)
  weights = nearby_sums(nearby_sums(counted, 40), 40)
  totals = nearby_sums(nearby_sums(counted_powers, 40), 40)
  List.filled_by(measured.size, at => {
    if nearby[at] < 5 { none } else { F64(totals[at]) / F64(weights[at]) }
  })
}

fn wanted_gains(levels: [F64?], target: Int) -> List<Int> {
  var wanted = List<Int>(), before = 4096, after = 4096
  for each in levels {
    if each is some(power) {
      before = (4096.0 * F64(target) / power.sqrt()).round().to_int_clamped(1, 65_536)
    }

    wanted.push(if each is none { min(before, 4096) } else { before })
  }

  for at, each in reverse levels {
    if each is none { wanted[at] = min(wanted[at], after) } else { after = wanted[at] }
  }

  wanted
}

// The gain at each edge of a block, in 4,096ths.
pub fn gains(peaks: [Int], levels: [F64?], target: Int) -> List<Int> {
  var edges = List.filled(peaks.size + 1, 65_536)
  for at, wanted in wanted_gains(levels, target) {
    limit = if peaks[at] == 0 { wanted } else { min(wanted, 29_204 * 4096 / peaks[at]) }
    edges[at] = min(edges[at], limit)
    edges[at + 1] = limit
  }

  for at in 1..edges.size { edges[at] = min(edges[at], edges[at - 1] * 9 / 8) }
  for at in reverse 1..edges.size { edges[at - 1] = min(edges[at - 1], edges[at] * 9 / 8) }
  edges
}

pub fn ramp(samples: [i16], from: Int, to: Int) -> List<i16> {
  step = (to - from) * 4096 / samples.size
  List.filled_by(samples.size, index => {
    gain = (from * 4096 + step * index) / 4096
    i16((samples[index] * gain + 2048).floor_div(4096))
  })
}

// The first and the end of each run of marks, which may have gaps of up to `max_gap`.
pub fn runs(marks: [Bool], max_gap: Size) -> List<(Int, Int)> {
  var found = List<(Int, Int)>()
  for at, is_marked in marks {
    if not is_marked { continue }
    if found.last() is some((first, end)) and at - end <= max_gap {
      found[found.size - 1] = (first, at + 1)
    } else {
      found.push((at, at + 1))
    }
  }

  found
}

// Also marks one to three blocks in a row that aren't silent, if ten before and ten after are.
pub fn with_ticks(silent: [Bool]) -> List<Bool> {
  var marks = copy silent
  for first in 10..silent.size {
    for end in first + 1..=min(first + 3, silent.size - 10) {
      if silent[first..end].has(true) { continue }
      if silent[first - 10..first].all(each => each) and silent[end..end + 10].all(each => each) {
        for at in first..end { marks[at] = true }
      }
    }
  }

  marks
}

pub data Sound { format: wav.Format, samples: List<i16> }

fn Sound.block_size(self) -> Size { @format.rate.ceil_div(50) * @format.channels }

fn Sound.time_of(self, block: Int) -> Duration {
  min(block * @block_size(), @samples.size) / @format.channels * 1s / @format.rate
}

pub fn Sound.measured(self, thresholds: Thresholds) -> List<Measurement> {
  @samples.chunks(@block_size()).map(block => measure(block, thresholds))
}

// Tries every 100 full blocks in a row.
pub fn Sound.room_tone(self, choice: Choice) -> RoomTone {
  size = @block_size()
  full_blocks = @samples.size / size
  energies = @measured(Thresholds { silence: 0, clipping: 0 }).map(block => block.energy)
  var starts = List<Int>()
  for end in 100..=full_blocks { starts.push(end - 100) }
  if choice is :from(time) {
    starts.retain(at => at * size / @format.channels * 1_000_000 >= time.micros() * @format.rate)
    starts.truncate(1)
  }

  if starts.is_empty() { fail Problem.short }
  is_muted = @samples.chunks(size).map(block => block.all(sample => sample == 0))
  starts.retain(at => not is_muted[at..at + 100].has(true))
  first = starts.min_by(at => (energies[at..at + 100].sum(), at)) else fail Problem.muted
  stretch = energies[first..first + 100]
  tenth_loudest = least(stretch.filter(energy => stretch.count(other => other > energy) < 10))
  if tenth_loudest > 50 * least(stretch) { fail Problem.uneven }
  RoomTone {
    start: @time_of(first),
    end: @time_of(first + 100),
    power: Power { energy: tenth_loudest, samples: size },
    mean: Power { energy: stretch.sum(), samples: 100 * size },
  }
}

pub fn Sound.passages(
  self,
  thresholds: Thresholds,
  min_silence: Duration,
  room: Power?,
) -> List<Passage> {
  measured = @measured(thresholds)
  var found = List<Passage>()
  silent = measured.map(block => is_silent(block, room))
  for (first, end) in runs(if room is none { silent } else { with_ticks(silent) }, 0) {
    silence = Passage { start: @time_of(first), end: @time_of(end), kind: :silence }
    if silence.end - silence.start >= min_silence { found.push(silence) }
  }

  for (first, end) in runs(measured.map(block => block.clipped > 0), 25) {
    samples = measured[first..end].sum(block => block.clipped)
    found.push(Passage { start: @time_of(first), end: @time_of(end), kind: :clipping(samples) })
  }

  found.sorted_by(each => each.start)
}

pub fn Sound.leveled(self, thresholds: Thresholds, target: Int, room: Power?) -> List<i16> {
  measured = @measured(thresholds)
  edges = gains(measured.map(block => Int(block.peak)), loudness(measured, room), target)
  var result = List<i16>()
  for at, block in @samples.chunks(@block_size()).list() {
    result.append(ramp(block, edges[at], edges[at + 1]))
  }

  result
}

fn in_seconds(time: Duration) -> Text {
  digits = time.micros().zero_pad(7)
  "{digits[..digits.size - 6]}.{digits[digits.size - 6..]}"
}

// Each label has the exact times of what was found, and the rest of the list's line for that.
pub fn labels(tone: RoomTone?, found: [Passage], list: Str) -> Text {
  var times = found.map(passage => (passage.start, passage.end)), result = ""
  if tone is some(room) { times.insert(0, (room.start, room.end)) }
  lines = list.lines()
  for at, line in lines[..lines.size - 1] {
    (start, end) = times[at]
    result.add("{in_seconds(start)}\t{in_seconds(end)}\t{line.words().list()[3..].join(" ")}\n")
  }

  result
}
