// Tells speech from knocks and from the noise of the room. Each step is one pass over all the
// blocks, so that it can use vectors. plain.tests has the same rules, a block at a time.
import ./blocks { Power }
import ./meter { Measurement }
import ./pcm
import ./windows

// The noise floor is the quietest block within this reach, since speech dips between its words.
const floor_reach = blocks.per_second

// Speech has at least this many times the power of the noise floor, which is 9 dB. Unlike a tap,
// it also holds a level that's 6 dB above the floor.
const floor_margin = 8
const held_margin = 4

// An echo fills in those dips. So 3 dB is enough where the sound moves in syllables, which take
// about a tenth of a second to rise or fall.
const echo_margin = 2
const syllable_slope = blocks.per_second / 10

// Syllables add up to this much swing in two seconds, and to some in any one of them. No change
// counts for more than one of about 5 dB, so a single step, as when a fan comes on, falls short.
const syllable_reach = 2 * blocks.per_second
const min_swing = 1.4
const max_change = 0.3

// A short pause has syllables on both sides too, but it's far quieter than they are. So a block is
// among them only if the mean power around it is less than this many times its own, about 5 dB.
const dip_margin = 3

// A fan may throb like syllables, but over five seconds talk moves further, even with an echo. That
// many blocks are an even stretch if none has more than six times another's power, about 8 dB.
const even_blocks = 5 * blocks.per_second
const even_margin = 6

// Sound of -20 dBFS or more is leveled even if it's steady, as applause or music may be. That's the
// default target, so noise doesn't earn a boost by being loud.
const loud_power = pcm.full_scale * pcm.full_scale / 100

// A block is in a pause unless a tenth of a second of speech lies within this reach, so a click or
// a footstep doesn't interrupt one.
pub const pause_reach = 30
const min_speech_blocks = 5

// A knock is 9 dB above any level that's held for a tenth of a second around it, as a vowel's is.
const knock_margin = 8
const hold_blocks = blocks.per_second / 10

// A knock interrupts talk if there's speech in the second before it, and more speech than knocking
// in the two seconds before it.
const talk_reach = blocks.per_second
const knocking_reach = 2 * blocks.per_second

// The mean of the samples' squares, which is at most 2^30.
fn power(block: Measurement) -> i32 { i32(block.energy / block.samples) }

// Takes the higher of the floors before and after each block. Otherwise the hiss next to a muted
// stretch would stand out from it, and pass for speech.
simd fn noise_floors(powers: [i32]) -> List<i32> {
  margin = floor_reach - 1
  var padded = List.filled(powers.size + 2 * margin, i32.max_value())
  padded[margin..margin + powers.size].copy_from(powers)
  least = windows.minimums(padded, floor_reach)
  List.filled_by(powers.size, at => max(least[at], least[at + margin]))
}

pub spec fn powers_of(measured: [Measurement]) -> [Int] {
  claim result.size == measured.size

  measured.map(block => block.energy / max(block.samples, 1))
}

// Whether an even stretch begins at this block.
pub spec fn is_even_from(powers: [Int], first: Int) -> Bool {
  0 <= first <= powers.size - 250 and every a in first..first + 250 {
    every b in first..first + 250 { powers[a] <= 6 * powers[b] }
  }
}

spec fn is_in_even_stretch(powers: [Int], at: Int) -> Bool {
  any first in at - 249..at + 1 { is_even_from(powers, first) }
}

// A silent block is never speech, and nor is one below -20 dBFS in an even stretch.
spec fn may_be_speech(measured: [Measurement], room: Power?, at: Int) -> Bool {
  powers = powers_of(measured)
  0 <= at < measured.size
    and not blocks.is_silent(measured[at], room)
    and (powers[at] >= 32_768 * 32_768 / 100 or not is_in_even_stretch(powers, at))
}

simd fn find_even(powers: [i32]) -> List<Bool> {
  spec exact = powers.map(each => Int(each))
  claim result.size == powers.size
  claim every at, each in result { each == is_in_even_stretch(exact, at) }

  var is_even = List.filled(powers.size, false)
  if powers.size < even_blocks { return is_even }
  quietest = windows.minimums(copy powers, even_blocks)
  minus_loudest = windows.minimums(powers.map(each => -each), even_blocks)

  var end = 0  // Where the latest even stretch ends.
  for at in 0..powers.size {
    invariant end == 0 or (end - 250 < at and is_even_from(exact, end - 250))
    invariant every first in 0..at {
      if is_even_from(exact, first) { first + 250 <= end }
    }

    if at < quietest.size and -Int(minus_loudest[at]) <= even_margin * Int(quietest[at]) {
      end = at + even_blocks
    }

    is_even[at] = at < end
  }

  is_even
}

// How far apart two powers are: the square of their relative difference, or 0 if both are 0.
inline fn change(now: i32, earlier: i32) -> F64 {
  sum = F64(now) + F64(earlier)
  difference = (F64(now) - F64(earlier)) / (if sum == 0.0 { 1.0 } else { sum })
  square = difference * difference
  if square < max_change { square } else { max_change }
}

// For each block, how much more the power has changed over a syllable's slope than in one block.
// Noise changes as much in one block as in several, even a rumble that varies as widely as talk.
// So its swings cancel out, and the extra quarter keeps chance from adding them up.
simd fn swings(powers: [i32]) -> List<F64> {
  first = powers.first() else return []
  var padded = List.filled(syllable_slope, first)
  padded.extend(powers)
  List.filled_by(powers.size, at => {
    now = padded[at + syllable_slope]
    change(now, padded[at]) - 1.25 * change(now, padded[at + syllable_slope - 1])
  })
}

// The total swing in `syllable_reach` blocks, and in half as many. Those that begin at block i are
// at index i + `syllable_reach`, so there are some that begin before the first block.
data SwingTotals { long: List<F64>, short: List<F64> }

// Adds up this many totals side by side. Each takes its terms in order, so it rounds as a plain
// sum does, wherever the list begins.
const lanes = 32

simd fn swing_totals(swing: [F64]) -> SwingTotals {
  count = (syllable_reach + swing.size).round_up(lanes)
  var padded = List.filled(count + syllable_reach, 0.0)
  padded[syllable_reach..syllable_reach + swing.size].copy_from(swing)
  var long = List.filled(count, 0.0), short = List.filled(count, 0.0)
  for first in 0..count by lanes {
    terms = padded[first..first + lanes + syllable_reach]
    var sums = [0.0; lanes]
    for offset in 0..syllable_reach / 2 {
      for k in 0..lanes { sums[k] += terms[offset + k] }
    }

    short[first..first + lanes].copy_from(sums)
    for offset in syllable_reach / 2..syllable_reach {
      for k in 0..lanes { sums[k] += terms[offset + k] }
    }

    long[first..first + lanes].copy_from(sums)
  }

  SwingTotals { long, short }
}

// Asks for swing both before and after the block, so that noise beside talk has none.
inline fn SwingTotals.has_syllables_around(self, at: Size) -> Bool {
  (@long[at] > min_swing)
    & (@long[at + syllable_reach] > min_swing)
    & (@short[at + syllable_reach / 2] > 0.0)
    & (@short[at + syllable_reach] > 0.0)
}

// For each block, the highest power that's held throughout some `hold_blocks` that include it.
simd fn held_powers(powers: [i32]) -> List<i32> {
  margin = hold_blocks - 1
  var held = List.filled(powers.size + 2 * margin, i32(0))
  held[margin..margin + powers.size].copy_from(powers)

  // Each pass widens the windows by a block.
  for _ in 0..margin {
    held = List.filled_by(held.size - 1, at => min(held[at], held[at + 1]))
  }

  for _ in 0..margin {
    held = List.filled_by(held.size - 1, at => max(held[at], held[at + 1]))
  }

  held
}

// Each block's power, the highest that's held around it, and whether it's a knock.
data Levels { powers: List<i32>, held: List<i32>, is_knock: List<Bool> }

fn levels_of(measured: [Measurement]) -> Levels {
  claim result.powers.map(each => Int(each)) == powers_of(measured)

  powers = measured.map(power)
  held = held_powers(powers)
  is_knock = List.filled_by(powers.size, at => Int(powers[at]) > knock_margin * Int(held[at]))
  Levels { powers, held, is_knock }
}

// 1 for each block that stands out from the noise, and 0 for the others. Every test is made for
// every block, since branches on them would be hard to predict.
fn find_speech_or_knocks(measured: [Measurement], room: Power?, levels: Levels) -> List<Int> {
  proved require levels.powers.map(each => Int(each)) == powers_of(measured)
  claim result.size == measured.size
  claim every at, mark in result { mark == 0 or may_be_speech(measured, room, at) }

  Levels { powers, held, is_knock } = levels
  floors = noise_floors(powers)
  is_even = find_even(powers)
  totals = swing_totals(swings(powers))
  without_knocks =
    List.filled_by(powers.size, at => Int(if is_knock[at] { held[at] } else { powers[at] }))

  around = windows.sums(without_knocks, syllable_reach, syllable_reach - 1)
  with_knocks = powers.map(each => Int(each))
  before = windows.sums(with_knocks, syllable_reach - 1, 0)
  after = windows.sums(with_knocks, 0, syllable_reach - 1)
  List.filled_by(measured.size, at => {
    (own, floor) = (Int(powers[at]), Int(floors[at]))
    neighbors = min(at + syllable_reach, measured.size) - max(at - syllable_reach, 0)

    // The mean of both sides leaves out knocks, since one on just one side says nothing about the
    // block. That of the quieter side has them, so a pause between taps isn't taken for talk.
    is_among_syllables = (dip_margin * own * neighbors > around[at])
      & (dip_margin * own * syllable_reach > min(before[at], after[at]))
      & totals.has_syllables_around(at)
    stands_out = ((own > floor_margin * floor) & (held[at] > held_margin * floor))
      | ((own > echo_margin * floor) & is_among_syllables)
    is_above_noise = (own >= loud_power) | (stands_out & (not is_even[at]))
    Int(is_above_noise & (not blocks.is_silent(measured[at], room)))
  })
}

// 1 for each block that counts toward loudness. Speech does, and a knock that interrupts talk
// doesn't. Any other knock does, or its faint echo would be boosted by itself.
fn find_in_average(speech_or_knocks: [Int], speech_only: [Int], levels: Levels) -> List<Int> {
  Levels { powers, is_knock, .. } = levels
  talk = windows.sums(speech_only, talk_reach, 0)

  // The power of speech, less that of knocks. The nearest blocks may be part of the same knock.
  balance = List.filled_by(powers.size, at => {
    (if is_knock[at] { -1 } else { speech_only[at] }) * powers[at]
  })

  recent = windows.sums(balance, knocking_reach, 0)
  nearest = windows.sums(balance, hold_blocks - 1, 0)
  List.filled_by(powers.size, at => {
    follows_talk = talk[at] >= min_speech_blocks and recent[at] > nearest[at]
    if follows_talk { speech_only[at] } else { speech_or_knocks[at] }
  })
}

// Whether some block within 0.6 s of this one may be speech.
pub spec fn has_sound_near(measured: [Measurement], room: Power?, at: Int) -> Bool {
  any other in at - 30..at + 31 { may_be_speech(measured, room, other) }
}

// What the rules find about each block. `nearby_speech` counts the blocks of speech within
// `pause_reach`, and `in_average` is 1 if the block's power counts toward loudness, and else 0.
pub data Findings { powers: List<i32>, nearby_speech: List<Int>, in_average: List<Int> }

pub inline fn Findings.is_in_pause(self, at: Size) -> Bool {
  @nearby_speech[at] < min_speech_blocks
}

// What's found about a block depends only on the blocks within this reach.
pub const reach = knocking_reach + max(syllable_reach + syllable_slope, even_blocks - 1)

// `room` is the room's power, if that was measured.
pub fn find(measured: [Measurement], room: Power?) -> Findings {
  claim result.nearby_speech.size == measured.size
  claim every at, count in result.nearby_speech { count == 0 or has_sound_near(measured, room, at) }

  levels = levels_of(measured)
  speech_or_knocks = find_speech_or_knocks(measured, room, levels)
  speech_only =
    List.filled_by(measured.size, at => if levels.is_knock[at] { 0 } else { speech_or_knocks[at] })

  nearby = windows.nearby_sums(speech_only, pause_reach)
  prove every at in 0..measured.size { nearby[at] == 0 or has_sound_near(measured, room, at) } by {
    if not has_sound_near(measured, room, at) {
      sum_bounds(
        windows.window_of(speech_only, at - pause_reach, at + pause_reach + 1),
        each => each,
        0,
        0,
      )
    }
  }

  in_average = find_in_average(speech_or_knocks, speech_only, levels)
  Findings { powers: take levels.powers, nearby_speech: nearby, in_average }
}
