import random
import ./drawn
import ./plain

// Blocks of a steady sound, which is audible if it's above 100.
fn steady(count: Size, rms: pcm.Magnitude) -> List<Measurement> {
  audible = if rms > 100 { 20 } else { 0 }
  List.filled(count, Measurement { samples: 20, energy: 20 * rms * rms, peak: rms, audible })
}

// Each word is ten blocks, of which the last two are a gap.
fn words(count: Size, rms: pcm.Magnitude, noise: pcm.Magnitude) -> List<Measurement> {
  List.filled(count, steady(8, rms) + steady(2, noise)).flat_map(word => copy word)
}

fn is_all_pause(measured: [Measurement]) -> Bool { loudness(measured).all(each => each is none) }

test "the gaps between words don't lower the loudness of speech" {
  expect loudness(words(20, 500, each(0, 20, 150)))[100] == 250_000.0
}

test "loudness follows a change within two seconds" {
  levels = loudness(words(20, 300, 0) + words(20, 3000, 0))
  expect levels[100] == 90_000.0
  expect levels[300] == 9_000_000.0
}

test "hiss is a pause, even above the silence threshold or next to a muted stretch" {
  expect is_all_pause(steady(200, each(0, 50, 500)))
  expect is_all_pause(steady(200, 0) + steady(200, 500) + steady(200, 0))
}

test "a click or a murmur below the silence threshold doesn't interrupt a pause" {
  expect is_all_pause(steady(100, 20) + steady(4, 9000) + steady(100, 20))
  expect is_all_pause(words(20, 90, 1))
}

test "a knock counts toward the loudness of its own echo, and not toward that of talk" {
  (knock, talk) = (steady(1, 9000), words(10, 300, 20))
  expect loudness(talk + knock + talk)[100] == 90_000.0
  echoing = loudness(steady(100, 20) + knock + steady(6, 300) + steady(100, 20))
  expect echoing[100] is some(power) and power > 9000.0 * 9000.0 / 8.0
}

test "footsteps aren't knocks in the talk that their own echoes make" {
  step = steady(1, 9000) + steady(6, 300) + steady(each(5..120), 20)
  for level in loudness(steady(100, 20) + List.filled(6, step).flatten()) {
    if level is some(power) { expect power > 9000.0 * 9000.0 / 8.0 }
  }
}

test "steady sound is leveled from -20 dBFS up" {
  expect loudness(steady(200, 3277))[100] == 3277.0 * 3277.0
  expect is_all_pause(steady(200, 3276))
}

// Sound that moves between two levels five times a second.
fn throbbing(count: Size, high: pcm.Magnitude, low: pcm.Magnitude) -> List<Measurement> {
  List.filled(count, steady(5, high) + steady(5, low)).flat_map(beat => copy beat)
}

test "sound that rises and falls like syllables is speech, if that's by more than 3 dB" {
  expect loudness(throbbing(24, 430, 300))[120] == 430.0 * 430.0
  expect is_all_pause(throbbing(24, 420, 300))
}

test "a short pause isn't speech, even if its noise throbs as the talk around it does" {
  talk = words(20, 900, 200)
  expect loudness(talk + throbbing(8, 250, 150) + talk)[240] is none
}

// No block has more power than one of nothing but the lowest sample.
type WholePower = Int where 0 <= it <= pcm.full_scale * pcm.full_scale

test "one step in the noise has less swing than syllables" (before: WholePower, after: WholePower) {
  expect swings(List.filled(10, i32(before)) + List.filled(10, i32(after))).sum() < min_swing
}

test "the totals of swing round exactly as plain sums do" (powers: List<WholePower>) {
  swing = swings(List.filled(9, powers).flatten().map(each => i32(each)))
  totals = swing_totals(swing)
  for at in 0..swing.size {
    expect totals.long[at] == swing[..at].last_items(100).sum()
    expect totals.long[at + 100] == swing[at..].first_items(100).sum()
    expect totals.short[at + 50] == swing[..at].last_items(50).sum()
    expect totals.short[at + 100] == swing[at..].first_items(50).sum()
  }
}

test "loudness is exactly that of the plain rule, for blocks of any power" (
  powers: List<WholePower>,
) {
  measured =
    powers.flat_map(energy => List.filled(3, Measurement { samples: 1, energy, audible: 1 }))
  expect loudness(measured) == plain.loudness(measured)
}

fn followed(measured: [Measurement], batch: Size, room: Power? = none) -> List<F64?> {
  var follower = Follower(batch, room), judged = List<Judged>()
  for block in measured { judged.append(follower.add(block)) }
  judged.append(follower.finish())
  judged.map(block => block.loudness)
}

type DrawnBlocks = Int where 1 <= it <= 1500
type Batch = Int where 10 <= it <= 600

test "loudness is exactly that of the plain rule, in batches of any size" (
  seed: u32,
  size: DrawnBlocks,
  batch: Batch,
) {
  measured = drawn.measured(seed, size)
  expect followed(measured, batch) == plain.loudness(measured)
}

test "a block's loudness is the same at either edge of a batch" {
  measured = drawn.measured(each(1, 2, 3), 700)
  expect followed(measured, 1) == plain.loudness(measured)
}

// Block 164 has just enough swing before it to be speech, thanks to the step down after block 59.
// It's the furthest speech that counts toward block 244's loudness.
test "a batch keeps the furthest block whose swing can decide what's speech" {
  rest = steady(94, 200) + steady(16, 400) + steady(5, 200) + throbbing(40, 500, 200)
  measured = steady(60, 400) + rest
  expect plain.loudness(measured)[244] != plain.loudness(rest)[244 - 60]
  expect followed(measured, 1) == plain.loudness(measured)
}

// The speech needs block 164 to outweigh the knock at 200, and so to leave out the one at 264.
fn talk_that_just_outweighs_a_knock() -> List<Measurement> {
  var measured = steady(60, 400) + steady(94, 200) + steady(16, 400) + steady(5, 200)
  measured.append(throbbing(60, 500, 200))
  for at in 0..330 {
    if at is not 164 | 200 | 255..=259 | 264 { measured[at].audible = 0 }
  }

  measured[200].energy = 20 * (5 * 500 * 500 + 1)
  measured[199].energy = 20 * 200 * 200
  measured[264].energy = 20 * 9000 * 9000
  measured
}

test "a batch keeps the furthest block whose swing can decide whether a knock interrupts talk" {
  measured = talk_that_just_outweighs_a_knock()
  expect plain.loudness(measured)[344] != plain.loudness(measured[60..])[344 - 60]
  expect followed(measured, 1) == plain.loudness(measured)
}

// Here that block 164 is block 249, the last of an even stretch.
test "a batch keeps the furthest block that can complete an even stretch" {
  var measured = steady(85, 400) + talk_that_just_outweighs_a_knock()
  measured[250].energy = 20 * 500 * 500
  expect plain.loudness(measured)[429] != plain.loudness(measured[1..])[429 - 1]
  expect followed(measured, 1) == plain.loudness(measured)
}

// Six times the highest of these is just under -20 dBFS.
type TroughPower = Int where 1 <= it <= 1_789_569
type EvenBlocks = Int where 250 <= it <= 700
type HoldBlocks = Int where 1 <= it <= 50

// Audible noise that jumps among powers from `trough` to six times that, and often to those two.
fn even_noise(
  seed: u32,
  trough: TroughPower,
  size: Size,
  max_hold: HoldBlocks,
) -> List<Measurement> {
  var rng = random.new(seed), noise = List<Measurement>()
  while noise.size < size {
    energy = [trough, 6 * trough, rng.between(trough, 6 * trough)][rng.below(3)]
    noise.grow_by(rng.between(1, max_hold), Measurement { samples: 1, energy, audible: 1 })
  }

  noise.truncate(size)
  noise
}

type NeighborBlocks = Int where 0 <= it <= 400

test "five even seconds are a pause, however they throb and whatever is around them" (
  seed: u32,
  trough: TroughPower,
  size: EvenBlocks,
  max_hold: HoldBlocks,
  before: NeighborBlocks,
  after: NeighborBlocks,
  batch: Batch,
) {
  lecture = drawn.measured(seed, 800)
  measured = lecture[..before] + even_noise(seed, trough, size, max_hold) + lecture[800 - after..]
  (from, to) = (if before == 0 { 0 } else { 30 }, if after == 0 { size } else { size - 30 })
  for level in followed(measured, batch)[before + from..before + to] { expect level is none }
}

test "an even stretch has at least 250 blocks, within a factor of six" {
  var noise = throbbing(25, 600, 300)
  noise[2].energy = 20 * 6 * 300 * 300
  expect is_all_pause(noise)
  expect not is_all_pause(noise[..249]) and not is_all_pause(noise[1..])

  noise[each(0, 124, 249)].energy = 20 * (6 * 300 * 300 + 1)
  expect not is_all_pause(noise)
}

test "an even stretch's blocks of -20 dBFS or more are still leveled" {
  expect loudness(throbbing(40, 3277, 2000))[200] == 3277.0 * 3277.0
  expect is_all_pause(throbbing(40, 3276, 2000))
}

fn room_of(rms: pcm.Magnitude) -> Power { Power { energy: 20 * rms * rms, samples: 20 } }

test "the room's power decides what's too faint for speech, in place of the threshold" {
  expect loudness(words(20, 90, 1), room_of(44))[100] == 90.0 * 90.0
  expect loudness(words(20, each(90, 500, 9000), 1), room_of(4500)).all(each => each is none)
}

type RoomRms = Int where 1 <= it <= 4000

test "loudness is that of the plain rule in any room, and none far from louder sound" (
  seed: u32,
  size: DrawnBlocks,
  batch: Batch,
  rms: RoomRms,
) {
  measured = drawn.measured(seed, size)
  levels = followed(measured, batch, room_of(rms))
  expect levels == plain.loudness(measured, room_of(rms))
  for at, level in levels {
    near = measured[max(at - 30, 0)..min(at + 31, size)]
    expect level is none or near.any(block => block.energy > 4 * rms * rms * block.samples)
  }
}
