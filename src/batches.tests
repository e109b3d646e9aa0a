import random
import ./drawn
import ./plain
import ./sketches { room_of, steady, throbbing }

fn followed(measured: [Measurement], batch: Size, room: Power? = none) -> List<F64?> {
  var follower = Follower(batch, room), judged = List<Judged>()
  for block in measured { judged.append(follower.add(block)) }
  judged.append(follower.finish())
  judged.map(block => block.loudness)
}

type DrawnBlocks = Int where 1 <= it <= 1500
type Batch = Int where 10 <= it <= 600
type RoomRms = Int where 1 <= it <= 4000

test "loudness is exactly that of the plain rule, in batches of any size" (
  seed: u32,
  size: DrawnBlocks,
  batch: Batch,
) {
  measured = drawn.measured(seed, size)
  expect followed(measured, batch) == plain.loudness(measured)
}

test "loudness is that of the plain rule in any room, and none far from louder sound" (
  seed: u32,
  size: DrawnBlocks,
  batch: Batch,
  rms: RoomRms,
) {
  measured = drawn.measured(seed, size)
  levels = followed(measured, batch, room_of(rms))
  expect levels == plain.loudness(measured, room_of(rms))
  for at, level in levels {
    near = measured[max(at - 30, 0)..min(at + 31, size)]
    expect level is none or near.any(block => block.energy > 4 * rms * rms * block.samples)
  }
}

test "a block's loudness is the same at either edge of a batch" {
  measured = drawn.measured(each(1, 2, 3), 700)
  expect followed(measured, 1) == plain.loudness(measured)
}

// Block 164 has just enough swing before it to be speech, thanks to the step down after block 59.
// It's the furthest speech that counts toward block 244's loudness.
test "a batch keeps the furthest block whose swing can decide what's speech" {
  rest = steady(94, 200) + steady(16, 400) + steady(5, 200) + throbbing(40, 500, 200)
  measured = steady(60, 400) + rest
  expect plain.loudness(measured)[244] != plain.loudness(rest)[244 - 60]
  expect followed(measured, 1) == plain.loudness(measured)
}

// The speech needs block 164 to outweigh the knock at 200, and so to leave out the one at 264.
fn talk_that_just_outweighs_a_knock() -> List<Measurement> {
  var measured = steady(60, 400) + steady(94, 200) + steady(16, 400) + steady(5, 200)
  measured.append(throbbing(60, 500, 200))
  for at in 0..330 {
    if at is not 164 | 200 | 255..=259 | 264 { measured[at].audible = 0 }
  }

  measured[200].energy = 20 * (5 * 500 * 500 + 1)
  measured[199].energy = 20 * 200 * 200
  measured[264].energy = 20 * 9000 * 9000
  measured
}

test "a batch keeps the furthest block whose swing can decide whether a knock interrupts talk" {
  measured = talk_that_just_outweighs_a_knock()
  expect plain.loudness(measured)[344] != plain.loudness(measured[60..])[344 - 60]
  expect followed(measured, 1) == plain.loudness(measured)
}

// Here that block 164 is block 249, the last of an even stretch.
test "a batch keeps the furthest block that can complete an even stretch" {
  var measured = steady(85, 400) + talk_that_just_outweighs_a_knock()
  measured[250].energy = 20 * 500 * 500
  expect plain.loudness(measured)[429] != plain.loudness(measured[1..])[429 - 1]
  expect followed(measured, 1) == plain.loudness(measured)
}

// Six times the highest of these is just under -20 dBFS.
type TroughPower = Int where 1 <= it <= 1_789_569
type EvenBlocks = Int where 250 <= it <= 700
type HoldBlocks = Int where 1 <= it <= 50

// Audible noise that jumps among powers from `trough` to six times that, and often to those two.
fn even_noise(
  seed: u32,
  trough: TroughPower,
  size: Size,
  max_hold: HoldBlocks,
) -> List<Measurement> {
  var rng = random.new(seed), noise = List<Measurement>()
  while noise.size < size {
    energy = [trough, 6 * trough, rng.between(trough, 6 * trough)][rng.below(3)]
    noise.grow_by(rng.between(1, max_hold), Measurement { samples: 1, energy, audible: 1 })
  }

  noise.truncate(size)
  noise
}

type NeighborBlocks = Int where 0 <= it <= 400

test "five even seconds are a pause, however they throb and whatever is around them" (
  seed: u32,
  trough: TroughPower,
  size: EvenBlocks,
  max_hold: HoldBlocks,
  before: NeighborBlocks,
  after: NeighborBlocks,
  batch: Batch,
) {
  lecture = drawn.measured(seed, 800)
  measured = lecture[..before] + even_noise(seed, trough, size, max_hold) + lecture[800 - after..]
  (from, to) = (if before == 0 { 0 } else { 30 }, if after == 0 { size } else { size - 30 })
  for level in followed(measured, batch)[before + from..before + to] { expect level is none }
}
