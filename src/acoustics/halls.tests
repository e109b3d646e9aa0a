// Levels made-up talk in halls that echo, from the samples to the planned gains.
import math { pi }
import random { Rng }
import /src/blocks
import /src/demo
import /src/pcm
import ./fourier { convolve }
import ./gains { boosts, range }
import ./sounds {
  EchoMs, Headroom, KnockMs, Noise, TalkDbfs, ThrobsPerMinute, at_level, dry_talk, hall_response,
  hall_talk, hiss, knock, mix_in, second, throbbing,
}

test "the demo's talk keeps its boost from across a hall" {
  set_time_limit(120s)
  rate = 44_100
  var file = List<u8>(), talk = List<F64>()
  demo.generate(u16(rate), 250 * rate, 1, bytes => file.extend(bytes))
  for minute in 0..5 {
    for at in 0..8 * rate {
      talk.push(F64(pcm.sample(file[44..], 60 * minute * rate + at)))
    }
  }

  for echo_ms in [1500, 1000] {
    var rng = random.new(1)
    var sound = at_level(hiss(edit rng, 60 * rate), -62)
    response = hall_response(edit rng, echo_ms * rate / 1000, 10)
    mix_in(edit sound, 10 * rate, at_level(convolve(talk, response), -38))

    gains = boosts(sound, u16(rate))
    (lowest, highest) = range(gains, 11s, 49s)
    expect lowest > 10.0 and highest < 20.0
    expect range(gains, 0s, 9s).1 <= 0.0 and range(gains, 52s, 60s).1 <= 0.0
  }
}

fn expect_boost(seed: u32, echo_ms: EchoMs, level: TalkDbfs, noise: Noise, headroom: Headroom) {
  var rng = random.new(seed)
  var sound = noise.sound(edit rng, 20 * second, level - headroom)
  mix_in(edit sound, 3 * second, hall_talk(edit rng, 14 * second, echo_ms, level))

  // That's what the talk needs on average. Its weaker stretches rightly get a few dB more.
  needed = F64(-20 - level)
  (lowest, highest) = range(boosts(sound, second), 4s, 16s)
  expect needed - 8.0 < lowest and highest < needed + 5.0
}

test "steady talk keeps its boost, whatever the echo and the noise" (
  seed: u32,
  echo_ms: EchoMs,
  level: TalkDbfs,
  noise: Noise,
  headroom: Headroom,
) {
  expect_boost(seed, echo_ms, level, noise, headroom)
}

test "talk keeps its boost at the longest echo and the loudest noise" {
  expect_boost(each(1, 2, 3), 1500, -38, each(Noise.hiss, :hum(true), :rumble(300)), 12)
}

test "talk that's barely above a hum or a rumble keeps its boost" {
  expect_boost(4, 1498, -37, :rumble(300), 12)
  expect_boost(24_000, 1186, -34, :hum(true), 12)
}

test "a run of weak syllables among strong ones keeps its boost" {
  expect_boost(8, 6, -32, :hiss, 12)
}

// This isn't wanted. It keeps the limits in README.md true.
test "talk that's just 12 dB above the noise now and then loses its boost" {
  (seed, echo_ms, noise) = each((177, 5, Noise.hiss), (60, 1500, Noise.rumble(300)))
  var rng = random.new(seed)
  var sound = noise.sound(edit rng, 20 * second, -46)
  mix_in(edit sound, 3 * second, hall_talk(edit rng, 14 * second, echo_ms, -34))
  expect range(boosts(sound, second), 4s, 16s).0 < 6.0
}

// The lowest boost of talk that's due 18 dB, and is 24 dB above the hiss. Its pace is this
// percentage of the voice's own, which is 3.8 syllables a second.
fn lowest_boost_at_pace(seed: u32, percent: Size, echo_ms: EchoMs) -> F64 {
  var rng = random.new(seed)
  var sound = Noise.hiss.sound(edit rng, 20 * second, -62)
  response = hall_response(edit rng, echo_ms * second / 1000, 10)
  spoken = dry_talk(edit rng, 14 * second * percent / 100)
  talk = List.filled_by(14 * second, at => spoken[at * percent / 100])
  mix_in(edit sound, 3 * second, at_level(convolve(talk, response), -38))
  range(boosts(sound, second), 4s, 16s).0
}

// Nor is this. README.md's table counts such passages, for the seeds 0 to 199.
test "fast talk that echoes can lose all the boost that it keeps at the demo's pace" {
  (seed, percent, echo_ms) =
    each((u32(73), 118, 1250), (187, 150, 1500), (125, 150, 1000), (86, 175, 750), (171, 200, 500))

  expect lowest_boost_at_pace(seed, percent, echo_ms) <= 0.0
  expect lowest_boost_at_pace(seed, 100, echo_ms) > 10.0
}

test "a knock on the microphone doesn't take the boost from the talk around it" {
  var rng = random.new(1)
  var sound = at_level(dry_talk(edit rng, 10 * second), -40)
  mix_in(edit sound, 5 * second, knock(edit rng, 20, -6))

  // The gain needs 0.4 s to ease down to the knock's peak, and as long to come back.
  gains = boosts(sound, second)
  expect range(gains, 1s, 4600ms).0 > 15.0 and range(gains, 5420ms, 9s).0 > 15.0
}

// Tries a knock of every loudness, and compares the gains with those of the undisturbed talk.
fn expect_boost_around_knocks(seed: u32, echo_ms: EchoMs, level: TalkDbfs, length_ms: KnockMs) {
  var rng = random.new(seed)
  talk = hall_talk(edit rng, 8 * second, echo_ms, level)
  undisturbed = boosts(talk, second)
  start = rng.between(3 * second, 5 * second)
  for knock_level in level..=0 {
    var sound = copy talk
    mix_in(edit sound, start, knock(edit rng, length_ms, knock_level))
    for at, boost in boosts(sound, second) {
      since = at * 1s / blocks.per_second - start * 1s / second
      if since < -500ms or since > 500ms + length_ms * 1ms { expect boost > undisturbed[at] - 5.0 }
    }
  }
}

test "talk keeps its boost half a second from any knock" (
  seed: u32,
  echo_ms: EchoMs,
  level: TalkDbfs,
  length_ms: KnockMs,
) {
  expect_boost_around_knocks(seed, echo_ms, level, length_ms)
}

test "faint talk at the longest echo keeps its boost half a second from any knock" {
  expect_boost_around_knocks(each(1, 2, 3), 1500, -42, each(1, 20, 60))
}

type PauseSeconds = Int where 3 <= it <= 6

fn expect_no_boost_in_pause(
  seed: u32,
  echo_ms: EchoMs,
  level: TalkDbfs,
  noise: Noise,
  headroom: Headroom,
  seconds: PauseSeconds,
) {
  var rng = random.new(seed)
  talk = hall_talk(edit rng, 4 * second, echo_ms, level)

  var sound = noise.sound(edit rng, (10 + seconds) * second, level - headroom)
  for start in [0, 4 + seconds] { mix_in(edit sound, start * second, talk) }

  // The echo takes half its time to sink into the quietest noise. The boost outlasts speech by
  // 0.6 s, and begins that long before it.
  (from, to) = (4700ms + echo_ms * 1ms / 2, 3300ms + seconds * 1s)
  expect range(boosts(sound, second), from, to).1 <= 0.0
}

test "a pause in the talk gets no boost, whatever the level, the echo and the noise" (
  seed: u32,
  echo_ms: EchoMs,
  level: TalkDbfs,
  noise: Noise,
  headroom: Headroom,
  seconds: PauseSeconds,
) {
  expect_no_boost_in_pause(seed, echo_ms, level, noise, headroom, seconds)
}

test "a pause gets no boost at the loudest noise, for talk of every level" {
  expect_no_boost_in_pause(1, 3, each(-42..=-10), each(Noise.hiss, :hum(true), :rumble(300)), 12, 4)
}

test "a short pause that rumbles gets no boost" {
  expect_no_boost_in_pause(3, 3, -32, :rumble(300), 12, 3)
}

test "a pause in a loud recording gets no boost" {
  expect_no_boost_in_pause(1, 3, -15, :hiss, 14, 6)
}

// What may happen to the noise of an empty room.
type Event = nothing | click | muted | comes_on | fades_in | runs_briefly

// The factor by which the event scales the noise, this many samples after it begins.
fn Event.factor(self, since: Int) -> F64 {
  match self {
    :nothing => 1.0
    :click => if 0 <= since < second / 25 { 10.0 } else { 1.0 }
    :muted => if 0 <= since < second { 0.0 } else { 1.0 }
    :comes_on => F64(Int(since >= 0))
    :fades_in => (F64(since) / F64(2 * second)).clamp(0.0, 1.0)
    :runs_briefly => F64(Int(0 <= since < 3 * second))
  }
}

type NoiseDbfs = Int where -50 <= it <= -10

test "an empty room gets no boost, whatever its noise does" (
  seed: u32,
  noise: Noise,
  level: NoiseDbfs,
  event: Event,
) {
  var rng = random.new(seed)
  var sound = noise.sound(edit rng, 12 * second, level)
  start = rng.between(3 * second, 5 * second)
  for at in 0..sound.size { sound[at] *= event.factor(at - start) }
  if event is not :muted {
    mix_in(edit sound, 0, Noise.hiss.sound(edit rng, 12 * second, -62))
  }

  expect range(boosts(sound, second), 0s, 12s).1 <= 0.0
}

type TapGapMs = Int where 250 <= it <= 1000

// The highest boost for 8 s of noise with taps in it, as of chalk on a board.
fn boost_of_tapping(
  seed: u32,
  noise: Noise,
  length_ms: KnockMs,
  gap_ms: TapGapMs,
  level: Int,
) -> F64 {
  var rng = random.new(seed)
  var sound = noise.sound(edit rng, 8 * second, -56), start = second
  while start < 7 * second {
    mix_in(edit sound, start, knock(edit rng, length_ms, level))
    start += (length_ms + gap_ms) * second / 1000
  }

  range(boosts(sound, second), 0s, 8s).1
}

test "a pause for writing on the board gets no boost" {
  expect boost_of_tapping(1, :hiss, 25, 300, -35) <= 0.0
  expect boost_of_tapping(0, :hiss, 2, 251, -38) <= 0.0
}

type KnockDbfs = Int where -40 <= it <= 0

test "an empty room gets no boost, whatever taps in it" (
  seed: u32,
  noise: Noise,
  length_ms: KnockMs,
  gap_ms: TapGapMs,
  level: KnockDbfs,
) {
  expect boost_of_tapping(seed, noise, length_ms, gap_ms, level) <= 0.0
}

// The highest boost for a recording of nothing but throbbing noise.
fn boost_of_throbbing(
  seed: u32,
  noise: Noise,
  depth: F64,
  per_minute: ThrobsPerMinute,
  length: Duration,
) -> F64 {
  var rng = random.new(seed)
  sound = throbbing(noise.sound(edit rng, length.ms() * second / 1000, -44), depth, per_minute)
  range(boosts(sound, second), 0s, length).1
}

const too_short_to_be_even = 4980ms

test "noise that throbs by half a decibel gets no boost" (
  seed: u32,
  noise: Noise,
  per_minute: ThrobsPerMinute,
) {
  for length in [too_short_to_be_even, 26s] {
    expect boost_of_throbbing(seed, noise, 0.5, per_minute, length) <= 0.0
  }
}

test "hiss can throb by 1 dB unboosted, or by 5 dB if it lasts five seconds" {
  per_minute = each(240, 300)
  expect boost_of_throbbing(1, :hiss, 1.0, per_minute, too_short_to_be_even) <= 0.0
  expect boost_of_throbbing(1, :hiss, each(1.0, 2.0, 5.0), per_minute, each(5s, 26s)) <= 0.0
}

// This isn't wanted. It keeps the limits in README.md true.
test "hiss passes for talk if it throbs by 7 dB, or by 2 dB for under five seconds" {
  per_minute = each(240, 300)
  expect boost_of_throbbing(1, :hiss, 7.0, per_minute, 26s) > 15.0
  expect boost_of_throbbing(1, :hiss, 2.0, per_minute, too_short_to_be_even) > 10.0
}

// The boosts for 8 s of talk at -30 dBFS at each end of a fan's sound, which is at -45 dBFS.
fn boosts_under_fan(edit rng: Rng, fan: [F64]) -> List<F64> {
  var sound = at_level(fan, -45)
  for start in [0, sound.size - 8 * second] {
    mix_in(edit sound, start, at_level(dry_talk(edit rng, 8 * second), -30))
  }

  boosts(sound, second)
}

test "a pause under a ceiling fan, or between two fans that beat, gets no boost" {
  var rng = random.new(1)
  ceiling_fan = throbbing(hiss(edit rng, 46 * second), 5.0, 240)
  two_fans = List.filled_by(46 * second, at => {
    turns = 2.0 * pi * F64(at) / F64(second)
    (118.0 * turns).sin() + 0.316 * (120.0 * turns).sin()
  })

  for fan in [ceiling_fan, two_fans] {
    gains = boosts_under_fan(edit rng, fan)
    expect range(gains, 8600ms, 37_400ms).1 <= 0.0
    expect range(gains, 1s, 7s).0 > 5.0 and range(gains, 39s, 45s).0 > 5.0
  }
}
