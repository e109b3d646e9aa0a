// Talk keeps its boost in halls that echo, within the limits that README.md gives.
import random
import /src/demo
import /src/pcm
import ./fourier { convolve }
import ./gains { boosts, range }
import ./sounds {
  EchoMs, Headroom, Noise, TalkDbfs, at_level, hall_response, hall_talk, hiss, mix_in, second,
}

test "the demo's talk keeps its boost from across a hall" {
  set_time_limit(120s)
  rate = 44_100
  var file = List<u8>(), talk = List<F64>()
  demo.generate(u16(rate), 250 * rate, 1, bytes => file.extend(bytes))
  for minute in 0..5 {
    for at in 0..8 * rate {
      talk.push(F64(pcm.sample(file[44..], 60 * minute * rate + at)))
    }
  }

  for echo_ms in [1500, 1000] {
    var rng = random.new(1)
    var sound = at_level(hiss(edit rng, 60 * rate), -62)
    response = hall_response(edit rng, echo_ms * rate / 1000, 10)
    mix_in(edit sound, 10 * rate, at_level(convolve(talk, response), -38))

    gains = boosts(sound, u16(rate))
    (lowest, highest) = range(gains, 11s, 49s)
    expect lowest > 10.0 and highest < 20.0
    expect range(gains, 0s, 9s).1 <= 0.0 and range(gains, 52s, 60s).1 <= 0.0
  }
}

// The lowest and the highest boost in the midst of a passage: 14 s of talk, with 3 s of the noise
// alone on each side.
fn boosts_of_passage(
  seed: u32,
  echo_ms: EchoMs,
  level: TalkDbfs,
  noise: Noise,
  headroom: Headroom,
  pace: Size = 100,
) -> (F64, F64) {
  var rng = random.new(seed)
  var sound = noise.sound(edit rng, 20 * second, level - headroom)
  mix_in(edit sound, 3 * second, hall_talk(edit rng, 14 * second, echo_ms, level, pace))
  range(boosts(sound, second), 4s, 16s)
}

fn expect_boost(seed: u32, echo_ms: EchoMs, level: TalkDbfs, noise: Noise, headroom: Headroom) {
  // That's what the talk needs on average. Its weaker stretches rightly get a few dB more.
  needed = F64(-20 - level)
  (lowest, highest) = boosts_of_passage(seed, echo_ms, level, noise, headroom)
  expect needed - 8.0 < lowest and highest < needed + 5.0
}

test "steady talk keeps its boost, whatever the echo and the noise" (
  seed: u32,
  echo_ms: EchoMs,
  level: TalkDbfs,
  noise: Noise,
  headroom: Headroom,
) {
  expect_boost(seed, echo_ms, level, noise, headroom)
}

test "talk keeps its boost at the longest echo and the loudest noise" {
  expect_boost(each(1, 2, 3), 1500, -38, each(Noise.hiss, :hum(true), :rumble(300)), 12)
}

test "talk that's barely above a hum or a rumble keeps its boost" {
  expect_boost(4, 1498, -37, :rumble(300), 12)
  expect_boost(24_000, 1186, -34, :hum(true), 12)
}

test "a run of weak syllables among strong ones keeps its boost" {
  expect_boost(8, 6, -32, :hiss, 12)
}

// This isn't wanted. It keeps the limits in README.md true.
test "talk that's just 12 dB above the noise now and then loses its boost" {
  (seed, echo_ms, noise) = each((177, 5, Noise.hiss), (60, 1500, Noise.rumble(300)))
  expect boosts_of_passage(u32(seed), echo_ms, -34, noise, 12).0 < 6.0
}

// This isn't wanted either. README.md's table counts such passages, for the seeds 0 to 199. The
// talk is due 18 dB.
test "fast talk that echoes can lose all the boost that it keeps at the demo's pace" {
  (seed, pace, echo_ms) =
    each((u32(73), 118, 1250), (187, 150, 1500), (125, 150, 1000), (86, 175, 750), (171, 200, 500))

  expect boosts_of_passage(seed, echo_ms, -38, :hiss, 24, pace).0 <= 0.0
  expect boosts_of_passage(seed, echo_ms, -38, :hiss, 24).0 > 10.0
}
