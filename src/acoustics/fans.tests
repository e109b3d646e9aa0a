// How deeply noise may throb, as a fan's does, before it passes for talk.
import math { pi }
import random { Rng }
import ./gains { boosts, range }
import ./sounds { Noise, ThrobsPerMinute, at_level, dry_talk, hiss, mix_in, second, throbbing }

// The highest boost for a recording of nothing but throbbing noise.
fn boost_of_throbbing(
  seed: u32,
  noise: Noise,
  depth: F64,
  per_minute: ThrobsPerMinute,
  length: Duration,
) -> F64 {
  var rng = random.new(seed)
  sound = throbbing(noise.sound(edit rng, length.ms() * second / 1000, -44), depth, per_minute)
  range(boosts(sound, second), 0s, length).1
}

const too_short_to_be_even = 4980ms

test "noise that throbs by half a decibel gets no boost" (
  seed: u32,
  noise: Noise,
  per_minute: ThrobsPerMinute,
) {
  for length in [too_short_to_be_even, 26s] {
    expect boost_of_throbbing(seed, noise, 0.5, per_minute, length) <= 0.0
  }
}

test "hiss can throb by 1 dB unboosted, or by 5 dB if it lasts five seconds" {
  per_minute = each(240, 300)
  expect boost_of_throbbing(1, :hiss, 1.0, per_minute, too_short_to_be_even) <= 0.0
  expect boost_of_throbbing(1, :hiss, each(1.0, 2.0, 5.0), per_minute, each(5s, 26s)) <= 0.0
}

// This isn't wanted. It keeps the limits in README.md true.
test "hiss passes for talk if it throbs by 7 dB, or by 2 dB for under five seconds" {
  per_minute = each(240, 300)
  expect boost_of_throbbing(1, :hiss, 7.0, per_minute, 26s) > 15.0
  expect boost_of_throbbing(1, :hiss, 2.0, per_minute, too_short_to_be_even) > 10.0
}

// The boosts for 8 s of talk at -30 dBFS at each end of a fan's sound, which is at -45 dBFS.
fn boosts_under_fan(edit rng: Rng, fan: [F64]) -> List<F64> {
  var sound = at_level(fan, -45)
  for start in [0, sound.size - 8 * second] {
    mix_in(edit sound, start, at_level(dry_talk(edit rng, 8 * second), -30))
  }

  boosts(sound, second)
}

test "a pause under a ceiling fan, or between two fans that beat, gets no boost" {
  var rng = random.new(1)
  ceiling_fan = throbbing(hiss(edit rng, 46 * second), 5.0, 240)
  two_fans = List.filled_by(46 * second, at => {
    turns = 2.0 * pi * F64(at) / F64(second)
    (118.0 * turns).sin() + 0.316 * (120.0 * turns).sin()
  })

  for fan in [ceiling_fan, two_fans] {
    gains = boosts_under_fan(edit rng, fan)
    expect range(gains, 8600ms, 37_400ms).1 <= 0.0
    expect range(gains, 1s, 7s).0 > 5.0 and range(gains, 39s, 45s).0 > 5.0
  }
}
