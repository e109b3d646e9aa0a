// Knocks don't take the boost from talk, and taps don't earn one for a pause.
import random
import /src/blocks
import ./gains { boosts, range }
import ./sounds {
  EchoMs, KnockMs, Noise, TalkDbfs, at_level, dry_talk, hall_talk, knock, mix_in, second,
}

test "a knock on the microphone doesn't take the boost from the talk around it" {
  var rng = random.new(1)
  var sound = at_level(dry_talk(edit rng, 10 * second), -40)
  mix_in(edit sound, 5 * second, knock(edit rng, 20, -6))

  // The gain needs 0.4 s to ease down to the knock's peak, and as long to come back.
  gains = boosts(sound, second)
  expect range(gains, 1s, 4600ms).0 > 15.0 and range(gains, 5420ms, 9s).0 > 15.0
}

// Tries a knock of every loudness, and compares the gains with those of the undisturbed talk.
fn expect_boost_around_knocks(seed: u32, echo_ms: EchoMs, level: TalkDbfs, length_ms: KnockMs) {
  var rng = random.new(seed)
  talk = hall_talk(edit rng, 8 * second, echo_ms, level)
  undisturbed = boosts(talk, second)
  start = rng.between(3 * second, 5 * second)
  for knock_level in level..=0 {
    var sound = copy talk
    mix_in(edit sound, start, knock(edit rng, length_ms, knock_level))
    for at, boost in boosts(sound, second) {
      since = at * 1s / blocks.per_second - start * 1s / second
      if since < -500ms or since > 500ms + length_ms * 1ms { expect boost > undisturbed[at] - 5.0 }
    }
  }
}

test "talk keeps its boost half a second from any knock" (
  seed: u32,
  echo_ms: EchoMs,
  level: TalkDbfs,
  length_ms: KnockMs,
) {
  expect_boost_around_knocks(seed, echo_ms, level, length_ms)
}

test "faint talk at the longest echo keeps its boost half a second from any knock" {
  expect_boost_around_knocks(each(1, 2, 3), 1500, -42, each(1, 20, 60))
}

type TapGapMs = Int where 250 <= it <= 1000
type KnockDbfs = Int where -40 <= it <= 0

// The highest boost for 8 s of noise with taps in it, as of chalk on a board.
fn boost_of_tapping(
  seed: u32,
  noise: Noise,
  length_ms: KnockMs,
  gap_ms: TapGapMs,
  level: Int,
) -> F64 {
  var rng = random.new(seed)
  var sound = noise.sound(edit rng, 8 * second, -56), start = second
  while start < 7 * second {
    mix_in(edit sound, start, knock(edit rng, length_ms, level))
    start += (length_ms + gap_ms) * second / 1000
  }

  range(boosts(sound, second), 0s, 8s).1
}

test "a pause for writing on the board gets no boost" {
  expect boost_of_tapping(1, :hiss, 25, 300, -35) <= 0.0
  expect boost_of_tapping(0, :hiss, 2, 251, -38) <= 0.0
}

test "an empty room gets no boost, whatever taps in it" (
  seed: u32,
  noise: Noise,
  length_ms: KnockMs,
  gap_ms: TapGapMs,
  level: KnockDbfs,
) {
  expect boost_of_tapping(seed, noise, length_ms, gap_ms, level) <= 0.0
}
