// A pause in the talk gets no boost, and nor does an empty room.
import random
import ./gains { boosts, range }
import ./sounds { EchoMs, Headroom, Noise, TalkDbfs, hall_talk, mix_in, second }

type PauseSeconds = Int where 3 <= it <= 6

fn expect_no_boost_in_pause(
  seed: u32,
  echo_ms: EchoMs,
  level: TalkDbfs,
  noise: Noise,
  headroom: Headroom,
  seconds: PauseSeconds,
) {
  var rng = random.new(seed)
  talk = hall_talk(edit rng, 4 * second, echo_ms, level)

  var sound = noise.sound(edit rng, (10 + seconds) * second, level - headroom)
  for start in [0, 4 + seconds] { mix_in(edit sound, start * second, talk) }

  // The echo takes half its time to sink into the quietest noise. The boost outlasts speech by
  // 0.6 s, and begins that long before it.
  (from, to) = (4700ms + echo_ms * 1ms / 2, 3300ms + seconds * 1s)
  expect range(boosts(sound, second), from, to).1 <= 0.0
}

test "a pause in the talk gets no boost, whatever the level, the echo and the noise" (
  seed: u32,
  echo_ms: EchoMs,
  level: TalkDbfs,
  noise: Noise,
  headroom: Headroom,
  seconds: PauseSeconds,
) {
  expect_no_boost_in_pause(seed, echo_ms, level, noise, headroom, seconds)
}

test "a pause gets no boost at the loudest noise, for talk of every level" {
  expect_no_boost_in_pause(1, 3, each(-42..=-10), each(Noise.hiss, :hum(true), :rumble(300)), 12, 4)
}

test "a short pause that rumbles gets no boost" {
  expect_no_boost_in_pause(3, 3, -32, :rumble(300), 12, 3)
}

test "a pause in a loud recording gets no boost" {
  expect_no_boost_in_pause(1, 3, -15, :hiss, 14, 6)
}

// What may happen to the noise of an empty room.
type Event = nothing | click | muted | comes_on | fades_in | runs_briefly

// The factor by which the event scales the noise, this many samples after it begins.
fn Event.factor(self, since: Int) -> F64 {
  match self {
    :nothing => 1.0
    :click => if 0 <= since < second / 25 { 10.0 } else { 1.0 }
    :muted => if 0 <= since < second { 0.0 } else { 1.0 }
    :comes_on => F64(Int(since >= 0))
    :fades_in => (F64(since) / F64(2 * second)).clamp(0.0, 1.0)
    :runs_briefly => F64(Int(0 <= since < 3 * second))
  }
}

type NoiseDbfs = Int where -50 <= it <= -10

test "an empty room gets no boost, whatever its noise does" (
  seed: u32,
  noise: Noise,
  level: NoiseDbfs,
  event: Event,
) {
  var rng = random.new(seed)
  var sound = noise.sound(edit rng, 12 * second, level)
  start = rng.between(3 * second, 5 * second)
  for at in 0..sound.size { sound[at] *= event.factor(at - start) }
  if event is not :muted {
    mix_in(edit sound, 0, Noise.hiss.sound(edit rng, 12 * second, -62))
  }

  expect range(boosts(sound, second), 0s, 12s).1 <= 0.0
}
