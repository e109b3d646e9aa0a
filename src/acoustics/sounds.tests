// A kit for making up sound: noises, talk, echoes and knocks. Each seed has to go on giving the
// same sound, since README.md's table counts them, so keep the order in which numbers are drawn.
import math { pi }
import random { Rng }
import /src/dbfs
import /src/voice
import ./fourier { convolve }

// The drawn recordings have the lowest rate that the voice allows, to keep them quick.
pub const second = 8000

fn scaled(sound: [F64], factor: F64) -> List<F64> { sound.map(value => factor * value) }

pub fn at_level(sound: [F64], level: Int) -> List<F64> {
  scaled(sound, F64(dbfs.magnitude(F64(level))) / (math.dot(sound, sound) / F64(sound.size)).sqrt())
}

pub fn mix_in(edit sound: [F64], start: Size, other: [F64]) {
  for at, value in other { sound[start + at] += value }
}

pub fn hiss(edit rng: Rng, size: Size) -> List<F64> {
  List.filled_by(size, _ => voice.noise(edit rng))
}

// A deeper rumble can peak 9 dB above its floor and pass for speech, as README.md says.
pub type RumbleHertz = Int where 300 <= it <= 500
pub type Noise = hiss | hum(is_60_hertz: Bool) | rumble(RumbleHertz)

// Passes white noise through a Butterworth low-pass filter with two poles.
fn rumble(edit rng: Rng, size: Size, hertz: Int) -> List<F64> {
  step = 2.0 * pi * F64(hertz) / F64(second)
  var sound = hiss(edit rng, size), position = 0.0, speed = 0.0
  for edit value in sound {
    speed += step * (value - position - F64(2).sqrt() * speed)
    position += step * speed
    value = position
  }

  sound
}

pub fn Noise.sound(self, edit rng: Rng, size: Size, level: Int) -> List<F64> {
  sound = match self {
    :hiss => hiss(edit rng, size)
    :hum(is_60_hertz) => {
      step = 2.0 * pi * (if is_60_hertz { 60.0 } else { 50.0 }) / F64(second)
      List.filled_by(size, at => (step * F64(at)).sin())
    }
    :rumble(hertz) => rumble(edit rng, size, hertz)
  }

  at_level(sound, level)
}

pub fn dry_talk(edit rng: Rng, size: Size) -> List<F64> {
  var talk = List<F64>()
  while talk.size < size { talk.append(voice.syllable(edit rng, second)) }
  talk.truncate(size)
  talk
}

pub type EchoMs = Int where 1 <= it <= 1500
pub type TalkDbfs = Int where -42 <= it <= -10
pub type Headroom = Int where 12 <= it <= 30  // How many dB the talk is above the noise.

// One click, and then white noise that has `energy` times the click's, and dies away by 60 dB in
// `size` samples.
pub fn hall_response(edit rng: Rng, size: Size, energy: Int) -> List<F64> {
  var tail = hiss(edit rng, size)
  for at in 0..size { tail[at] *= F64(10).pow(-3.0 * F64(at) / F64(size)) }
  [1.0] + scaled(tail, (F64(energy) / math.dot(tail, tail)).sqrt())
}

// Its echo goes on after `size` samples. `pace` is a percentage of the voice's own, which is 3.8
// syllables a second.
pub fn hall_talk(
  edit rng: Rng,
  size: Size,
  echo_ms: EchoMs,
  level: Int,
  pace: Size = 100,
) -> List<F64> {
  response = hall_response(edit rng, echo_ms * second / 1000, 10)
  spoken = dry_talk(edit rng, size * pace / 100)
  at_level(convolve(List.filled_by(size, at => spoken[at * pace / 100]), response), level)
}

pub type KnockMs = Int where 1 <= it <= 60

pub fn knock(edit rng: Rng, length_ms: KnockMs, level: Int) -> List<F64> {
  at_level(hiss(edit rng, length_ms * second / 1000), level)
}

pub type ThrobsPerMinute = Int where 30 <= it <= 600

// Switches the sound between its own level and one that's `depth` dB higher.
pub fn throbbing(sound: [F64], depth: F64, per_minute: ThrobsPerMinute) -> List<F64> {
  factor = F64(10).pow(depth / 20.0)
  List.filled_by(sound.size, at => {
    if 2 * at * per_minute / (60 * second) % 2 == 0 { sound[at] * factor } else { sound[at] }
  })
}
