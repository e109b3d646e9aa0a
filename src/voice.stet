// Makes up speechlike sound, a syllable at a time: a buzz that's shaped by the resonances of a
// vowel, sometimes after a hiss for a consonant.
import math { pi, tau }
import random { Rng }

// A vowel's first three resonances, in Hz.
table Vowel | formants: [F64; 3] {
  ah        | [730.0, 1090.0, 2440.0]
  eh        | [530.0, 1840.0, 2480.0]
  ee        | [270.0, 2290.0, 3010.0]
  aw        | [570.0, 840.0, 2410.0]
  oo        | [300.0, 870.0, 2240.0]
}

const formant_width = 110.0

// A filter with two poles, which rings at one frequency.
type Resonator { feedback: F64, damping: F64, last: F64 = 0.0, before_last: F64 = 0.0 }

fn Resonator.new(hertz: F64, rate: F64) -> Resonator {
  radius = (-pi * formant_width / rate).exp()
  Resonator { feedback: 2.0 * radius * (tau * hertz / rate).cos(), damping: radius * radius }
}

fn Resonator.filter(edit self, input: F64) -> F64 {
  output = input - @damping * @before_last + @feedback * @last
  (@last, @before_last) = (output, @last)
  output
}

fn between(edit rng: Rng, low: F64, high: F64) -> F64 { low + (high - low) * rng.float() }

// Noise whose RMS is 1.
pub fn noise(edit rng: Rng) -> F64 { (rng.float() - 0.5) * F64(12).sqrt() }

// Fades the sound in and out, and scales it to the given RMS.
fn shape(edit sound: [F64], rms: F64) {
  step = 1.0 / F64(sound.size)
  for index in 0..sound.size {
    progress = F64(index) * step
    sound[index] *= 4.0 * progress * (1.0 - progress)
  }

  scale = rms / (math.dot(sound, sound) * step).sqrt()
  for edit value in sound { value *= scale }
}

fn vowel_sound(edit rng: Rng, rate: u16, size: Size) -> List<F64> {
  vowel = Vowel.all[rng.below(Vowel.all.size)]
  var mouth = vowel.formants.map(hertz => Resonator(hertz, F64(rate)))
  var pitch = between(edit rng, 105.0, 150.0) / F64(rate), phase = 0.0
  glide = pitch * between(edit rng, -0.2, 0.1) / F64(size)
  var sound = List<F64>()
  for _ in 0..size {
    pitch += glide
    phase += pitch
    if phase >= 1.0 { phase -= 1.0 }
    var value = 0.5 - phase
    for edit resonator in mouth { value = resonator.filter(value) }
    sound.push(value)
  }

  shape(edit sound, between(edit rng, 0.8, 1.3))
  sound
}

// Returns a syllable, with the gap after it if it ends a word or a phrase. Speech that's made of
// these has an RMS of about 1.
pub fn syllable(edit rng: Rng, rate: u16) -> List<F64> {
  require rate >= 8000  // The highest resonance has to be below half the rate.

  per_ms = Int(rate) / 1000
  var sound = List<F64>()
  if rng.chance(0.4) {
    for _ in 0..per_ms * rng.between(40, 90) { sound.push(noise(edit rng)) }
    shape(edit sound, 0.2)
  }

  size = per_ms * rng.between(110, 260)
  sound.append(vowel_sound(edit rng, rate, size))

  ends_phrase = rng.chance(0.08)
  gap_ms = if ends_phrase { rng.between(250, 500) } else if rng.chance(0.4) { 60 } else { 0 }
  sound.grow_by(per_ms * gap_ms, 0.0)
  sound
}
