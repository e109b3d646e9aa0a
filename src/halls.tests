// Levels made-up talk in halls that echo, from the samples to the planned gains.
import math { pi }
import random { Rng }
import ./blocks
import ./curve
import ./dbfs
import ./demo
import ./gain
import ./meter
import ./pcm
import ./speech
import ./voice

data Complex { re: F64, im: F64 = 0.0 }

fn Complex.times(self, other: Complex) -> Complex {
  Complex { re: @re * other.re - @im * other.im, im: @re * other.im + @im * other.re }
}

// The Fourier transform, in Stockham's form. The size has to be a power of two.
fn fourier(take input: List<Complex>) -> List<Complex> {
  var from = input, to = List.filled(from.size, Complex { re: 0.0 }), stride = 1
  half = from.size / 2
  while stride <= half {
    for first in 0..half by stride {
      angle = -pi * F64(first) / F64(half)
      turn = Complex { re: angle.cos(), im: angle.sin() }
      for at in first..first + stride {
        (a, b) = (from[at], from[at + half])
        to[first + at] = Complex { re: a.re + b.re, im: a.im + b.im }
        to[first + at + stride] = Complex { re: a.re - b.re, im: a.im - b.im }.times(turn)
      }
    }

    swap(edit from, edit to)
    stride *= 2
  }

  from
}

fn spectrum(sound: [F64], size: Size) -> List<Complex> {
  var padded = sound.map(re => Complex { re })
  padded.grow_to(size, Complex { re: 0.0 })
  fourier(padded)
}

fn convolve(sound: [F64], response: [F64]) -> List<F64> {
  length = sound.size + response.size - 1
  var size = 1
  while size < length { size *= 2 }
  var product = spectrum(sound, size)
  for at, factor in spectrum(response, size) { product[at] = product[at].times(factor) }

  // A second transform gives the sound back, but reversed.
  reversed = fourier(product)
  List.filled_by(length, at => reversed[(size - at) % size].re / F64(size))
}

expect convolve([1.0, 2.0, 3.0], [1.0, 0.0, -2.0]).map(x => x.round())
  == [1.0, 2.0, 1.0, -4.0, -6.0]

fn scaled(sound: [F64], factor: F64) -> List<F64> { sound.map(value => factor * value) }

fn at_level(sound: [F64], level: Int) -> List<F64> {
  scaled(sound, F64(dbfs.magnitude(F64(level))) / (math.dot(sound, sound) / F64(sound.size)).sqrt())
}

fn hiss(edit rng: Rng, size: Size) -> List<F64> { List.filled_by(size, _ => voice.noise(edit rng)) }

// One click, and then white noise that has `energy` times the click's, and dies away by 60 dB in
// `size` samples.
fn hall_response(edit rng: Rng, size: Size, energy: Int) -> List<F64> {
  var tail = hiss(edit rng, size)
  for at in 0..size { tail[at] *= F64(10).pow(-3.0 * F64(at) / F64(size)) }
  [1.0] + scaled(tail, (F64(energy) / math.dot(tail, tail)).sqrt())
}

fn mix_in(edit sound: [F64], start: Size, other: [F64]) {
  for at, value in other { sound[start + at] += value }
}

// The gain at the start of each block, in dB, with the command's default options.
fn boosts(sound: [F64], rate: u16) -> List<F64> {
  bytes = pcm.encode(sound.map(value => i16(value.round().to_int_clamped(-32_768, 32_767))))
  thresholds = meter.Thresholds { silence: dbfs.magnitude(-45.0), clipping: dbfs.magnitude(-0.01) }
  measured = bytes.chunks(2 * Int(rate) / blocks.per_second)
    .map(block => { meter.measure(block, thresholds) })

  plan = curve.plan(measured, speech.loudness(measured), dbfs.magnitude(-20.0))
  plan.gains.map(each => 20.0 * (F64(each) / F64(gain.unity)).log10())
}

// The lowest and the highest boost from one second to another.
fn range(boosts: [F64], from: Int, to: Int) -> (F64, F64) {
  part = boosts[from * blocks.per_second..to * blocks.per_second]
  (part.min() else panic("it's empty"), part.max() else panic("it's empty"))
}

test "the demo's talk keeps its boost from across a hall" {
  set_time_limit(120s)
  rate = 44_100
  var file = List<u8>(), talk = List<F64>()
  demo.generate(u16(rate), 250 * rate, 1, bytes => file.extend(bytes))
  for minute in 0..5 {
    for at in 0..8 * rate {
      talk.push(F64(pcm.sample(file[44..], 60 * minute * rate + at)))
    }
  }

  for echo_ms in [1500, 1000] {
    var rng = random.new(1)
    var sound = at_level(hiss(edit rng, 60 * rate), -62)
    response = hall_response(edit rng, echo_ms * rate / 1000, 10)
    mix_in(edit sound, 10 * rate, at_level(convolve(talk, response), -38))

    gains = boosts(sound, u16(rate))
    (lowest, highest) = range(gains, 11, 49)
    expect lowest > 10.0 and highest < 20.0
    expect range(gains, 0, 9).1 <= 0.0 and range(gains, 52, 60).1 <= 0.0
  }
}
