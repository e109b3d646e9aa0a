// Convolves two sounds by Fourier transforms, which is how a hall's echo is added quickly.
import math { pi }

data Complex { re: F64, im: F64 = 0.0 }

fn Complex.times(self, other: Complex) -> Complex {
  Complex { re: @re * other.re - @im * other.im, im: @re * other.im + @im * other.re }
}

// The Fourier transform, in Stockham's form. The size has to be a power of two.
fn fourier(take input: List<Complex>) -> List<Complex> {
  var from = input, to = List.filled(from.size, Complex { re: 0.0 }), stride = 1
  half = from.size / 2
  while stride <= half {
    for first in 0..half by stride {
      angle = -pi * F64(first) / F64(half)
      turn = Complex { re: angle.cos(), im: angle.sin() }
      for at in first..first + stride {
        (a, b) = (from[at], from[at + half])
        to[first + at] = Complex { re: a.re + b.re, im: a.im + b.im }
        to[first + at + stride] = Complex { re: a.re - b.re, im: a.im - b.im }.times(turn)
      }
    }

    swap(edit from, edit to)
    stride *= 2
  }

  from
}

fn spectrum(sound: [F64], size: Size) -> List<Complex> {
  var padded = sound.map(re => Complex { re })
  padded.grow_to(size, Complex { re: 0.0 })
  fourier(padded)
}

pub fn convolve(sound: [F64], response: [F64]) -> List<F64> {
  length = sound.size + response.size - 1
  var size = 1
  while size < length { size *= 2 }
  var product = spectrum(sound, size)
  for at, factor in spectrum(response, size) { product[at] = product[at].times(factor) }

  // A second transform gives the sound back, but reversed.
  reversed = fourier(product)
  List.filled_by(length, at => reversed[(size - at) % size].re / F64(size))
}

expect convolve([1.0, 2.0, 3.0], [1.0, 0.0, -2.0]).map(x => x.round())
  == [1.0, 2.0, 1.0, -4.0, -6.0]
