// Blocks' measurements, written out directly, for the tests of speech and its loudness.
import ./blocks { Power }
import ./meter { Measurement }
import ./pcm

// Blocks of a steady sound, which is audible if it's above 100.
pub fn steady(count: Size, rms: pcm.Magnitude) -> List<Measurement> {
  audible = if rms > 100 { 20 } else { 0 }
  List.filled(count, Measurement { samples: 20, energy: 20 * rms * rms, peak: rms, audible })
}

// Each word is ten blocks, of which the last two are a gap.
pub fn words(count: Size, rms: pcm.Magnitude, noise: pcm.Magnitude) -> List<Measurement> {
  List.filled(count, steady(8, rms) + steady(2, noise)).flat_map(word => copy word)
}

// Sound that moves between two levels five times a second.
pub fn throbbing(count: Size, high: pcm.Magnitude, low: pcm.Magnitude) -> List<Measurement> {
  List.filled(count, steady(5, high) + steady(5, low)).flat_map(beat => copy beat)
}

pub fn room_of(rms: pcm.Magnitude) -> Power { Power { energy: 20 * rms * rms, samples: 20 } }
