// A made-up lecture, whose speaker wanders off, pauses and overloads the microphone once a minute.
import random
import ./dbfs
import ./pcm
import ./voice
import ./wav

const hiss_dbfs = -62.0

// The speaker's level moves from one number of dBFS to the other during a scene.
table Scene    | seconds: Int | speaks: Bool | from: F64 | to: F64 {
  at_lectern   | 8            | true         | -20.0     | -20.0
  walking_off  | 10           | true         | -20.0     | -40.0
  at_board     | 8            | true         | -40.0     | -40.0
  writing      | 5            | false        | -40.0     | -40.0
  walking_back | 8            | true         | -40.0     | -20.0
  leaning_in   | 3            | true         | -20.0     | -14.0
  shouting     | 2            | true         | -4.0      | -4.0
  still_close  | 6            | true         | -14.0     | -16.0
  sipping      | 3            | false        | -16.0     | -16.0
  turned_away  | 7            | true         | -29.0     | -20.0
}

const cycle_seconds = Scene.all.sum(scene => scene.seconds)

fn amplitude(level: F64) -> F64 { F64(dbfs.magnitude(level)) }

// The RMS of the speech at a time, in the units of a sample.
fn speech_amplitude(seconds: F64) -> F64 {
  var into_scene = seconds % F64(cycle_seconds)
  for scene in Scene.all {
    progress = into_scene / F64(scene.seconds)
    if progress < 1.0 {
      level = scene.from + (scene.to - scene.from) * progress
      return if scene.speaks { amplitude(level) } else { 0.0 }
    }

    into_scene -= F64(scene.seconds)
  }

  panic("the scenes fill the cycle")
}

// Passes a whole WAV file to `add`, a piece at a time. The same seed gives the same file.
pub fn generate<E>(rate: u16, frames: Size, seed: Int, add: fn([u8]) fails E) {
  add(wav.header(rate, 1, u32(2 * frames)))

  hiss = amplitude(hiss_dbfs)
  var rng = random.new(seed), done = 0
  while done < frames {
    var sound = voice.syllable(edit rng, rate)
    sound.truncate(frames - done)
    speech = speech_amplitude(F64(done) / F64(rate))
    var bytes = List.filled(2 * sound.size, u8(0))
    for index, value in sound {
      // An overload clips here, as it would in a recorder.
      heard = speech * value + hiss * voice.noise(edit rng)
      sample = heard.to_int_clamped(-pcm.full_scale, pcm.full_scale - 1)
      bytes.store_le16(2 * index, u16.wrap(sample))
    }

    add(bytes)
    done += sound.size
  }
}
