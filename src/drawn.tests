// Draws lectures that take every turn of the rules, for comparing the fast code with plain.tests.
import random { Rng }
import ./meter { Measurement, Thresholds }
import ./plain { Sound }
import ./wav

type Scene = talk | echoing_talk | hiss | fan | muted | bang | overload

fn Scene.heights(self, edit rng: Rng) -> List<Int> {
  level = 100 << rng.below(7)
  size = rng.between(1, 1 << rng.between(4, 9))
  match self {
    :talk | :echoing_talk => {
      depth = if self is :talk { 30 } else { rng.between(2, 3) }
      syllable = rng.between(4, 9)
      List.filled_by(size, at => if at / syllable % 2 == 0 { level } else { level / depth })
    }
    :hiss => List.filled(size, level / 16)
    :fan => List.filled_by(rng.between(230, 300), at => level * (2 + at / 6 % 2) / 8)
    :muted => List.filled(size, 0)
    :bang => List.filled(rng.between(1, 6), 30_000)
    :overload => List.filled(rng.between(1, 150), 60_000)
  }
}

// Noise whose height is drawn for each block. The last block may be short.
pub fn lecture(seed: u32, format: wav.Format, blocks: Size) -> Sound {
  require blocks > 0

  var rng = random.new(seed), heights = List<Int>(), samples = List<i16>()
  while heights.size < blocks {
    scene = rng.choice(Scene.all) else panic("there are scenes")
    heights.append(scene.heights(edit rng))
  }

  frames = format.rate.ceil_div(50)
  for height in heights[..blocks] {
    for _ in 0..frames * format.channels {
      value = rng.between(height / 2, height) * (2 * rng.below(2) - 1)
      samples.push(i16(value.clamp(-32_768, 32_767)))
    }
  }

  samples.truncate(samples.size - rng.below(frames) * format.channels)
  Sound { format, samples }
}

pub const thresholds = Thresholds { silence: 184, clipping: 32_730 }

pub fn measured(seed: u32, blocks: Size) -> List<Measurement> {
  lecture(seed, wav.Format { rate: 1000, channels: 1 }, blocks).measured(thresholds)
}
