// Takes made-up sound from its samples to the gains that are planned for it.
import /src/blocks
import /src/curve
import /src/dbfs
import /src/gain
import /src/meter
import /src/pcm
import /src/smoothing

// The gain at the start of each block, in dB, with the command's default options.
pub fn boosts(sound: [F64], rate: u16) -> List<F64> {
  bytes = pcm.encode(sound.map(value => i16(value.round().to_int_clamped(-32_768, 32_767))))
  thresholds = meter.Thresholds { silence: dbfs.magnitude(-45.0), clipping: dbfs.magnitude(-0.01) }
  measured = bytes.chunks(2 * Int(rate) / blocks.per_second)
    .map(block => { meter.measure(block, thresholds) })

  var planner = curve.Planner(dbfs.magnitude(-20.0))
  for at, loudness in smoothing.loudness(measured) { planner.add(measured[at].peak, loudness) }
  planner.finish()
  plan = planner.next(measured.size) else panic("there are blocks")
  plan.gains.map(each => 20.0 * (F64(each) / F64(gain.unity)).log10())
}

// The lowest and the highest boost from one time to another.
pub fn range(boosts: [F64], from: Duration, to: Duration) -> (F64, F64) {
  part = boosts[from.ms() * blocks.per_second / 1000..to.ms() * blocks.per_second / 1000]
  (part.min() else panic("it's empty"), part.max() else panic("it's empty"))
}
