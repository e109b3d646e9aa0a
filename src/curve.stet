// Plans the gain for a whole recording, and applies it to a block at a time.
import ./gain { Gain, unity }
import ./meter { Measurement }
import ./pcm { Magnitude }

// The samples that were passed to `apply` are louder than those that were measured.
pub data Unexpected {}

// Block i ramps from `gains[i]` to `gains[i + 1]`, so there's no step between two blocks.
pub type Curve { pub readonly peaks: List<Magnitude>, pub readonly gains: List<Gain> }
  claim @gains.size == @peaks.size + 1
  claim every at, peak in @peaks { gain.is_safe(peak, max(@gains[at], @gains[at + 1])) }
  claim every at in 1..@gains.size { is_gentle(@gains[at - 1], @gains[at]) }

spec fn is_gentle(a: Int, b: Int) -> Bool { 8 * max(a, b) <= 9 * min(a, b) }

// The gain changes by at most an eighth in a block, which is about 1 dB.
fn highest_beside(neighbor: Gain) -> Int { neighbor + neighbor / 8 }

// Lowers each gain as little as it takes to make the curve smooth. So the gain is already down
// when a loud block begins.
fn smooth(limits: [Gain]) -> List<Gain> {
  claim result.size == limits.size
  claim every at, limit in limits { result[at] <= limit }
  claim every at in 1..result.size { is_gentle(result[at - 1], result[at]) }

  var gains = copy limits
  for at in 1..gains.size {
    invariant every i in 1..at { 8 * gains[i] <= 9 * gains[i - 1] }

    gains[at] = min(gains[at], highest_beside(gains[at - 1]))
  }

  for at in reverse 1..gains.size {
    invariant every i in 1..gains.size { 8 * gains[i] <= 9 * gains[i - 1] }

    gains[at - 1] = min(gains[at - 1], highest_beside(gains[at]))
  }

  gains
}

// The gain that brings speech of this power to the target RMS.
fn speech_gain(power: F64, target: Magnitude) -> Gain {
  (F64(unity) * F64(target) / power.sqrt()).round().to_int_clamped(1, gain.max_gain)
}

// A pause is never boosted. It's also turned down as far as the speech on either side of it is, or
// its hiss would rise whenever a loud speaker stopped.
fn wanted_gains(loudness: [F64?], target: Magnitude) -> List<Gain> {
  claim result.size == loudness.size
  claim every at, each in loudness {
    if each is none { result[at] <= unity }
  }

  var wanted = List<Gain>(), before: Gain = unity, after: Gain = unity
  for each in loudness {
    if each is some(power) { before = speech_gain(power, target) }
    wanted.push(if each is none { min(before, unity) } else { before })
  }

  for at, each in reverse loudness {
    if each is none { wanted[at] = min(wanted[at], after) } else { after = wanted[at] }
  }

  wanted
}

// `loudness` has the power of the speech around each block, or none in a pause.
pub fn plan(measured: [Measurement], loudness: [F64?], target: Magnitude) -> Curve {
  require loudness.size == measured.size
  claim result.peaks == measured.map(block => block.peak)

  // A pause is never boosted.
  claim every at, each in loudness {
    if each is none { result.gains[at] <= unity and result.gains[at + 1] <= unity }
  }

  wanted = wanted_gains(loudness, target)
  var limits: List<Gain> = List.filled(measured.size + 1, gain.max_gain)
  for at, block in measured {
    invariant every i in 0..at { max(limits[i], limits[i + 1]) <= wanted[i] }

    limit = min(wanted[at], gain.highest_safe(block.peak))
    limits[at] = min(limits[at], limit)
    limits[at + 1] = limit
  }

  Curve { peaks: measured.map(block => block.peak), gains: smooth(limits) }
}

pub fn Curve.apply(self, index: Size, edit block: [u8]) {
  require index < @peaks.size, 2 <= block.size <= pcm.max_bytes
  claim fails == any at in 0..block.size / 2 { gain.magnitude(old block, at) > @peaks[index] }
  claim if succeeds {
    every at in 0..block.size / 2 {
      (before, after) = (gain.value(old block, at), gain.value(block, at))
      after.abs() <= gain.ceiling
        and gain.is_scaled(before, after, @gains[index], @gains[index + 1])
    }
  }

  // The block has been read a second time, and someone may have changed the file in between.
  if gain.peak_of(block) > @peaks[index] { fail Unexpected {} }
  gain.ramp(edit block, @gains[index], @gains[index + 1])
}
