// Levels in dBFS, which are decibels relative to full scale.
import ./blocks { Power }
import ./pcm { Magnitude, full_scale }

pub fn magnitude(decibels: F64) -> Magnitude {
  require decibels <= 0.0

  amplitude = F64(full_scale) * F64(10).pow(decibels / 20.0)
  amplitude.round().to_int(0, full_scale) else panic("a level can't be above full scale")
}

expect magnitude(0.0) == 32_768
expect magnitude(-20.0) == 3277

// The RMS of samples that have this power.
pub fn level(power: Power) -> F64 {
  10.0 * (F64(power.energy) / F64(power.samples) / F64(full_scale * full_scale)).log10()
}

expect level(Power { energy: 3 * 32_768 * 32_768, samples: 3 }) == 0.0
expect level(Power { energy: 32_768 * 32_768, samples: 100 }) == -20.0
