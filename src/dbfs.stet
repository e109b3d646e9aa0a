// Levels in dBFS, which are decibels relative to full scale.
import ./pcm { Magnitude, full_scale }

pub fn magnitude(decibels: F64) -> Magnitude {
  require decibels <= 0.0

  amplitude = F64(full_scale) * F64(10).pow(decibels / 20.0)
  amplitude.round().to_int(0, full_scale) else panic("a level can't be above full scale")
}

expect magnitude(0.0) == 32_768
expect magnitude(-20.0) == 3277
