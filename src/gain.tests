fn ramped(samples: [i16], from: Gain, to: Gain) -> List<Int> {
  var bytes = pcm.encode(samples)
  ramp(edit bytes, from, to)
  List.filled_by(samples.size, index => Int(pcm.sample(bytes, index)))
}

expect ramped([1000, -1000, 7], unity, unity) == [1000, -1000, 7]
expect ramped([1000, 1000, -1000, -1000], unity, 3 * unity) == [1000, 1500, -2000, -2500]
expect ramped([-32_768], highest_safe(32_768), 1) == [-29_200]
expect peak_of(pcm.encode([5, -32_768, 7])) == 32_768

test "a ramp agrees with floating point, and stays under the ceiling" (
  samples: List<i16>,
  wanted_from: Gain,
  wanted_to: Gain,
) {
  peak = samples.map(sample => Int(sample).abs()).max() else return
  expect peak_of(pcm.encode(samples)) == peak

  from = min(wanted_from, highest_safe(peak))
  to = min(wanted_to, highest_safe(peak))
  for index, scaled in ramped(samples, from, to) {
    sample = F64(samples[index])
    exact = sample * (F64(from) + F64(to - from) * F64(index) / F64(samples.size)) / F64(unity)

    // The sample is rounded once. The gain loses under one unit, and the step's remainder.
    gain_error = (1.0 + F64(index) / F64(unity)) / F64(unity)
    expect (F64(scaled) - exact).abs() <= 0.5 + sample.abs() * gain_error
    expect scaled.abs() <= ceiling
  }
}
