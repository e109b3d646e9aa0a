// Why a batch finds no speech where the whole recording has an even stretch.
part of speech

// `window` is the part of `whole` that begins at `start`. It has all of the blocks that could be in
// an even stretch with one that's within 0.6 s of its block `at`.
proof fn only_near_blocks_count(window: [Measurement], at: Int, whole: [Measurement], start: Int) {
  require 0 <= start, start + window.size <= whole.size, window == whole[start..start + window.size]
  require start == 0 or at >= 30 + 249
  require start + window.size == whole.size or at + 30 + 249 < window.size
  claim if has_sound_near(window, at) { has_sound_near(whole, start + at) }

  spec near = powers_of(window)
  spec far = powers_of(whole)
  prove every i in 0..window.size { near[i] == far[start + i] }
  prove every first in start..start + window.size - 249 {
    if is_even_from(far, first) { is_even_from(near, first - start) }
  }

  prove every other in at - 30..at + 31 {
    if may_be_speech(window, other) { may_be_speech(whole, start + other) }
  }
}

proof fn stay_judged(measured: [Measurement], judged: [Judged], next: Measurement) {
  require are_judged(measured, judged)
  require judged.size == 0 or judged.size + loudness_reach <= measured.size
  claim are_judged(measured + [next], judged)

  prove every at, block in judged {
    block.loudness is none or has_sound_near(measured + [next], at)
  } by {
    only_near_blocks_count(measured, at, measured + [next], 0)
  }
}
