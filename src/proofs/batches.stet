// Why a batch finds no speech where the whole recording has an even stretch.
part of batches

// `window` is the part of `whole` that begins at `start`. It has all of the blocks that could be in
// an even stretch with one that's within 0.6 s of its block `at`.
proof fn only_near_blocks_count(
  window: [Measurement],
  at: Int,
  whole: [Measurement],
  start: Int,
  room: Power?,
) {
  require 0 <= start, start + window.size <= whole.size, window == whole[start..start + window.size]
  require start == 0 or at >= 30 + 249
  require start + window.size == whole.size or at + 30 + 249 < window.size
  claim if has_sound_near(window, room, at) { has_sound_near(whole, room, start + at) }

  // An even stretch of the whole that lies in the window is one of the window's too.
  prove every first in start..start + window.size - 249 {
    if is_even_from(powers_of(whole), first) { is_even_from(powers_of(window), first - start) }
  }
}
