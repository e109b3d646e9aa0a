part of pieces

// Leveled stretches that follow one another make up a longer one.
pub proof fn leveled_join(
  file: [u8],
  layout: Layout,
  first: Int,
  ramps: [Ramp],
  bytes: [u8],
  more_ramps: [Ramp],
  more_bytes: [u8],
) {
  require are_leveled(file, layout, first, ramps, bytes)
  require are_leveled(file, layout, first + ramps.size, more_ramps, more_bytes)
  claim are_leveled(file, layout, first, ramps + more_ramps, bytes + more_bytes)

  (base, middle) = (blocks.start_of(layout, first), blocks.start_of(layout, first + ramps.size))
  prove every at, ramp in ramps + more_ramps {
    (from, to) = (blocks.start_of(layout, first + at), blocks.start_of(layout, first + at + 1))
    curve.is_leveled(
      blocks.bytes_of(file, layout, first + at),
      (bytes + more_bytes)[from - base..to - base],
      ramp,
    )
  } by {
    (start, end) = (blocks.start_of(layout, first + at), blocks.start_of(layout, first + at + 1))
    if at < ramps.size {
      prove (bytes + more_bytes)[start - base..end - base] == bytes[start - base..end - base]
    } else {
      prove ramp == more_ramps[at - ramps.size]
      prove (bytes + more_bytes)[start - base..end - base]
        == more_bytes[start - middle..end - middle]
    }
  }
}
