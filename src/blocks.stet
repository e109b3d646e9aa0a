// A recording as a row of short blocks. The last may be shorter than the others.
import ./meter { Measurement }
import ./wav { Layout }

pub const per_second = 50

// Rounds up, so a block is slightly longer than 20 ms at a rate such as 11,025.
fn frames_in_block(layout: Layout) -> Size { layout.format.rate.ceil_div(per_second) }

pub fn bytes_in_block(layout: Layout) -> Size {
  frames_in_block(layout) * layout.format.frame_bytes()
}

// Where a block begins in the file. From the last block's end on, it's where the samples end.
pub spec fn start_of(layout: Layout, index: Int) -> Int {
  opaque

  claim layout.start <= result <= layout.end()

  frame = (index * layout.format.rate.ceil_div(50)).clamp(0, layout.frames)
  layout.start + frame * 2 * layout.format.channels
}

// A block's bytes in a file, as far as the file has them.
pub spec fn bytes_of(file: [u8], layout: Layout, index: Int) -> [u8] {
  end = min(start_of(layout, index + 1), file.size)
  file[min(start_of(layout, index), end)..end]
}

pub proof fn are_in_order(layout: Layout, earlier: Int, later: Int) {
  about start_of(layout, earlier), start_of(layout, later)
  claim if earlier <= later { start_of(layout, earlier) <= start_of(layout, later) }
  claim if earlier == 0 { start_of(layout, earlier) == layout.start }
}

pub spec fn total(layout: Layout) -> Int {
  opaque

  claim start_of(layout, result) == layout.end()
  claim result >= 0 and (result > 0) == (layout.frames > 0)

  layout.frames.ceil_div(layout.format.rate.ceil_div(50))
}

pub fn count(layout: Layout) -> Size {
  claim result == total(layout)

  layout.frames.ceil_div(frames_in_block(layout))
}

// Leaves out a shorter last block.
pub fn full_count(layout: Layout) -> Size { layout.frames / frames_in_block(layout) }

// For the index after the last block, this is the end of the recording.
fn first_frame(layout: Layout, index: Size) -> Size {
  min(index * frames_in_block(layout), layout.frames)
}

// Where the block begins in the file.
pub fn offset_of(layout: Layout, index: Size) -> Size {
  claim result == start_of(layout, index)

  layout.start + first_frame(layout, index) * layout.format.frame_bytes()
}

// Where a block begins and ends among the bytes of those from `first` on.
pub fn span(layout: Layout, first: Size, index: Size) -> (Size, Size) {
  claim result.0 == start_of(layout, index) - start_of(layout, first)
  claim result.1 == start_of(layout, index + 1) - start_of(layout, first)

  base = offset_of(layout, first)
  (offset_of(layout, index) - base, offset_of(layout, index + 1) - base)
}

// When the block begins.
pub fn time_of(layout: Layout, index: Size) -> Duration {
  Int(i128(first_frame(layout, index)) * 1_000_000 / layout.format.rate) * 1us
}

// The first block that begins at or after this time, if the recording were long enough.
pub fn first_from(layout: Layout, time: Duration) -> Size {
  require time >= 0s

  divisor = 1_000_000 * frames_in_block(layout)
  Int((i128(time.micros()) * layout.format.rate + divisor - 1) / divisor)
}

// The list rounds a time down to a hundredth of a second, and that still names the same block.
pub proof fn a_listed_time_names_its_block(layout: Layout, index: Size) {
  require index < full_count(layout), index <= 1 << 40
  claim first_from(layout, time_of(layout, index).round_down(10ms)) == index
}

// The mean of some samples' squares, kept as a fraction so that it's never rounded.
pub data Power { energy: Int, samples: Size }

// A block of up to this many times the room's power is silent, which is 6 dB.
const room_margin = 4

// `room` is the room's power, if that was measured. Otherwise the samples are counted, and a few
// may cross the threshold, as they do in any hiss.
pub inline fn is_silent(block: Measurement, room: Power? = none) -> Bool {
  claim result
    == if room is some(noise) {
      block.energy * noise.samples <= 4 * noise.energy * block.samples
    } else {
      50 * block.audible <= block.samples
    }

  noise = room else return block.audible <= block.samples / 50
  i128(block.energy) * noise.samples <= room_margin * i128(noise.energy) * block.samples
}

expect is_silent(Measurement { samples: 100, audible: 2 })
expect not is_silent(Measurement { samples: 100, audible: 3 })

test "times come from the frames, so they don't drift" {
  format = wav.Format { rate: 11_025, channels: 2 }
  layout = Layout { format, start: 44, frames: 11_025 * 300 }
  expect time_of(layout, 11_025) == 221s
  expect time_of(layout, 14_967) == 300s
}
