// A recording as a row of short blocks. The last may be shorter than the others.
import ./meter { Measurement }
import ./wav { Layout }

pub const per_second = 50

// Rounds up, so a block is slightly longer than 20 ms at a rate such as 11,025.
fn frames_in_block(layout: Layout) -> Size { layout.format.rate.ceil_div(per_second) }

pub fn bytes_in_block(layout: Layout) -> Size {
  frames_in_block(layout) * layout.format.frame_bytes()
}

pub fn count(layout: Layout) -> Size { layout.frames.ceil_div(frames_in_block(layout)) }

// For the index after the last block, this is the end of the recording.
fn first_frame(layout: Layout, index: Size) -> Size {
  min(index * frames_in_block(layout), layout.frames)
}

// Where the block begins in the file.
pub fn offset_of(layout: Layout, index: Size) -> Size {
  layout.start + first_frame(layout, index) * layout.format.frame_bytes()
}

// When the block begins.
pub fn time_of(layout: Layout, index: Size) -> Duration {
  first_frame(layout, index) * 1s / layout.format.rate
}

// A few samples may cross the threshold, as they do in any hiss.
pub fn is_silent(block: Measurement) -> Bool {
  claim result == (50 * block.audible <= block.samples)

  block.audible <= block.samples / 50
}

expect is_silent(Measurement { samples: 100, audible: 2 })
expect not is_silent(Measurement { samples: 100, audible: 3 })

test "times come from the frames, so they don't drift" {
  format = wav.Format { rate: 11_025, channels: 2 }
  layout = Layout { format, start: 44, frames: 11_025 * 300 }
  expect time_of(layout, 11_025) == 221s
  expect time_of(layout, 14_967) == 300s
}
