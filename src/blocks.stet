// A recording as a row of short blocks, each with its measurement.
import ./meter { Measurement }
import ./wav

pub const per_second = 50

// Rounds up, so a block is slightly longer than 20 ms at a rate such as 11,025.
pub fn frames_in_block(format: wav.Format) -> Size { format.rate.ceil_div(per_second) }

// A few samples may cross the threshold, as they do in any hiss.
pub fn is_silent(block: Measurement) -> Bool { block.audible <= block.samples / 50 }

// The last block may be shorter than the others.
pub data Survey { layout: wav.Layout, blocks: List<Measurement> }

// When the block begins. For the index after the last block, that's when the recording ends.
pub fn Survey.time_of(self, index: Size) -> Duration {
  frame = min(index * frames_in_block(@layout.format), @layout.frames)
  frame * 1s / @layout.format.rate
}

pub fn Survey.length(self) -> Duration { @time_of(@blocks.size) }

expect is_silent(Measurement { samples: 100, audible: 2 })
expect not is_silent(Measurement { samples: 100, audible: 3 })

test "times come from the frames, so they don't drift" {
  format = wav.Format { rate: 11_025, channels: 2 }
  survey = Survey { layout: wav.Layout { format, start: 44, frames: 11_025 * 300 }, blocks: [] }
  expect survey.time_of(11_025) == 221s
  expect survey.time_of(14_967) == 300s
}
