// Reads a WAV file a piece at a time, so that a long recording never has to fit in memory.
import io
import ./blocks { Survey }
import ./curve { Curve }
import ./meter { Measurement, Thresholds }
import ./wav

// A piece of about this size is still in the processor's cache when its blocks are worked on.
const piece_bytes = 256 * 1024

fn block_bytes(format: wav.Format) -> Size { blocks.frames_in_block(format) * format.frame_bytes() }

fn end_of_samples(layout: wav.Layout) -> Size {
  layout.start + layout.frames * layout.format.frame_bytes()
}

// Passes on the samples in pieces. Each piece but the last is a whole number of blocks.
fn each_piece<E>(file: io.File, layout: wav.Layout, visit: fn(edit [u8]) fails E | io.Error) {
  end = end_of_samples(layout)
  step = Int(piece_bytes).round_up(block_bytes(layout.format))
  var buffer = List.filled(min(step, end - layout.start), u8(0))
  for at in layout.start..end by step {
    edit piece = buffer[..min(step, end - at)]
    if file.read_at(at, edit piece) < piece.size { fail file.error(:changed) }
    visit(edit piece)
  }
}

pub fn survey(file: io.File, thresholds: Thresholds) -> Survey {
  layout = wav.find_samples(file.size(), (at, size) => file.read_exact(at, size))
  var measured = List<Measurement>()
  each_piece(file, layout, (edit piece) => {
    for block in piece.chunks(block_bytes(layout.format)) {
      measured.push(meter.measure(block, thresholds))
    }
  })

  Survey { layout, blocks: measured }
}

// Passes the whole file to `add` with its samples scaled. Everything else, such as a title or
// chapter marks, is copied as it is.
pub fn copy_leveled(file: io.File, layout: wav.Layout, gains: Curve, add: fn([u8]) fails io.Error) {
  file.read_with(max_bytes: layout.start, f: add)

  step = block_bytes(layout.format)
  var index = 0
  each_piece(file, layout, (edit piece) => {
    for at in 0..piece.size by step {
      end = min(at + step, piece.size)
      gains.apply(index, edit piece[at..end]) catch _ { fail file.error(:changed) }
      index += 1
    }

    add(piece)
  })

  file.read_with(at: end_of_samples(layout), f: add)
}
