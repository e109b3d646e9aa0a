// Levels a piece of the recording, a block at a time.
import ./blocks
import ./curve { Curve, Ramp }
import ./recording { Recording }
import ./wav { Layout }

// Some blocks from `first` on, whose gains are known.
pub data Piece { first: Size, curve: Curve }

// Whether `bytes` are the file's blocks from `first` on, each leveled by its ramp.
pub spec fn are_leveled(
  file: [u8],
  layout: Layout,
  first: Int,
  ramps: [Ramp],
  bytes: [u8],
) -> Bool {
  base = blocks.start_of(layout, first)
  first >= 0
    and blocks.start_of(layout, first + ramps.size) - base == bytes.size
    and every at, ramp in ramps {
      (from, to) = (blocks.start_of(layout, first + at), blocks.start_of(layout, first + at + 1))
      curve.is_leveled(
        blocks.bytes_of(file, layout, first + at),
        bytes[from - base..to - base],
        ramp,
      )
    }
}

// Reads the piece into `bytes`, and scales it.
pub fn Piece.level(self, source: Recording, edit bytes: List<u8>) {
  spec base = blocks.start_of(source.layout, @first)
  spec ramps = @curve.ramps()
  claim if succeeds {
    bytes.size == blocks.start_of(source.layout, @first + ramps.size) - base
  }

  claim every file: List<u8> {
    if succeeds and source.holds(file) { are_leveled(file, source.layout, @first, ramps, bytes) }
  }

  source.read_blocks(@first, @first + @curve.peaks.size, edit bytes)
  spec original = bytes
  for index in 0..@curve.peaks.size {
    spec done = blocks.start_of(source.layout, @first + index) - base

    invariant bytes.size == original.size and bytes[done..] == original[done..]
    invariant every file: List<u8> {
      if source.holds(file) {
        are_leveled(file, source.layout, @first, ramps[..index], bytes[..done])
      }
    }

    (from, to) = blocks.span(source.layout, @first, @first + index)
    @curve.apply(index, edit bytes[from..to]) catch _ { fail source.file.error(:changed) }
  }
}
