// Lists a recording's passages. Most of the work is reading, so all cores read a stretch each.
import cores
import ./blocks
import ./meter { Thresholds }
import ./passages { Finder, Mark, Timeline }
import ./recording { Recording }

// A stretch is long enough that handing it to a core costs little, and has few marks to keep.
const stretch_bytes = 2 << 20
const max_stretch_blocks = 2048

// A piece of this size is still in the processor's cache when its blocks are measured.
const piece_bytes = 128 * 1024

fn marks_of(source: Recording, first: Size, end: Size, thresholds: Thresholds) -> List<Mark> {
  var marks = List<Mark>(), buffer = List<u8>()
  marks.reserve(end - first)
  step = source.blocks_in(piece_bytes)
  for at in first..end by step {
    source.read_blocks(at, min(at + step, end), edit buffer)
    for block in buffer.chunks(blocks.bytes_in_block(source.layout)) {
      marks.push(passages.mark(meter.measure_without_energy(block, thresholds)))
    }
  }

  marks
}

pub fn check(source: Recording, thresholds: Thresholds, min_silence: Duration) -> Timeline {
  count = blocks.count(source.layout)
  step = min(source.blocks_in(stretch_bytes), max_stretch_blocks)
  var finder = cores.fold(
    List.filled_by(count.ceil_div(step), index => index * step),
    :in_order,
    Finder(source.layout, min_silence),
    first => marks_of(source, first, min(first + step, count), thresholds),
    (edit so_far, take marks) => for mark in marks { so_far.add(mark) },
  )

  finder.finish()
}
