// Lists a recording's passages. Most of the work is reading, so all cores read a stretch each.
import cores
import ./blocks
import ./meter { Thresholds }
import ./passages { Finder, Mark, Timeline }
import ./recording { Recording }

// A stretch is long enough that handing it to a core costs little, and has few marks to keep.
const stretch_bytes = 4 << 20
const max_stretch_blocks = 2048

fn marks_of(source: Recording, first: Size, end: Size, thresholds: Thresholds) -> List<Mark> {
  var marks = List<Mark>(), buffer = List<u8>()
  marks.reserve(end - first)
  source.each_block(first, end, edit buffer, block => {
    marks.push(passages.mark(meter.measure_without_energy(block, thresholds)))
  })

  marks
}

pub fn check(source: Recording, thresholds: Thresholds, min_silence: Duration) -> Timeline {
  count = blocks.count(source.layout)
  step = min(source.blocks_in(stretch_bytes), max_stretch_blocks)
  var finder = cores.fold(
    List.filled_by(count.ceil_div(step), index => index * step),
    :in_order,
    Finder(source.layout, min_silence),
    first => marks_of(source, first, min(first + step, count), thresholds),
    (edit so_far, take marks) => for mark in marks { so_far.add(mark) },
  )

  finder.finish()
}
