// Lists a recording's passages.
import ./blocks { Power }
import ./meter { Thresholds }
import ./passages { Finder, Mark, Timeline }
import ./reading { Reading }
import ./recording { Recording }
import ./scanning

// Only a comparison with the room needs the block's energy.
inline fn mark(block: [u8], thresholds: Thresholds, room: Power?) -> Mark {
  if room is none {
    return passages.mark(meter.measure_without_energy(block, thresholds))
  }

  passages.mark(meter.measure(block, thresholds), room)
}

fn marks_of(
  source: Recording,
  first: Size,
  end: Size,
  thresholds: Thresholds,
  room: Power?,
) -> List<Mark> {
  var marks = List<Mark>()
  marks.reserve(end - first)
  scanning.each_block(source, first, end, block => marks.push(mark(block, thresholds, room)))
  marks
}

pub fn check(reading: Reading) -> Timeline {
  Reading { source, settings, tone } = reading
  var finder = scanning.fold(
    source,
    0,
    blocks.count(source.layout),
    Finder(source.layout, settings.min_silence, tone),
    (first, end) => marks_of(source, first, end, settings.thresholds, tone?.power),
    (edit so_far, marks) => for each in marks { so_far.add(each) },
  )

  finder.finish()
}
