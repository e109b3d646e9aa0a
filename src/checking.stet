// Lists a recording's passages.
import ./blocks
import ./meter { Thresholds }
import ./passages { Finder, Timeline }
import ./recording { Recording }
import ./scanning

pub fn check(source: Recording, thresholds: Thresholds, min_silence: Duration) -> Timeline {
  var finder = scanning.fold(
    source,
    0,
    blocks.count(source.layout),
    Finder(source.layout, min_silence),
    block => passages.mark(meter.measure_without_energy(block, thresholds)),
    (edit so_far, mark) => so_far.add(mark),
  )

  finder.finish()
}
