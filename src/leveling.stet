// Writes the leveled copy in one sweep. Measuring runs a little ahead of the piece that's being
// leveled, so the disk has work from the start, and memory doesn't grow with the recording.
import io
import ./blocks
import ./curve { Curve }
import ./meter
import ./passages { Timeline }
import ./recording { Recording }
import ./speech

pub data Settings { thresholds: meter.Thresholds, min_silence: Duration, target: curve.Target }

// Loudness and gains are worked out for this many blocks at a time.
const batch = 512

// Measuring stays this many blocks ahead, which covers a batch, its surroundings and most pauses.
// So it seldom has to catch up while the writing waits.
const lead = 1280

// Some blocks from `first` on, whose gains are known.
data Piece { first: Size, curve: Curve }

// Reads the piece into `bytes`, and scales it.
fn Piece.level(self, source: Recording, edit bytes: List<u8>) {
  source.read_blocks(@first, @first + @curve.peaks.size, edit bytes)
  size = blocks.bytes_in_block(source.layout)
  for index in 0..@curve.peaks.size {
    edit block = bytes[index * size..min((index + 1) * size, bytes.size)]
    @curve.apply(index, edit block) catch _ { fail source.file.error(:changed) }
  }
}

// Measures a recording, and hands out its pieces in order. `measured` and `handed_out` count
// blocks, and `planned` is what's left of the latest curve, from its block `planned_at` on.
type Survey {
  thresholds: meter.Thresholds,
  finder: passages.Finder,
  follower: speech.Follower = speech.Follower(batch),
  planner: curve.Planner,
  buffer: List<u8> = [],
  measured: Size = 0,
  handed_out: Size = 0,
  planned: Curve? = none,
  planned_at: Size = 0,
}

fn Survey.new(source: Recording, settings: Settings) -> Survey {
  Survey {
    thresholds: settings.thresholds,
    finder: passages.Finder(source.layout, settings.min_silence),
    planner: curve.Planner(settings.target),
  }
}

fn Survey.measure_more(edit self, source: Recording) {
  require @measured < blocks.count(source.layout)

  count = blocks.count(source.layout)
  end = min(@measured + source.blocks_in(recording.piece_bytes), count)
  source.each_block(@measured, end, edit @buffer, bytes => {
    measurement = meter.measure(bytes, @thresholds)
    @finder.add(passages.mark(measurement))
    @follower.add(measurement, (block, loudness) => @planner.add(block.peak, loudness))
  })

  @measured = end
  if end == count {
    @follower.finish((block, loudness) => @planner.add(block.peak, loudness))
    @planner.finish()
  }
}

fn Survey.next(edit self, source: Recording) -> Piece? {
  count = blocks.count(source.layout)
  if @handed_out == count { return none }
  while @measured < min(@handed_out + lead, count) { @measure_more(source) }
  loop {
    if @planned is some(planned) and @planned_at < planned.peaks.size {
      size = min(source.blocks_in(recording.piece_bytes), planned.peaks.size - @planned_at)
      piece = Piece { first: @handed_out, curve: planned.part(@planned_at, @planned_at + size) }
      @planned_at += size
      @handed_out += size
      return piece
    }

    // A pause's gain isn't known until the speech after it has been measured.
    (@planned, @planned_at) = (@planner.next(2 * batch), 0)
    if @planned is none { @measure_more(source) }
  }
}

// Passes the whole file to `add` with its samples scaled. Everything else, such as a title or
// chapter marks, is copied as it is.
fn copy_leveled(source: Recording, settings: Settings, add: fn([u8]) fails io.Error) -> Timeline {
  source.file.read_with(max_bytes: source.layout.start, f: add)
  var survey = Survey(source, settings), bytes = List<u8>()
  while survey.next(source) is some(piece) {
    piece.level(source, edit bytes)
    add(bytes)
  }

  source.file.read_with(at: blocks.offset_of(source.layout, survey.handed_out), f: add)
  survey.finder.finish()
}

pub fn save_copy(file: io.File, output: Path, settings: Settings) -> Timeline {
  var timeline = Timeline { passages: [], length: 0s }

  // All the reading is inside the save, so that's abandoned if the recording changes meanwhile.
  io.save_with(output, add => {
    timeline = file.fail_if_changed(() => copy_leveled(Recording(file), settings, add))
  })

  timeline
}
