// Writes the leveled copy in one sweep. Measuring runs a little ahead of the piece that's being
// leveled, so the disk has work from the start, and memory doesn't grow with the recording.
import cores
import file_changes { Writer }
import io
import tasks
import ./blocks
import ./curve { Ramp }
import ./passages { Timeline }
import ./recording { Recording }
import ./survey { Piece, Settings, Survey, piece_bytes }
import ./wav { Layout }

// Whether `bytes` are the file's blocks from `first` on, each leveled by its ramp.
spec fn are_leveled(file: [u8], layout: Layout, first: Int, ramps: [Ramp], bytes: [u8]) -> Bool {
  base = blocks.start_of(layout, first)
  first >= 0
    and blocks.start_of(layout, first + ramps.size) - base == bytes.size
    and every at, ramp in ramps {
      (from, to) = (blocks.start_of(layout, first + at), blocks.start_of(layout, first + at + 1))
      curve.is_leveled(
        blocks.bytes_of(file, layout, first + at),
        bytes[from - base..to - base],
        ramp,
      )
    }
}

// Reads the piece into `bytes`, and scales it.
fn level(piece: Piece, source: Recording, edit bytes: List<u8>) {
  spec base = blocks.start_of(source.layout, piece.first)
  spec ramps = piece.curve.ramps()
  claim if succeeds {
    bytes.size == blocks.start_of(source.layout, piece.first + ramps.size) - base
  }

  claim every file: List<u8> {
    if succeeds and source.holds(file) {
      are_leveled(file, source.layout, piece.first, ramps, bytes)
    }
  }

  source.read_blocks(piece.first, piece.first + piece.curve.peaks.size, edit bytes)
  spec original = bytes
  for index in 0..piece.curve.peaks.size {
    spec done = blocks.start_of(source.layout, piece.first + index) - base

    invariant bytes.size == original.size and bytes[done..] == original[done..]
    invariant every file: List<u8> {
      if source.holds(file) {
        are_leveled(file, source.layout, piece.first, ramps[..index], bytes[..done])
      }
    }

    (from, to) = blocks.span(source.layout, piece.first, piece.first + index)
    spec before = bytes
    piece.curve.apply(index, edit bytes[from..to]) catch _ { fail source.file.error(:changed) }
    prove bytes[..to] == before[..from] + bytes[from..to]
    prove every file: List<u8> {
      if source.holds(file) {
        are_leveled(file, source.layout, piece.first, ramps[..index + 1], bytes[..to])
      }
    } by {
      prove before[from..to] == blocks.bytes_of(file, source.layout, piece.first + index)
      prove are_leveled(file, source.layout, piece.first + index, [ramps[index]], bytes[from..to])
      leveled_join(
        file,
        source.layout,
        piece.first,
        ramps[..index],
        before[..from],
        [ramps[index]],
        bytes[from..to],
      )
      prove ramps[..index + 1] == ramps[..index] + [ramps[index]]
    }
  }
}

proof fn leveled_join(
  file: [u8],
  layout: Layout,
  first: Int,
  ramps: [Ramp],
  bytes: [u8],
  more_ramps: [Ramp],
  more_bytes: [u8],
) {
  require are_leveled(file, layout, first, ramps, bytes)
  require are_leveled(file, layout, first + ramps.size, more_ramps, more_bytes)
  claim are_leveled(file, layout, first, ramps + more_ramps, bytes + more_bytes)

  (base, middle) = (blocks.start_of(layout, first), blocks.start_of(layout, first + ramps.size))
  prove every at, ramp in ramps + more_ramps {
    (from, to) = (blocks.start_of(layout, first + at), blocks.start_of(layout, first + at + 1))
    curve.is_leveled(
      blocks.bytes_of(file, layout, first + at),
      (bytes + more_bytes)[from - base..to - base],
      ramp,
    )
  } by {
    (start, end) = (blocks.start_of(layout, first + at), blocks.start_of(layout, first + at + 1))
    if at < ramps.size {
      prove (bytes + more_bytes)[start - base..end - base] == bytes[start - base..end - base]
    } else {
      prove ramp == more_ramps[at - ramps.size]
      prove (bytes + more_bytes)[start - base..end - base]
        == more_bytes[start - middle..end - middle]
    }
  }
}

// Everything but the samples, such as a title or chapter marks, is copied as it is.
fn copy_bytes(source: Recording, from: Size, to: Size, add: fn([u8]) fails io.Error) {
  var bytes = List<u8>(), at = from
  while at < to {
    source.read_bytes(at, min(at + piece_bytes, to), edit bytes)
    add(bytes)
    at += bytes.size
  }
}

fn copy_head(source: Recording, add: fn([u8]) fails io.Error) {
  copy_bytes(source, 0, source.layout.start, add)
}

fn copy_tail(source: Recording, add: fn([u8]) fails io.Error) {
  copy_bytes(source, blocks.offset_of(source.layout, blocks.count(source.layout)), source.size, add)
}

fn copy_on_one_core(
  source: Recording,
  settings: Settings,
  add: fn([u8]) fails io.Error,
) -> Timeline {
  copy_head(source, add)
  var sweep = Survey(source, settings), bytes = List<u8>()
  while sweep.next(source) is some(piece) {
    level(piece, source, edit bytes)
    add(bytes)
  }

  copy_tail(source, add)
  sweep.timeline()
}

// The buffers of pieces that have been written, for any core to fill again.
locked port Spares = Buffers { take_one, put_back }
type Buffers { lists: List<List<u8>> = [] }

fn Buffers.take_one(edit self) -> List<u8> { @lists.pop() else [] }
fn Buffers.put_back(edit self, take bytes: List<u8>) { @lists.push(bytes) }

// Starts a sync, and doesn't wait for it. The race ends only the wait, and the sync carries on. If
// it fails later, so does the save's own sync.
fn start_sync(edit writer: Writer) {
  claim if succeeds { writer.position() == (old writer).position() }

  writer.flush()
  (failure, _) = tasks.race(
    () => {
      writer.sync() catch error {
        return if error.reason is :canceled { none } else { error }
      }

      none
    },
    () => tasks.sleep(0s),
  )

  if failure is some(error) { fail error }
}

// The system is much quicker to write at round offsets, and a Writer writes once it holds this
// much.
const write_bytes = 256 * 1024

// While several cores are at work, nothing goes to the disk until there's a sync.
const sync_interval = 16 * write_bytes

fn write(edit writer: Writer, bytes: [u8]) {
  spec start = (old writer).position()
  claim if succeeds { writer.position() == start + bytes.size }

  var at: Size = 0
  while at < bytes.size {
    invariant writer.position() == start + at

    part = bytes[at..].first_items(write_bytes - writer.position() % write_bytes)
    writer.add(part)
    at += part.size
    if writer.position() % sync_interval == 0 { start_sync(edit writer) }
  }
}

// One core can measure while another scales and a third writes. More would only wait for the disk.
const stages = 3

fn copy_on_several_cores(source: Recording, settings: Settings, edit writer: Writer) -> Timeline {
  copy_head(source, bytes => writer.add(bytes))

  // Each core holds several pieces, so only one is used if a block is huge.
  cores.at_most(min(stages, source.blocks_in(16 << 20)))
  with Spares = Buffers {} {
    var (output, sweep) = cores.fold_stream(
      Survey(source, settings),
      (edit ahead) => ahead.next(source),
      :in_order,
      writer.take(),
      piece => {
        var bytes = Spares.take_one()
        level(piece, source, edit bytes)
        bytes
      },
      (edit so_far, take bytes) => {
        write(edit so_far, bytes)
        Spares.put_back(bytes)
      },
    )

    writer = output
    copy_tail(source, bytes => writer.add(bytes))
    sweep.timeline()
  }
}

pub fn save_copy(file: io.File, output: Path, settings: Settings) -> Timeline {
  var timeline = Timeline { passages: [], length: 0s }

  // All the reading is inside the save, so that's abandoned if the recording changes meanwhile.
  // A Writer can't write to /dev/null, which `save_with` can.
  if io.stat(output) is some(stat) and stat.kind is not :file {
    io.save_with(output, add => {
      timeline = file.fail_if_changed(() => copy_on_one_core(Recording(file), settings, add))
    })
  } else {
    file_changes.save_by_writer(output, f: (edit writer) => {
      timeline =
        file.fail_if_changed(() => copy_on_several_cores(Recording(file), settings, edit writer))
    })
  }

  timeline
}
