// Writes the leveled copy in one sweep. Measuring runs a little ahead of the piece that's being
// leveled, so the disk has work from the start, and memory doesn't grow with the recording.
import cores
import file_changes { Writer }
import io
import tasks
import ./blocks
import ./curve { Ramp }
import ./meter { Measurement }
import ./passages { Timeline }
import ./recording { Recording }
import ./speech { Judged }
import ./survey { Piece, Settings, Survey, piece_bytes }
import ./wav { Layout }

// Whether `bytes` are the file's blocks from `first` on, each leveled by its ramp.
spec fn are_leveled(file: [u8], layout: Layout, first: Int, ramps: [Ramp], bytes: [u8]) -> Bool {
  base = blocks.start_of(layout, first)
  first >= 0
    and blocks.start_of(layout, first + ramps.size) - base == bytes.size
    and every at, ramp in ramps {
      (from, to) = (blocks.start_of(layout, first + at), blocks.start_of(layout, first + at + 1))
      curve.is_leveled(
        blocks.bytes_of(file, layout, first + at),
        bytes[from - base..to - base],
        ramp,
      )
    }
}

// Reads the piece into `bytes`, and scales it.
fn level(piece: Piece, source: Recording, edit bytes: List<u8>) {
  spec base = blocks.start_of(source.layout, piece.first)
  spec ramps = piece.curve.ramps()
  claim if succeeds {
    bytes.size == blocks.start_of(source.layout, piece.first + ramps.size) - base
  }

  claim every file: List<u8> {
    if succeeds and source.holds(file) {
      are_leveled(file, source.layout, piece.first, ramps, bytes)
    }
  }

  source.read_blocks(piece.first, piece.first + piece.curve.peaks.size, edit bytes)
  spec original = bytes
  for index in 0..piece.curve.peaks.size {
    spec done = blocks.start_of(source.layout, piece.first + index) - base

    invariant bytes.size == original.size and bytes[done..] == original[done..]
    invariant every file: List<u8> {
      if source.holds(file) {
        are_leveled(file, source.layout, piece.first, ramps[..index], bytes[..done])
      }
    }

    (from, to) = blocks.span(source.layout, piece.first, piece.first + index)
    spec before = bytes
    piece.curve.apply(index, edit bytes[from..to]) catch _ { fail source.file.error(:changed) }
    prove bytes[..to] == before[..from] + bytes[from..to]
    prove every file: List<u8> {
      if source.holds(file) {
        are_leveled(file, source.layout, piece.first, ramps[..index + 1], bytes[..to])
      }
    } by {
      prove before[from..to] == blocks.bytes_of(file, source.layout, piece.first + index)
      prove are_leveled(file, source.layout, piece.first + index, [ramps[index]], bytes[from..to])
      leveled_join(
        file,
        source.layout,
        piece.first,
        ramps[..index],
        before[..from],
        [ramps[index]],
        bytes[from..to],
      )
      prove ramps[..index + 1] == ramps[..index] + [ramps[index]]
    }
  }
}

proof fn leveled_join(
  file: [u8],
  layout: Layout,
  first: Int,
  ramps: [Ramp],
  bytes: [u8],
  more_ramps: [Ramp],
  more_bytes: [u8],
) {
  require are_leveled(file, layout, first, ramps, bytes)
  require are_leveled(file, layout, first + ramps.size, more_ramps, more_bytes)
  claim are_leveled(file, layout, first, ramps + more_ramps, bytes + more_bytes)

  (base, middle) = (blocks.start_of(layout, first), blocks.start_of(layout, first + ramps.size))
  prove every at, ramp in ramps + more_ramps {
    (from, to) = (blocks.start_of(layout, first + at), blocks.start_of(layout, first + at + 1))
    curve.is_leveled(
      blocks.bytes_of(file, layout, first + at),
      (bytes + more_bytes)[from - base..to - base],
      ramp,
    )
  } by {
    (start, end) = (blocks.start_of(layout, first + at), blocks.start_of(layout, first + at + 1))
    if at < ramps.size {
      prove (bytes + more_bytes)[start - base..end - base] == bytes[start - base..end - base]
    } else {
      prove ramp == more_ramps[at - ramps.size]
      prove (bytes + more_bytes)[start - base..end - base]
        == more_bytes[start - middle..end - middle]
    }
  }
}

// Everything but the samples, such as a title or chapter marks, is copied as it is.
fn copy_bytes(source: Recording, from: Size, to: Size, add: fn([u8]) fails io.Error) {
  var bytes = List<u8>(), at = from
  while at < to {
    source.read_bytes(at, min(at + piece_bytes, to), edit bytes)
    add(bytes)
    at += bytes.size
  }
}

fn copy_head(source: Recording, add: fn([u8]) fails io.Error) {
  copy_bytes(source, 0, source.layout.start, add)
}

fn copy_tail(source: Recording, add: fn([u8]) fails io.Error) {
  copy_bytes(source, blocks.offset_of(source.layout, blocks.count(source.layout)), source.size, add)
}

fn copy_on_one_core(
  source: Recording,
  settings: Settings,
  add: fn([u8]) fails io.Error,
) -> Timeline {
  copy_head(source, add)
  var sweep = Survey(source, settings), bytes = List<u8>()
  while sweep.next(source) is some(piece) {
    level(piece, source, edit bytes)
    add(bytes)
  }

  copy_tail(source, add)
  sweep.timeline()
}

// The buffers of pieces that have been written, for any core to fill again.
locked port Spares = Buffers { take_one, put_back }
type Buffers { lists: List<List<u8>> = [] }

fn Buffers.take_one(edit self) -> List<u8> { @lists.pop() else [] }
fn Buffers.put_back(edit self, take bytes: List<u8>) { @lists.push(bytes) }

// Starts a sync, and doesn't wait for it. The race ends only the wait, and the sync carries on. If
// it fails later, so does the save's own sync.
fn start_sync(edit writer: Writer) {
  claim if succeeds { writer.position() == (old writer).position() }

  writer.flush()
  (failure, _) = tasks.race(
    () => {
      writer.sync() catch error {
        return if error.reason is :canceled { none } else { error }
      }

      none
    },
    () => tasks.sleep(0s),
  )

  if failure is some(error) { fail error }
}

// The system is much quicker to write at round offsets, and a Writer writes once it holds this
// much.
const write_bytes = 256 * 1024

// While several cores are at work, nothing goes to the disk until there's a sync.
const sync_interval = 16 * write_bytes

// A claim about the calls of `Writer.add` would hide what they do to its position.
fn append(edit writer: Writer, bytes: [u8]) {
  claim if succeeds { writer.position() == (old writer).position() + bytes.size }

  writer.add(bytes)
}

fn write(edit writer: Writer, bytes: [u8]) {
  spec start = (old writer).position()
  claim if succeeds { writer.position() == start + bytes.size }

  var at: Size = 0
  while at < bytes.size {
    invariant writer.position() == start + at

    part = bytes[at..].first_items(write_bytes - writer.position() % write_bytes)
    append(edit writer, part)
    at += part.size
    if writer.position() % sync_interval == 0 { start_sync(edit writer) }
  }
}

// One core can measure while another scales and a third writes. More would only wait for the disk.
const stages = 3

// The copy so far. For the proofs, `bytes` is all that was written, and `ramps` has each block's.
type Draft {
  writer: Writer,
  bytes: ProofOnly<List<u8>> = proof_only([]),
  ramps: ProofOnly<List<Ramp>> = proof_only([]),
}

fn Draft.add(edit self, bytes: [u8]) {
  spec start = (old @writer).position()
  claim if succeeds { @bytes == old @bytes + bytes and @ramps == old @ramps }

  // The writer gets just those bytes, in order.
  claim if succeeds { @writer.position() == start + bytes.size }
  claim before append(writer, part) { appears_at(bytes, part, writer.position() - start) }

  write(edit @writer, bytes)
  @bytes = proof_only(@bytes + bytes)
}

fn Draft.add_unchanged(edit self, source: Recording, from: Size, to: Size) {
  require from <= to
  claim if succeeds { @ramps == old @ramps and (old @bytes).is_prefix_of(@bytes) }
  claim if succeeds { @bytes.size == old @bytes.size + to - from }
  claim if succeeds { @writer.position() == (old @writer).position() + to - from }
  claim every file: List<u8> {
    if succeeds and source.holds(file) and to <= file.size { @bytes == old @bytes + file[from..to] }
  }

  copy_bytes(source, from, to, bytes => @add(bytes))
}

// Whether the draft ends where the last of its blocks does.
spec fn Draft.is_in_step(self, layout: Layout) -> Bool {
  @bytes.size == blocks.start_of(layout, @ramps.size) and @writer.position() == @bytes.size
}

// Whether it has the file's head, and then its first blocks, leveled.
spec fn Draft.is_start_of_copy(self, file: [u8], layout: Layout) -> Bool {
  opaque

  layout.start <= min(file.size, @bytes.size)
    and @bytes[..layout.start] == file[..layout.start]
    and are_leveled(file, layout, 0, @ramps, @bytes[layout.start..])
}

data Leveled { piece: Piece, bytes: List<u8> }

fn Draft.add_piece(edit self, leveled: Leveled, layout: Layout) {
  spec ramps = leveled.piece.curve.ramps()
  claim if succeeds {
    @bytes == old @bytes + leveled.bytes and @ramps == old @ramps + ramps
  }

  claim if succeeds {
    @writer.position() == (old @writer).position() + leveled.bytes.size
  }

  claim every file: List<u8> {
    if succeeds
        and (old self).is_start_of_copy(file, layout)
        and are_leveled(file, layout, old @ramps.size, ramps, leveled.bytes) {
      @is_start_of_copy(file, layout)
    }
  }

  prove every file: List<u8> {
    if @is_start_of_copy(file, layout)
        and are_leveled(file, layout, @ramps.size, ramps, leveled.bytes) {
      are_leveled(file, layout, 0, @ramps + ramps, (@bytes + leveled.bytes)[layout.start..])
    }
  } by {
    leveled_join(file, layout, 0, @ramps, @bytes[layout.start..], ramps, leveled.bytes)
    prove (@bytes + leveled.bytes)[layout.start..] == @bytes[layout.start..] + leveled.bytes
  }

  @add(leveled.bytes)
  @ramps = proof_only(@ramps + ramps)
}

// A fold can't have invariants, so these claims also say what holds after each piece.
fn add_pieces(
  source: Recording,
  settings: Settings,
  take start: Draft,
  take fresh: Survey,
) -> (Draft, Survey) {
  proved require fresh.ramps.size == 0 and fresh.is_for(source.layout, settings)
  proved require start.ramps.size == 0 and start.is_in_step(source.layout)
  claim if succeeds {
    (draft, sweep) = result
    draft.ramps == sweep.ramps
      and draft.is_in_step(source.layout)
      and sweep.is_for(source.layout, settings)
  }

  claim if succeeds { result.1.ramps.size == blocks.total(source.layout) }
  claim every file: List<u8> {
    if succeeds and source.holds(file) and (old start).is_start_of_copy(file, source.layout) {
      result.0.is_start_of_copy(file, source.layout)
    }
  }

  claim every file: List<u8> {
    if succeeds and source.holds(file) and (old fresh).agrees_with(file, source.layout) {
      result.1.agrees_with(file, source.layout)
    }
  }

  with Spares = Buffers {} {
    cores.fold_stream(
      fresh,
      (edit ahead) => ahead.next(source),
      :in_order,
      start,
      piece => {
        var bytes = Spares.take_one()
        level(piece, source, edit bytes)
        Leveled { piece, bytes }
      },
      (edit so_far, take leveled) => {
        so_far.add_piece(leveled, source.layout)
        Spares.put_back(take leveled.bytes)
      },
    )
  }
}

// What a run measured, found, planned and wrote.
spec data Account {
  measured: List<Measurement>,
  judged: List<Judged>,
  ramps: List<Ramp>,
  bytes: List<u8>,
}

// Every block is measured and planned, and then leveled, once and in order. Nothing else changes.
spec fn Account.is_right_for(self, file: [u8], layout: Layout, settings: Settings) -> Bool {
  @bytes.size == file.size
    and layout.end() <= file.size
    and @bytes[..layout.start] == file[..layout.start]
    and @bytes[layout.end()..] == file[layout.end()..]
    and @measured.size == blocks.total(layout)
    and @ramps.size == blocks.total(layout)
    and survey.are_measured(file, layout, settings.thresholds, @measured)
    and speech.are_judged(@measured, @judged)
    and curve.is_plan(survey.heard_of(@judged, settings.target), @ramps)
    and are_leveled(file, layout, 0, @ramps, @bytes[layout.start..layout.end()])
}

data Copied { timeline: Timeline, account: ProofOnly<Account> }

fn copy_on_several_cores(source: Recording, settings: Settings, edit writer: Writer) -> Copied {
  require writer.position() == 0

  // The copy is exactly as long as the recording.
  claim if succeeds { writer.position() == source.size }
  claim every file: List<u8> {
    if succeeds and source.holds(file) {
      result.account.is_right_for(file, source.layout, settings)
    }
  }

  var head = Draft { writer: writer.take() }
  head.add_unchanged(source, 0, source.layout.start)

  // Each core holds several pieces, so only one is used if a block is huge.
  cores.at_most(min(stages, source.blocks_in(16 << 20)))
  var (draft, sweep) = add_pieces(source, settings, head, Survey(source, settings))
  proof survey.pieces_make_up_the_plan(sweep, source.layout, settings)
  spec body = draft.bytes
  draft.add_unchanged(
    source,
    blocks.offset_of(source.layout, blocks.count(source.layout)),
    source.size,
  )
  prove draft.bytes[source.layout.start..source.layout.end()] == body[source.layout.start..]
  spec account = Account {
    measured: sweep.follower.measured,
    judged: sweep.follower.judged,
    ramps: draft.ramps,
    bytes: draft.bytes,
  }

  writer = take draft.writer
  Copied { timeline: sweep.timeline(), account: proof_only(account) }
}

pub fn save_copy(file: io.File, output: Path, settings: Settings) -> Timeline {
  var timeline = Timeline { passages: [], length: 0s }

  // All the reading is inside the save, so that's abandoned if the recording changes meanwhile.
  // A Writer can't write to /dev/null, which `save_with` can.
  if io.stat(output) is some(stat) and stat.kind is not :file {
    io.save_with(output, add => {
      timeline = file.fail_if_changed(() => copy_on_one_core(Recording(file), settings, add))
    })
  } else {
    file_changes.save_by_writer(output, f: (edit writer) => {
      timeline = file.fail_if_changed(
        () => copy_on_several_cores(Recording(file), settings, edit writer).timeline
      )
    })
  }

  timeline
}
