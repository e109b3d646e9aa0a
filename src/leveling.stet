// Writes the leveled copy in one sweep. Measuring runs a little ahead of the piece that's being
// leveled, so the disk has work from the start, and memory doesn't grow with the recording.
import cores
import file_changes { Writer }
import io
import ./batches { Judged }
import ./blocks { Power }
import ./curve { Ramp, Target }
import ./gain
import ./meter { Measurement }
import ./outputs { Output }
import ./passages { Timeline }
import ./pcm
import ./pieces { Piece, are_leveled }
import ./reading { Reading, Settings, with_recording }
import ./recording { Recording }
import ./room_tone
import ./saving
import ./speech
import ./survey { Survey, piece_bytes }
import ./wav { Layout }
import ./writing { Sink }

// Everything but the samples, such as a title or chapter marks, is copied as it is.
fn copy_bytes(source: Recording, from: Size, to: Size, add: fn([u8]) fails io.Error) {
  var bytes = List<u8>(), at = from
  while at < to {
    source.read_bytes(at, min(at + piece_bytes, to), edit bytes)
    add(bytes)
    at += bytes.size
  }
}

fn tail_start(layout: Layout) -> Size { blocks.offset_of(layout, blocks.count(layout)) }

// The buffers of pieces that have been written, for any core to fill again.
locked port Spares = Buffers { take_one, put_back }
type Buffers { lists: List<List<u8>> = [] }

fn Buffers.take_one(edit self) -> List<u8> { @lists.pop() else [] }
fn Buffers.put_back(edit self, take bytes: List<u8>) { @lists.push(bytes) }

// One core can measure while another scales and a third writes. More would only wait for the disk.
const stages = 3

// Each core holds several pieces, so only one is used if a block is huge. One is also quickest if
// there's nothing to write.
fn useful_cores(source: Recording, sink: Sink) -> Size {
  claim result >= 1

  if sink is :nowhere(_) { 1 } else { min(stages, source.blocks_in(16 << 20)) }
}

// The copy so far. For the proofs, `bytes` is all that was written, and `ramps` has each block's.
type Draft {
  sink: Sink,
  bytes: ProofOnly<List<u8>> = proof_only([]),
  ramps: ProofOnly<List<Ramp>> = proof_only([]),
}

fn Draft.add(edit self, bytes: [u8]) {
  spec start = (old @sink).position()
  claim if succeeds { @bytes == old @bytes + bytes and @ramps == old @ramps }

  // The writer gets just those bytes, in order.
  claim @sink.is_file() == (old @sink).is_file()
  claim if succeeds { @sink.position() == start + bytes.size }
  claim never uses Writer.add except [writing.append]
  claim before writing.append(writer, part) { appears_at(bytes, part, writer.position() - start) }

  @sink.add(bytes)
  @bytes = proof_only(@bytes + bytes)
}

fn Draft.add_unchanged(edit self, source: Recording, from: Size, to: Size) {
  require from <= to
  claim if succeeds { @ramps == old @ramps and (old @bytes).is_prefix_of(@bytes) }
  claim if succeeds { @bytes.size == old @bytes.size + to - from }
  claim if succeeds { @sink.position() == (old @sink).position() + to - from }
  claim @sink.is_file() == (old @sink).is_file()
  claim every file: List<u8> {
    if succeeds and source.holds(file) and to <= file.size { @bytes == old @bytes + file[from..to] }
  }

  copy_bytes(source, from, to, bytes => @add(bytes))
}

// Whether the draft ends where the last of its blocks does.
spec fn Draft.is_in_step(self, layout: Layout) -> Bool {
  @bytes.size == blocks.start_of(layout, @ramps.size) and @sink.position() == @bytes.size
}

// Whether it has the file's head, and then its first blocks, leveled.
spec fn Draft.is_start_of_copy(self, file: [u8], layout: Layout) -> Bool {
  opaque

  layout.start <= min(file.size, @bytes.size)
    and @bytes[..layout.start] == file[..layout.start]
    and are_leveled(file, layout, 0, @ramps, @bytes[layout.start..])
}

data Leveled { piece: Piece, bytes: List<u8> }

fn Draft.add_piece(edit self, leveled: Leveled, layout: Layout) {
  spec ramps = leveled.piece.curve.ramps()
  claim if succeeds {
    @bytes == old @bytes + leveled.bytes and @ramps == old @ramps + ramps
  }

  claim @sink.is_file() == (old @sink).is_file()
  claim if succeeds {
    @sink.position() == (old @sink).position() + leveled.bytes.size
  }

  claim every file: List<u8> {
    if succeeds
        and (old self).is_start_of_copy(file, layout)
        and are_leveled(file, layout, old @ramps.size, ramps, leveled.bytes) {
      @is_start_of_copy(file, layout)
    }
  }

  @add(leveled.bytes)
  @ramps = proof_only(@ramps + ramps)
}

// A fold can't have invariants, so these claims also say what holds after each piece.
fn add_pieces(source: Recording, take start: Draft, take fresh: Survey) -> (Draft, Survey) {
  proved require fresh.ramps.size == 0 and fresh.is_for(source.layout)
  proved require start.ramps.size == 0 and start.is_in_step(source.layout)
  claim if succeeds {
    (draft, sweep) = result
    draft.ramps == sweep.ramps
      and draft.is_in_step(source.layout)
      and draft.sink.is_file() == (old start).sink.is_file()
      and sweep.is_for(source.layout)
      and sweep.goes_as(old fresh)
  }

  claim if succeeds { result.1.ramps.size == blocks.total(source.layout) }
  claim every file: List<u8> {
    if succeeds and source.holds(file) and (old start).is_start_of_copy(file, source.layout) {
      result.0.is_start_of_copy(file, source.layout)
    }
  }

  claim every file: List<u8> {
    if succeeds and source.holds(file) and (old fresh).agrees_with(file, source.layout) {
      result.1.agrees_with(file, source.layout)
    }
  }

  with Spares = Buffers {} {
    cores.fold_stream(
      fresh,
      (edit ahead) => ahead.next(source),
      :in_order,
      start,
      piece => {
        var bytes = Spares.take_one()
        piece.level(source, edit bytes)
        Leveled { piece, bytes }
      },
      (edit so_far, take leveled) => {
        so_far.add_piece(leveled, source.layout)
        Spares.put_back(take leveled.bytes)
      },
    )
  }
}

// What a run measured, found, planned and wrote. `room` is the room's power.
pub spec data Account {
  room: Power?,
  measured: List<Measurement>,
  judged: List<Judged>,
  ramps: List<Ramp>,
  bytes: List<u8>,
}

// Every block is measured and planned, and then leveled, once and in order. Nothing else changes.
spec fn Account.is_right_for(
  self,
  file: [u8],
  layout: Layout,
  settings: Settings,
  target: Target,
) -> Bool {
  @bytes.size == file.size
    and layout.end() <= file.size
    and @bytes[..layout.start] == file[..layout.start]
    and @bytes[layout.end()..] == file[layout.end()..]
    and @measured.size == blocks.total(layout)
    and @ramps.size == blocks.total(layout)
    and survey.are_measured(file, layout, settings.thresholds, @measured)
    and (@room is none) == (settings.room is none)
    and batches.are_judged(@measured, @room, @judged)
    and curve.is_plan(survey.heard_of(@judged, target), @ramps)
    and are_leveled(file, layout, 0, @ramps, @bytes[layout.start..layout.end()])
}

// No block is boosted unless one within 0.6 s of it has more than four times the room's power.
pub proof fn the_rooms_noise_is_not_boosted(
  account: Account,
  file: [u8],
  layout: Layout,
  settings: Settings,
  target: Target,
  room: Power,
  at: Size,
) {
  require account.is_right_for(file, layout, settings, target), account.room == room
  require at < account.ramps.size
  require every near in max(at - 30, 0)..min(at + 31, blocks.total(layout)) {
    samples = pcm.values(blocks.bytes_of(file, layout, near))
    meter.energy_of(samples) * room.samples <= 4 * room.energy * samples.size
  }

  claim max(account.ramps[at].from, account.ramps[at].to) <= gain.unity

  prove every near in max(at - 30, 0)..min(at + 31, blocks.total(layout)) {
    blocks.is_silent(account.measured[near], room)
  } by {
    unfold survey.are_measured(file, layout, settings.thresholds, account.measured)
  }

  prove not speech.has_sound_near(account.measured, room, at)
}

data Copied { timeline: Timeline, account: ProofOnly<Account> }

fn write_copy(reading: Reading, target: Target, edit sink: Sink) -> Copied {
  require sink.position() == 0

  // Every byte goes through the draft, and none is written twice.
  claim never uses files except [files.read, Writer.add, Writer.flush, Writer.sync]
  claim never uses Writer.add except [Draft.add]
  claim if succeeds { sink.is_file() == (old sink).is_file() }

  // The copy is exactly as long as the recording.
  claim if succeeds { sink.position() == reading.source.size }
  claim every file: List<u8> {
    if succeeds and reading.source.holds(file) {
      result.account.is_right_for(file, reading.source.layout, reading.settings, target)
    }
  }

  claim if succeeds { result.account.room == reading.tone?.power }

  source = reading.source
  cores.at_most(useful_cores(source, sink))
  var head = Draft { sink: replace(edit sink, :nowhere(0)) }
  head.add_unchanged(source, 0, source.layout.start)
  var (draft, sweep) = add_pieces(source, head, Survey(reading, target))
  proof survey.pieces_make_up_the_plan(sweep, source.layout)
  spec body = draft.bytes
  draft.add_unchanged(source, tail_start(source.layout), source.size)
  prove draft.bytes[source.layout.start..source.layout.end()] == body[source.layout.start..]
  spec account = Account {
    room: sweep.follower.room,
    measured: sweep.follower.measured,
    judged: sweep.follower.judged,
    ramps: draft.ramps,
    bytes: draft.bytes,
  }

  sink = take draft.sink
  Copied { timeline: sweep.timeline(), account: proof_only(account) }
}

pub fn save_copy(file: io.File, output: Output, settings: Settings, target: Target) -> Timeline {
  // Only the output is written, by one save that's all or nothing, and it holds only the copy.
  claim never uses files except [files.read, file_changes.save_by_writer, write_copy, Writer.sync]
  claim before file_changes.save_by_writer(path, durable, _) { path == output.path and durable }

  // The copy is dropped only if it's for /dev/null.
  claim before write_copy(_, _, sink) { sink.is_file() or output.path.display() == "/dev/null" }

  // The copy is made with the settings that were asked for, and the room tone that they name.
  claim before write_copy(used, aim, _) { used.settings == settings and aim == target }
  claim before write_copy(used, _, _) {
    if settings.room is some(asked) {
      any room_tone.measure(_, choice) returned found { choice == asked and used.tone == found }
    }
  }

  // It succeeds only if a whole copy was made, and the recording wasn't seen to change.
  claim if succeeds { write_copy returned _ }
  claim if succeeds { io.File.fail_if_changed returned _ }

  // The output's name is looked at again, once the copy is whole.
  claim before outputs.look_before_saving(looked, recording) {
    looked.path == output.path
      and looked.may_replace == output.may_replace
      and recording?.name == file.name
      and io.File.fail_if_changed returned _
  }

  var timeline = Timeline { passages: [], length: 0s }

  // All the reading is inside the save, so that's abandoned if the recording changes meanwhile.
  saving.save(output, file, (edit sink) => {
    timeline =
      with_recording(file, settings, reading => write_copy(reading, target, edit sink).timeline)
  })

  timeline
}
