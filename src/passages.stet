// Finds the silences and the clipped passages among a recording's blocks, as they go by.
import ./blocks { Power }
import ./meter { Measurement }
import ./room_tone { RoomTone }
import ./wav

// Clipping that comes back within half a second is part of the same passage.
const clipping_gap = blocks.per_second / 2

// A tick is up to this many blocks that aren't silent, with that many silent ones on each side.
const max_tick_blocks = 3
const tick_margin = 10

pub type Kind = silence | clipping(samples: Int)
pub data Passage { start: Duration, end: Duration, kind: Kind }

// A recording's passages, in the order in which they start, and its room tone if that was measured.
pub data Timeline { passages: List<Passage>, length: Duration, tone: RoomTone? = none }

// All that the list needs to know about a block. `clipped` counts samples.
pub data Mark { is_silent: Bool, clipped: u32 }

pub fn mark(block: Measurement, room: Power? = none) -> Mark {
  Mark { is_silent: blocks.is_silent(block, room), clipped: u32(block.clipped) }
}

// The blocks from `first` up to but not including `end`.
data Silence { first: Size, end: Size }
data Overload { first: Size, end: Size, samples: Size }

fn is_tick_between(before: Silence, after: Silence) -> Bool {
  after.first - before.end <= max_tick_blocks
    and before.end - before.first >= tick_margin
    and after.end - after.first >= tick_margin
}

// `silent_since` and `overload` are the passages that a later block may still lengthen. `latest` is
// the last silence that ended, which may turn out to go on after a tick.
pub type Finder {
  layout: wav.Layout,
  min_silence: Duration,
  tone: RoomTone?,
  next_block: Size = 0,
  silent_since: Size? = none,
  latest: Silence? = none,
  overload: Overload? = none,
  silences: List<Passage> = [],
  overloads: List<Passage> = [],
}

pub fn Finder.new(layout: wav.Layout, min_silence: Duration, tone: RoomTone? = none) -> Finder {
  Finder { layout, min_silence, tone }
}

fn Finder.passage(self, first: Size, end: Size, kind: Kind) -> Passage {
  Passage { start: blocks.time_of(@layout, first), end: blocks.time_of(@layout, end), kind }
}

fn Finder.list_latest(edit self) {
  latest = @latest.take() else return
  silence = @passage(latest.first, latest.end, :silence)
  if silence.end - silence.start >= @min_silence { @silences.push(silence) }
}

// Without a room tone, a tick splits a silence like any other sound.
fn Finder.end_silence(edit self) {
  first = @silent_since.take() else return
  ended = Silence { first, end: @next_block }
  if @tone is not none and @latest is some(before) and is_tick_between(before, ended) {
    @latest = Silence { first: before.first, end: ended.end }
  } else {
    @list_latest()
    @latest = ended
  }
}

fn Finder.end_overload(edit self) {
  overload = @overload.take() else return
  @overloads.push(@passage(overload.first, overload.end, :clipping(overload.samples)))
}

fn Finder.add_clipping(edit self, samples: Size) {
  if @overload is some(last) and @next_block - last.end > clipping_gap { @end_overload() }
  so_far = @overload else Overload { first: @next_block, end: @next_block, samples: 0 }
  @overload = Overload { ..so_far, end: @next_block + 1, samples: so_far.samples + samples }
}

pub inline fn Finder.add(edit self, block: Mark) {
  if block.is_silent != (@silent_since is not none) {
    if block.is_silent { @silent_since = @next_block } else { @end_silence() }
  }

  if block.clipped > 0 { @add_clipping(block.clipped) }
  @next_block += 1
}

pub fn Finder.finish(edit self) -> Timeline {
  @end_silence()
  @list_latest()
  @end_overload()
  var passages = @silences + @overloads
  passages.sort_by(each => each.start)
  Timeline { passages, length: blocks.time_of(@layout, @next_block), tone: @tone }
}
