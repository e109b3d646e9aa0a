// Measures a recording and plans its gain, a little ahead of the pieces that it hands out.
import ./batches { Follower, Judged }
import ./blocks { Power }
import ./curve { Curve, Heard, Ramp }
import ./meter { Measurement, Thresholds }
import ./passages { Timeline }
import ./pcm
import ./pieces { Piece }
import ./reading { Reading }
import ./recording { Recording }
import ./wav { Layout }

// Up to a dozen pieces are under way at once. Larger ones are no quicker.
pub const piece_bytes = 64 * 1024

// Loudness and gains are worked out for this many blocks at a time. Each batch also goes over the
// 17 s around it, so a smaller one is slower.
const batch = 512

// Measuring stays this many blocks ahead, which covers a batch, its surroundings and most pauses.
// So it seldom has to catch up while the writing waits.
const lead = 1536

// Whether these are the measurements of the file's first blocks, in order.
pub spec fn are_measured(
  file: [u8],
  layout: Layout,
  thresholds: Thresholds,
  measured: [Measurement],
) -> Bool {
  opaque

  every at, block in measured {
    samples = pcm.values(blocks.bytes_of(file, layout, at))
    block.is_of(samples, thresholds) and block.energy == meter.energy_of(samples)
  }
}

pub spec fn heard_of(judged: [Judged], target: curve.Target) -> [Heard] {
  claim result.size == judged.size

  judged.map(block => curve.heard_as(block.peak, block.loudness, target))
}

// `measured` and `handed_out` count blocks, and `planned` is what's left of the latest curve, from
// its block `planned_at` on. For the proofs, `ramps` has every block that was handed out.
pub type Survey {
  pub readonly thresholds: Thresholds,
  finder: passages.Finder,
  pub readonly follower: Follower,
  pub readonly planner: curve.Planner,
  buffer: List<u8> = [],
  measured: Size = 0,
  handed_out: Size = 0,
  planned: Curve? = none,
  planned_at: Size = 0,
  pub readonly ramps: ProofOnly<List<Ramp>> = proof_only([]),
}
  claim @measured == @follower.measured.size and @handed_out == @ramps.size
  claim @planner.heard == heard_of(@follower.judged, @planner.target)
  claim @follower.has_ended == @planner.has_ended
  claim if @planner.has_ended { @follower.judged.size == @measured }
  claim if @planned is some(planned) {
    @planned_at <= planned.peaks.size and @planner.ramps == @ramps + planned.ramps()[@planned_at..]
  } else {
    @planner.ramps == @ramps
  }

// Whether this could be a survey of a recording with this layout.
pub spec fn Survey.is_for(self, layout: Layout) -> Bool {
  @measured <= blocks.total(layout) and @planner.has_ended == (@measured == blocks.total(layout))
}

// Whether it measures by these thresholds, judges by this room's power and plans for this target.
pub spec fn Survey.goes_by(
  self,
  thresholds: Thresholds,
  room: Power?,
  target: curve.Target,
) -> Bool {
  @thresholds == thresholds and @follower.room == room and @planner.target == target
}

pub spec fn Survey.goes_as(self, other: Survey) -> Bool {
  @goes_by(other.thresholds, other.follower.room, other.planner.target)
}

pub spec fn Survey.agrees_with(self, file: [u8], layout: Layout) -> Bool {
  opaque

  are_measured(file, layout, @thresholds, @follower.measured)
}

pub fn Survey.new(reading: Reading, target: curve.Target) -> Survey {
  claim result.is_for(reading.source.layout)
  claim result.goes_by(reading.settings.thresholds, reading.tone?.power, target)
  claim result.ramps.size == 0 and result.follower.measured.size == 0
  claim every file: List<u8> { result.agrees_with(file, reading.source.layout) }

  Reading { source, settings, tone } = reading
  Survey {
    thresholds: settings.thresholds,
    finder: passages.Finder(source.layout, settings.min_silence, tone),
    follower: Follower(batch, tone?.power),
    planner: curve.Planner(target),
  }
}

inline fn add_all(edit planner: curve.Planner, judged: [Judged]) {
  claim planner.heard == old planner.heard + heard_of(judged, planner.target)
  claim planner.ramps == old planner.ramps and planner.target == old planner.target
  claim planner.has_ended == old planner.has_ended

  for block in judged { planner.add(block.peak, block.loudness) }
}

fn Survey.measure_more(edit self, source: Recording) {
  require @measured < blocks.count(source.layout), not @planner.has_ended
  claim @ramps == old @ramps and @goes_as(old self)
  claim if succeeds and (old self).is_for(source.layout) { @is_for(source.layout) }
  claim every file: List<u8> {
    if succeeds and source.holds(file) and (old self).agrees_with(file, source.layout) {
      @agrees_with(file, source.layout)
    }
  }

  count = blocks.count(source.layout)
  end = min(@measured + source.blocks_in(piece_bytes), count)
  source.read_blocks(@measured, end, edit @buffer)
  for at in @measured..end {
    invariant @follower.measured.size == at and @planner.has_ended == old @planner.has_ended
    invariant @planner.heard == heard_of(@follower.judged, @planner.target)
    invariant every file: List<u8> {
      if source.holds(file) and (old self).agrees_with(file, source.layout) {
        are_measured(file, source.layout, @thresholds, @follower.measured)
      }
    }

    (from, to) = blocks.span(source.layout, @measured, at)

    measurement = meter.measure(@buffer[from..to], @thresholds)
    @finder.add(passages.mark(measurement, @follower.room))
    add_all(edit @planner, @follower.add(measurement))
  }

  @measured = end
  if end == count {
    add_all(edit @planner, @follower.finish())
    @planner.finish()
  }
}

pub fn Survey.next(edit self, source: Recording) -> Piece? {
  claim @goes_as(old self)

  // Each piece begins with the block after the last one's, and has those blocks' part of the plan.
  claim if succeeds and result is some(piece) {
    piece.first == old @ramps.size and @ramps == old @ramps + piece.curve.ramps()
  }

  claim if succeeds and result is none {
    @ramps == old @ramps and @ramps.size == blocks.total(source.layout)
  }

  claim if succeeds and (old self).is_for(source.layout) { @is_for(source.layout) }
  claim every file: List<u8> {
    if succeeds and source.holds(file) and (old self).agrees_with(file, source.layout) {
      @agrees_with(file, source.layout)
    }
  }

  count = blocks.count(source.layout)
  if @handed_out == count { return none }
  while @measured < min(@handed_out + lead, count) {
    // The prover doesn't always find this by itself.
    invariant every file: List<u8> {
      if source.holds(file) and (old self).agrees_with(file, source.layout) {
        @agrees_with(file, source.layout)
      }
    }

    @measure_more(source)
  }

  loop {
    // Nor this.
    invariant every file: List<u8> {
      if source.holds(file) and (old self).agrees_with(file, source.layout) {
        @agrees_with(file, source.layout)
      }
    }

    if @planned is some(planned) and @planned_at < planned.peaks.size {
      size = min(source.blocks_in(piece_bytes), planned.peaks.size - @planned_at)
      piece = Piece { first: @handed_out, curve: planned.part(@planned_at, @planned_at + size) }
      @planned_at += size
      @handed_out += size
      @ramps = proof_only(@ramps + piece.curve.ramps())
      return piece
    }

    // A pause's gain isn't known until the speech after it has been measured.
    (@planned, @planned_at) = (@planner.next(batch), 0)
    if @planned is none { @measure_more(source) }
  }
}

pub fn Survey.timeline(edit self) -> Timeline { @finder.finish() }

// Once every block has been handed out, the pieces' gains make up the whole recording's plan.
pub proof fn pieces_make_up_the_plan(survey: Survey, layout: Layout) {
  require survey.is_for(layout), survey.ramps.size == blocks.total(layout)
  claim survey.follower.measured.size == blocks.total(layout)
  claim curve.is_plan(heard_of(survey.follower.judged, survey.planner.target), survey.ramps)
}
