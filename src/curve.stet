// Plans the gain as a recording's blocks go by, and applies it to a block at a time.
part proofs/curve

import ./gain { Gain, unity }
import ./pcm { Magnitude }

// The samples that were passed to `apply` are louder than those that were measured.
pub data Unexpected {}

// Block i ramps from `gains[i]` to `gains[i + 1]`, so there's no step between two blocks.
pub type Curve { pub readonly peaks: List<Magnitude>, pub readonly gains: List<Gain> }
  claim @gains.size == @peaks.size + 1
  claim every at, peak in @peaks { gain.is_safe(peak, max(@gains[at], @gains[at + 1])) }
  claim every at in 1..@gains.size { is_gentle(@gains[at - 1], @gains[at]) }

spec fn is_gentle(a: Int, b: Int) -> Bool { 8 * max(a, b) <= 9 * min(a, b) }

// The gain changes by at most an eighth in a block, which is about 1 dB.
fn highest_beside(neighbor: Gain) -> Int { neighbor + neighbor / 8 }

// Lowers each gain as little as it takes to make the curve smooth. So the gain is already down
// when a loud block begins.
fn smooth(limits: [Gain]) -> List<Gain> {
  claim result.size == limits.size
  claim every at, limit in limits { result[at] <= limit }
  claim every at in 1..result.size { is_gentle(result[at - 1], result[at]) }
  claim every at, each in result { is_held_down(limits, at, each) }

  var gains = copy limits
  for at in 1..gains.size {
    // This pass limits each rise. The next limits each fall, and makes no rise too steep.
    invariant every i in 1..at { 8 * gains[i] <= 9 * gains[i - 1] }

    gains[at] = min(gains[at], highest_beside(gains[at - 1]))
  }

  for at in reverse 1..gains.size {
    invariant every i in 1..gains.size { 8 * gains[i] <= 9 * gains[i - 1] }
    invariant every i, each in gains { is_held_down(limits, i, each) }

    gains[at - 1] = min(gains[at - 1], highest_beside(gains[at]))
  }

  gains
}

// The curve of the blocks from `first` up to but not including `end`.
pub fn Curve.part(self, first: Size, end: Size) -> Curve {
  require first <= end <= @peaks.size
  claim result.peaks == @peaks[first..end] and result.gains == @gains[first..end + 1]

  Curve { peaks: copy @peaks[first..end], gains: copy @gains[first..end + 1] }
}

// These are narrow because every block of a pause is kept until the pause ends.
type Peak = u16 where it <= pcm.full_scale
type WantedGain = u32 where lowest_gain <= it <= gain.max_gain

// `wanted` is the gain that the block would get if it had no peak and no neighbors.
type Block { peak: Peak, wanted: WantedGain }

fn plan(blocks: [Block]) -> Curve {
  require blocks.size > 0
  claim result.peaks.size == blocks.size
  claim every at, block in blocks { result.peaks[at] == block.peak }

  // No gain is higher or lower than it has to be.
  claim every edge, each in result.gains { is_highest(limits_of(blocks), edge, each) }

  var limits: List<Gain> = List.filled(blocks.size + 1, gain.max_gain)
  for at, block in blocks {
    invariant every edge in 0..at + 1 { limits[edge] == edge_limit(limits_of(blocks)[..at], edge) }

    limit = min(Int(block.wanted), gain.highest_safe(block.peak))
    limits[at] = min(limits[at], limit)
    limits[at + 1] = limit
  }

  gains = smooth(limits)
  proof smoothed_is_highest(limits_of(blocks), limits, gains)
  Curve { peaks: blocks.map(block => Int(block.peak)), gains }
}

// The RMS to bring speech to. The lowest is -54 dBFS, which takes full scale to `lowest_gain`.
pub type Target = Int where 64 <= it <= pcm.full_scale
const lowest_gain = 8

// The gain that brings speech of this power to the target.
fn speech_gain(power: F64, target: Target) -> Gain {
  claim result >= lowest_gain

  // It's right to the nearest step, unless it would take more than the largest boost.
  claim if 0.0001 <= power <= 32_768.0 * 32_768.0 {
    exact = F64(unity * target) / power.sqrt()
    (F64(result) - min(exact, F64(16 * unity))).abs() <= 0.501
  }

  (F64(unity) * F64(target) / power.sqrt()).round().to_int_clamped(lowest_gain, gain.max_gain)
}

// Even the lowest gain can rise to the highest in this many blocks, so smoothing reaches no
// further.
const easing_reach = blocks_to_rise()

fn blocks_to_rise() -> Size {
  var current: Int = lowest_gain, count: Size = 0
  while current < gain.max_gain { (current, count) = (highest_beside(current), count + 1) }
  count
}

// What the plan knows of a block. `speech` is the gain that brings the speech around it to the
// target, or none in a pause.
pub spec data Heard { peak: Magnitude, speech: WantedGain? }

pub spec fn heard_as(peak: Magnitude, loudness: F64?, target: Target) -> Heard {
  Heard {
    peak,
    speech: if loudness is some(power) { u32(speech_gain(power, target)) } else { none },
  }
}

// The gain of the last speech before this block, and of the first from this block on.
spec fn gain_before(heard: [Heard], at: Int) -> Int {
  require 0 <= at <= heard.size
  claim lowest_gain <= result <= gain.max_gain

  if at == 0 { return unity }
  if heard[at - 1].speech is some(speech) { speech } else { gain_before(heard, at - 1) }
}

spec fn gain_after(heard: [Heard], at: Int) -> Int {
  require 0 <= at <= heard.size
  claim lowest_gain <= result <= gain.max_gain
  decreases heard.size - at

  if at == heard.size { return unity }
  if heard[at].speech is some(speech) { speech } else { gain_after(heard, at + 1) }
}

spec fn wanted_gain(heard: [Heard], at: Int) -> Int {
  require 0 <= at < heard.size

  if heard[at].speech is some(speech) { return speech }
  min(unity, min(gain_before(heard, at), gain_after(heard, at)))
}

// The gains at a block's two ends.
pub spec data Ramp { from: Int, to: Int }

pub spec fn Curve.ramps(self) -> [Ramp] {
  claim result.size == @peaks.size
  claim every at, ramp in result { ramp == Ramp { from: @gains[at], to: @gains[at + 1] } }

  range_list(0, @peaks.size).map(at => Ramp { from: @gains[at], to: @gains[at + 1] })
}

// Whether the volume never jumps, and no block gets more gain than it wants or its peak can take.
pub spec fn is_allowed(heard: [Heard], ramps: [Ramp]) -> Bool {
  ramps.size == heard.size and every at, ramp in ramps {
    (at == 0 or ramp.from == ramps[at - 1].to)
      and is_gentle(ramp.from, ramp.to)
      and max(ramp.from, ramp.to) <= wanted_gain(heard, at)
      and gain.is_safe(heard[at].peak, max(ramp.from, ramp.to))
  }
}

// A whole recording's plan is allowed, and no allowed curve is higher at any point.
pub spec fn is_plan(heard: [Heard], ramps: [Ramp]) -> Bool {
  is_allowed(heard, ramps) and every other: List<Ramp> {
    if is_allowed(heard, other) {
      every at, ramp in ramps { other[at].from <= ramp.from and other[at].to <= ramp.to }
    }
  }
}

pub proof fn pauses_are_not_boosted(heard: [Heard], ramps: [Ramp]) {
  require is_plan(heard, ramps)
  claim every at, ramp in ramps {
    heard[at].speech is not none or max(ramp.from, ramp.to) <= unity
  }
}

// A plan can't keep its rules by turning everything down.
pub proof fn speech_keeps_its_gain(heard: [Heard], ramps: [Ramp], level: Gain) {
  require is_plan(heard, ramps)
  require every block in heard {
    block.speech is some(speech) and speech >= level and gain.is_safe(block.peak, level)
  }

  claim every ramp in ramps { min(ramp.from, ramp.to) >= level }

  prove is_allowed(heard, heard.map(_ => Ramp { from: level, to: level }))
}

// Gives the curve that planning a whole recording would, a part at a time. The first `done` blocks
// have been planned, and are kept for the next ones' sake. The last `pause` are waiting for the
// speech after them. `before` is the gain of the latest speech. For the proofs, `heard` has every
// block that was added, and `ramps` every one that was planned.
pub type Planner {
  pub readonly target: Target,
  blocks: Deque<Block> = Deque(),
  done: Size = 0,
  pause: Size = 0,
  before: Gain = unity,
  pub readonly has_ended: Bool = false,
  pub readonly heard: ProofOnly<List<Heard>> = proof_only([]),
  pub readonly ramps: ProofOnly<List<Ramp>> = proof_only([]),
}
  claim if @has_ended and @ramps.size == @heard.size { is_plan(@heard, @ramps) }
  claim are_highest(limits_for(@heard), @ramps)
  claim @done == min(@ramps.size, easing_reach) and @done <= @blocks.size
  claim are_last_blocks(@heard, @ramps.size - @done, @blocks.items())
  claim ends_in_pause(@heard, @pause) and @before == gain_before(@heard, @heard.size)
  claim @has_ended or @ramps.size == 0 or @ramps.size + easing_reach + @pause <= @heard.size

pub fn Planner.new(target: Target) -> Planner {
  claim result.target == target and not result.has_ended
  claim result.heard.size == 0 and result.ramps.size == 0

  Planner { target }
}

// `loudness` is the power of the speech around the block, or none in a pause. A pause is never
// boosted. It's also turned down as far as the speech on either side of it is, or its hiss would
// rise whenever a loud speaker stopped.
pub fn Planner.add(edit self, peak: Magnitude, loudness: F64?) {
  require not @has_ended
  claim @heard == old @heard + [heard_as(peak, loudness, @target)]
  claim @ramps == old @ramps and @target == old @target and not @has_ended

  spec next = heard_as(peak, loudness, @target)
  proof hearing_more(@heard, @pause, next)
  proof keeps_highest(@heard, @pause, next, @ramps)
  @heard = proof_only(@heard + [next])
  if loudness is some(power) {
    @before = speech_gain(power, @target)
    for at in @blocks.size - @pause..@blocks.size {
      invariant every i in at..@blocks.size { @blocks[i] == (old @blocks)[i] }
      invariant every i in 0..at { @blocks[i].is_for(@heard, @ramps.size - @done + i) }

      block = @blocks[at]
      @blocks[at] = Block { ..block, wanted: min(block.wanted, u32(@before)) }
    }

    @pause = 0
    @blocks.push_back(Block { peak: u16(peak), wanted: u32(@before) })
  } else {
    @pause += 1
    @blocks.push_back(Block { peak: u16(peak), wanted: u32(min(@before, unity)) })
  }
}

pub fn Planner.finish(edit self) {
  claim @has_ended and @heard == old @heard and @ramps == old @ramps and @target == old @target

  @has_ended = true
}

// The curve of the next blocks, up to `max_blocks` of them, or none if it isn't known yet.
pub fn Planner.next(edit self, max_blocks: Size) -> Curve? {
  claim @heard == old @heard and @has_ended == old @has_ended and @target == old @target
  claim if result is some(part) {
    part.peaks.size > 0 and @ramps == old @ramps + part.ramps()
  } else {
    @ramps == old @ramps
  }

  // Each block is checked against its own peak.
  claim if result is some(part) {
    every at, peak in part.peaks { peak == @heard[old @ramps.size + at].peak }
  }

  // Once the recording has ended, no block is held back.
  claim if @has_ended and max_blocks > 0 and result is none { @ramps.size == @heard.size }

  known = if @has_ended { @blocks.size } else { @blocks.size - @pause - easing_reach }
  end = min(known, @done + max_blocks)
  if end <= @done { return none }

  window = List.filled_by(min(end + easing_reach, @blocks.size), at => @blocks[at])
  part = plan(window).part(@done, end)
  spec dropped = @ramps.size - @done
  prove limits_of(window) == limits_for(@heard)[dropped..dropped + window.size]
  prove every at, each in part.gains { is_highest(limits_for(@heard), @ramps.size + at, each) } by {
    only_near_limits_count(
      limits_of(window),
      @done + at,
      limits_for(@heard),
      @ramps.size + at,
      each,
    )
  }

  @ramps = proof_only(@ramps + part.ramps())
  proof highest_is_plan(@heard, @ramps)
  @done = min(end, easing_reach)
  for popped in 0..end - @done {
    invariant @blocks.items() == (old @blocks).items()[popped..]

    @blocks.pop_front()
  }

  part
}

// Whether each sample has been scaled by a gain from the ramp, and none is above -1 dBFS.
pub spec fn is_leveled(original: [u8], leveled: [u8], ramp: Ramp) -> Bool {
  leveled.size == original.size and every at in 0..leveled.size / 2 {
    (before, after) = (pcm.value(original, at), pcm.value(leveled, at))
    after.abs() <= 29_204 and gain.is_scaled(before, after, ramp.from, ramp.to)
  }
}

pub fn Curve.apply(self, index: Size, edit block: [u8]) {
  require index < @peaks.size, 2 <= block.size <= pcm.max_bytes
  claim fails == any at in 0..block.size / 2 { pcm.magnitude(old block, at) > @peaks[index] }
  claim if succeeds { is_leveled(old block, block, @ramps()[index]) }

  // The block has been read a second time, and someone may have changed the file in between.
  if gain.peak_of(block) > @peaks[index] { fail Unexpected {} }
  gain.ramp(edit block, @gains[index], @gains[index + 1])
}
