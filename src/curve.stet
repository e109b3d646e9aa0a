// Plans the gain as a recording's blocks go by, and applies it to a block at a time.
part proofs/curve

import ./gain { Gain, unity }
import ./pcm { Magnitude }

// The samples that were passed to `apply` are louder than those that were measured.
pub data Unexpected {}

// Block i ramps from `gains[i]` to `gains[i + 1]`, so there's no step between two blocks.
pub type Curve { pub readonly peaks: List<Magnitude>, pub readonly gains: List<Gain> }
  claim @gains.size == @peaks.size + 1
  claim every at, peak in @peaks { gain.is_safe(peak, max(@gains[at], @gains[at + 1])) }
  claim every at in 1..@gains.size { is_gentle(@gains[at - 1], @gains[at]) }

spec fn is_gentle(a: Int, b: Int) -> Bool { 8 * max(a, b) <= 9 * min(a, b) }

// The gain changes by at most an eighth in a block, which is about 1 dB.
fn highest_beside(neighbor: Gain) -> Int { neighbor + neighbor / 8 }

// Lowers each gain as little as it takes to make the curve smooth. So the gain is already down
// when a loud block begins.
fn smooth(limits: [Gain]) -> List<Gain> {
  claim result.size == limits.size
  claim every at, limit in limits { result[at] <= limit }
  claim every at in 1..result.size { is_gentle(result[at - 1], result[at]) }
  claim every at, each in result { is_held_down(limits, at, each) }

  var gains = copy limits
  prove every at, each in gains { each >= eased(limits[at], (at - at).abs()) }
  for at in 1..gains.size {
    // This pass limits each rise. The next limits each fall, and makes no rise too steep.
    invariant every i in 1..at { 8 * gains[i] <= 9 * gains[i - 1] }
    invariant every i, each in gains { is_held_down(limits, i, each) }

    proof held_down_beside(limits, at - 1, gains[at - 1], at)
    gains[at] = min(gains[at], highest_beside(gains[at - 1]))
  }

  for at in reverse 1..gains.size {
    invariant every i in 1..gains.size { 8 * gains[i] <= 9 * gains[i - 1] }
    invariant every i, each in gains { is_held_down(limits, i, each) }

    proof held_down_beside(limits, at, gains[at], at - 1)
    gains[at - 1] = min(gains[at - 1], highest_beside(gains[at]))
  }

  gains
}

// The curve of the blocks from `first` up to but not including `end`.
pub fn Curve.part(self, first: Size, end: Size) -> Curve {
  require first <= end <= @peaks.size
  claim result.peaks == @peaks[first..end] and result.gains == @gains[first..end + 1]

  Curve { peaks: copy @peaks[first..end], gains: copy @gains[first..end + 1] }
}

// These are narrow because every block of a pause is kept until the pause ends.
type Peak = u16 where it <= pcm.full_scale
type WantedGain = u32 where lowest_gain <= it <= gain.max_gain

// `wanted` is the gain that the block would get if it had no peak and no neighbors.
type Block { peak: Peak, wanted: WantedGain, is_pause: Bool }
  claim not @is_pause or @wanted <= unity

fn plan(blocks: [Block]) -> Curve {
  require blocks.size > 0
  claim result.peaks.size == blocks.size
  claim every at, block in blocks { result.peaks[at] == block.peak }

  // A pause is never boosted.
  claim every at, block in blocks {
    if block.is_pause { result.gains[at] <= unity and result.gains[at + 1] <= unity }
  }

  // No gain is lower than it has to be.
  claim every edge, each in result.gains { is_highest(limits_of(blocks), edge, each) }

  var limits: List<Gain> = List.filled(blocks.size + 1, gain.max_gain)
  for at, block in blocks {
    invariant limits.size == blocks.size + 1
    invariant every edge in 0..at + 1 { limits[edge] == edge_limit(limits_of(blocks)[..at], edge) }

    limit = min(Int(block.wanted), gain.highest_safe(block.peak))
    limits[at] = min(limits[at], limit)
    limits[at + 1] = limit
  }

  gains = smooth(limits)
  proof smoothed_is_highest(limits_of(blocks), limits, gains)
  Curve { peaks: blocks.map(block => Int(block.peak)), gains }
}

// The RMS to bring speech to. The lowest is -54 dBFS, which takes full scale to `lowest_gain`.
pub type Target = Int where 64 <= it <= pcm.full_scale
const lowest_gain = 8

// The gain that brings speech of this power to the target.
fn speech_gain(power: F64, target: Target) -> Gain {
  claim result >= lowest_gain

  // It's right to the nearest step, unless it would take more than the largest boost.
  claim if 0.0001 <= power <= 32_768.0 * 32_768.0 {
    exact = F64(unity * target) / power.sqrt()
    (F64(result) - min(exact, F64(gain.max_gain))).abs() <= 0.501
  }

  (F64(unity) * F64(target) / power.sqrt()).round().to_int_clamped(lowest_gain, gain.max_gain)
}

// Even the lowest gain can rise to the highest in this many blocks, so smoothing reaches no
// further.
const easing_reach = blocks_to_rise()

fn blocks_to_rise() -> Size {
  var current: Int = lowest_gain, count: Size = 0
  while current < gain.max_gain { (current, count) = (highest_beside(current), count + 1) }
  count
}

// Gives the curve that planning a whole recording would, a part at a time. The first `done` blocks
// have been planned, and are kept for the next ones' sake. The last `pause` are waiting for the
// speech after them. `before` is the gain of the latest speech.
pub type Planner {
  target: Target,
  blocks: Deque<Block> = Deque(),
  done: Size = 0,
  pause: Size = 0,
  before: Gain = unity,
  has_ended: Bool = false,
}

pub fn Planner.new(target: Target) -> Planner { Planner { target } }

// `loudness` is the power of the speech around the block, or none in a pause. A pause is never
// boosted. It's also turned down as far as the speech on either side of it is, or its hiss would
// rise whenever a loud speaker stopped.
pub fn Planner.add(edit self, peak: Magnitude, loudness: F64?) {
  claim @blocks.size == old @blocks.size + 1 and @done == old @done
  claim @blocks[@blocks.size - 1].is_pause == (loudness is none)
  claim every at in 0..old @blocks.size { @blocks[at].is_pause == (old @blocks)[at].is_pause }

  if loudness is some(power) {
    @before = speech_gain(power, @target)
    for at in @blocks.size - @pause..@blocks.size {
      block = @blocks[at]
      @blocks[at] = Block { ..block, wanted: min(block.wanted, u32(@before)) }
    }

    @pause = 0
    @blocks.push_back(Block { peak: u16(peak), wanted: u32(@before), is_pause: false })
  } else {
    @pause += 1
    @blocks.push_back(Block { peak: u16(peak), wanted: u32(min(@before, unity)), is_pause: true })
  }
}

pub fn Planner.finish(edit self) { @has_ended = true }

// The curve of the next blocks, up to `max_blocks` of them, or none if it isn't known yet.
pub fn Planner.next(edit self, max_blocks: Size) -> Curve? {
  // A pause is never boosted, whichever part it falls in.
  claim if result is some(part) {
    every at in 0..part.peaks.size {
      if (old @blocks)[old @done + at].is_pause { max(part.gains[at], part.gains[at + 1]) <= unity }
    }
  }

  // The next part begins with the block after this one's last.
  claim if result is some(part) {
    @blocks.size - @done == old @blocks.size - old @done - part.peaks.size
      and every at in @done..@blocks.size {
        @blocks[at] == (old @blocks)[old @done + part.peaks.size + at - @done]
      }
  }

  claim if result is none { @blocks == old @blocks and @done == old @done }

  known = if @has_ended { @blocks.size } else { @blocks.size - @pause - easing_reach }
  end = min(known, @done + max_blocks)
  if end <= @done { return none }

  window = List.filled_by(min(end + easing_reach, @blocks.size), at => @blocks[at])
  part = plan(window).part(@done, end)
  @done = min(end, easing_reach)
  for _ in 0..end - @done { @blocks.pop_front() }
  part
}

pub fn Curve.apply(self, index: Size, edit block: [u8]) {
  require index < @peaks.size, 2 <= block.size <= pcm.max_bytes
  claim fails == any at in 0..block.size / 2 { pcm.magnitude(old block, at) > @peaks[index] }
  claim if succeeds {
    every at in 0..block.size / 2 {
      (before, after) = (pcm.value(old block, at), pcm.value(block, at))
      after.abs() <= gain.ceiling
        and gain.is_scaled(before, after, @gains[index], @gains[index + 1])
    }
  }

  // The block has been read a second time, and someone may have changed the file in between.
  if gain.peak_of(block) > @peaks[index] { fail Unexpected {} }
  gain.ramp(edit block, @gains[index], @gains[index + 1])
}
