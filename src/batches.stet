// Works out the speech's loudness a batch of blocks at a time, as they're measured.
part proofs/batches

import ./blocks { Power }
import ./meter { Measurement }
import ./pcm
import ./smoothing { loudness, loudness_reach }
import ./speech { has_sound_near, is_even_from, powers_of }

// A block's peak, and the power of the speech around it, or none if it's in a pause.
pub data Judged { peak: pcm.Magnitude, loudness: F64? }

// Whether these are about the first of the blocks, in order, with no speech found inside a silence
// or an even stretch.
pub spec fn are_judged(measured: [Measurement], room: Power?, judged: [Judged]) -> Bool {
  judged.size <= measured.size and every at, block in judged {
    block.peak == measured[at].peak
      and (block.loudness is none or has_sound_near(measured, room, at))
  }
}

// Nothing around five even seconds below -20 dBFS can end their pause more than 0.6 s from an edge.
pub proof fn a_fan_is_a_pause(
  measured: [Measurement],
  room: Power?,
  judged: [Judged],
  first: Size,
  trough: Int,
) {
  require are_judged(measured, room, judged), first + 250 <= judged.size
  require every at in first..first + 250 {
    trough <= powers_of(measured)[at] <= min(6 * trough, 3276 * 3276)
  }

  claim every at in first + 30..first + 220 { judged[at].loudness is none }
}

// Gives the same answers as `loudness`, `batch` blocks at a time, so that it needs few of them.
// The first `done` blocks in the window have been passed on, and are kept for the next ones' sake.
// For the proofs, `measured` has every block that was added, and `judged` every one passed on.
pub type Follower {
  batch: Size,
  pub readonly room: Power?,
  window: List<Measurement> = [],
  done: Size = 0,
  pub readonly has_ended: Bool = false,
  pub readonly measured: ProofOnly<List<Measurement>> = proof_only([]),
  pub readonly judged: ProofOnly<List<Judged>> = proof_only([]),
}
  claim are_judged(@measured, @room, @judged)
  claim @done == min(@judged.size, loudness_reach)
  claim @window == @measured[@judged.size - @done..]
  claim @has_ended or @judged.size == 0 or @judged.size + loudness_reach <= @measured.size

pub fn Follower.new(batch: Size, room: Power? = none) -> Follower {
  claim result.measured.size == 0 and not result.has_ended and result.room == room

  Follower { batch, room }
}

fn Follower.pass_on(edit self, end: Size) -> List<Judged> {
  require @done <= end <= @window.size, @has_ended or end + loudness_reach <= @window.size
  claim @measured == old @measured and identical(@judged, old @judged + result)

  // Each block is passed on with the loudness that was found for it.
  claim result.size == end - old @done
  claim every at, block in result {
    identical(block.loudness, loudness(old @window, @room)[old @done + at])
  }

  levels = loudness(@window, @room)
  judged = List.filled_by(end - @done, at => {
    Judged { peak: @window[@done + at].peak, loudness: levels[@done + at] }
  })

  prove every at, block in judged {
    block.loudness is none or has_sound_near(@measured, @room, @judged.size + at)
  } by {
    only_near_blocks_count(@window, @done + at, @measured, @judged.size - @done, @room)
  }

  @judged = proof_only(@judged + judged)
  @done = min(end, loudness_reach)
  @window.remove_range(0, end - @done)
  judged
}

// Returns the earlier blocks whose loudness is now known.
pub inline fn Follower.add(edit self, block: Measurement) -> List<Judged> {
  require not @has_ended
  claim @measured == old @measured + [block] and identical(@judged, old @judged + result)
  claim not @has_ended

  @window.push(block)
  @measured = proof_only(@measured + [block])
  if @window.size >= @done + @batch + loudness_reach { @pass_on(@done + @batch) } else { [] }
}

// Returns the rest, when the recording has ended.
pub fn Follower.finish(edit self) -> List<Judged> {
  claim @measured == old @measured and identical(@judged, old @judged + result)
  claim @judged.size == @measured.size and @has_ended

  @has_ended = true
  @pass_on(@window.size)
}
