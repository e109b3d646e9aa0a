// Why the plan is the highest curve that the blocks allow. An edge is where one block ends and the
// next begins, and a block's limit is the highest gain that it may have at either of its edges.
part of curve

// How high the gain can be, `steps` blocks away from where it's `from`.
spec fn eased(from: Int, steps: Int) -> Int {
  claim if from >= 0 { result >= from }
  decreases max(steps, 0)

  if steps <= 0 { return from }
  before = eased(from, steps - 1)
  before + before / 8
}

proof fn eased_grows(low: Int, high: Int, fewer: Int, more: Int) {
  require 0 <= low <= high, 0 <= fewer <= more
  claim eased(low, fewer) <= eased(high, more)
  decreases more

  if more > 0 { eased_grows(low, high, max(fewer - 1, 0), more - 1) }
}

spec fn limit_of(wanted: Int, peak: Int) -> Int {
  if peak <= 0 { wanted } else { min(wanted, gain.ceiling * unity / peak) }
}

spec fn limits_of(blocks: [Block]) -> [Int] {
  claim result.size == blocks.size
  claim every at, block in blocks { result[at] == limit_of(block.wanted, block.peak) }
  claim are_limits(result)

  blocks.map(block => limit_of(block.wanted, block.peak))
}

spec fn are_limits(limits: [Int]) -> Bool {
  every limit in limits { lowest_gain <= limit <= gain.max_gain }
}

spec fn edge_limit(limits: [Int], edge: Int) -> Int {
  min(limits.get(edge - 1) else gain.max_gain, limits.get(edge) else gain.max_gain)
}

// The number of whole blocks between an edge and a block.
spec fn distance(edge: Int, block: Int) -> Int {
  if block >= edge { block - edge } else { edge - 1 - block }
}

// Whether every block's limit can be reached from this gain, and one couldn't from a higher one.
spec fn is_highest(limits: [Int], edge: Int, level: Int) -> Bool {
  (every at in 0..limits.size { level <= eased(limits[at], distance(edge, at)) })
    and any at in 0..limits.size { level >= eased(limits[at], distance(edge, at)) }
}

// Whether the limit at some edge keeps the gain at this one from being any higher.
spec fn is_held_down(edge_limits: [Int], edge: Int, level: Int) -> Bool {
  any other in 0..edge_limits.size { level >= eased(edge_limits[other], (edge - other).abs()) }
}

spec fn keeps_limits(limits: [Int], gains: [Int]) -> Bool {
  gains.size == limits.size + 1 and every at in 0..limits.size {
    max(gains[at], gains[at + 1]) <= limits[at] and is_gentle(gains[at], gains[at + 1])
  }
}

// A gentle curve can't get away from a limit any faster than `eased` does.
proof fn stays_near_limit(limits: [Int], gains: [Int], edge: Int, at: Int) {
  require keeps_limits(limits, gains), 0 <= edge <= limits.size, 0 <= at < limits.size
  claim gains[edge] <= eased(limits[at], distance(edge, at))
  decreases distance(edge, at)

  if edge < at { stays_near_limit(limits, gains, edge + 1, at) }
  if edge > at + 1 { stays_near_limit(limits, gains, edge - 1, at) }
}

proof fn smoothed_is_highest(limits: [Int], edge_limits: [Int], gains: [Int]) {
  require limits.size > 0, are_limits(limits), keeps_limits(limits, gains)
  require edge_limits.size == gains.size
  require every edge, limit in edge_limits { limit == edge_limit(limits, edge) }
  require every edge, each in gains { is_held_down(edge_limits, edge, each) }
  claim every edge, each in gains { is_highest(limits, edge, each) }

  prove every edge, each in gains { is_highest(limits, edge, each) } by {
    prove every at in 0..limits.size { each <= eased(limits[at], distance(edge, at)) } by {
      stays_near_limit(limits, gains, edge, at)
    }
  }
}

proof fn far_limits_allow_any_gain(limit: Int, steps: Int) {
  require limit >= lowest_gain, steps >= easing_reach
  claim eased(limit, steps) >= gain.max_gain

  // This is how `easing_reach` was chosen.
  prove eased(lowest_gain, easing_reach) >= gain.max_gain

  eased_grows(lowest_gain, limit, easing_reach, steps)
}

// This is why a batch needs only its surroundings, and so begins where the last one ended.
proof fn only_near_limits_count(these: [Int], here: Int, those: [Int], there: Int, level: Int) {
  require are_limits(these), are_limits(those), 0 <= here <= these.size, 0 <= there <= those.size
  require every at in here - easing_reach..here + easing_reach {
    these.get(at) == those.get(at - here + there)
  }

  require is_highest(these, here, level)
  claim is_highest(those, there, level)

  beside = min(here, these.size - 1)
  prove these.get(beside) == those.get(beside - here + there)
  prove every at in 0..those.size { level <= eased(those[at], distance(there, at)) } by {
    if distance(there, at) >= easing_reach {
      far_limits_allow_any_gain(those[at], distance(there, at))
    }
  }
}

spec fn limits_for(heard: [Heard]) -> [Int] {
  claim result.size == heard.size
  claim every at, block in heard { result[at] == limit_of(wanted_gain(heard, at), block.peak) }
  claim are_limits(result)

  range_list(0, heard.size).map(at => limit_of(wanted_gain(heard, at), heard[at].peak))
}

spec fn are_highest(limits: [Int], ramps: [Ramp]) -> Bool {
  every at, ramp in ramps {
    is_highest(limits, at, ramp.from) and is_highest(limits, at + 1, ramp.to)
  }
}

spec fn Block.is_for(self, heard: [Heard], at: Int) -> Bool {
  0 <= at < heard.size and @peak == heard[at].peak and @wanted == wanted_gain(heard, at)
}

spec fn are_last_blocks(heard: [Heard], first: Int, blocks: [Block]) -> Bool {
  first + blocks.size == heard.size
    and every at, block in blocks { block.is_for(heard, first + at) }
}

// Whether the last `pause` blocks are a whole pause.
spec fn ends_in_pause(heard: [Heard], pause: Int) -> Bool {
  0 <= pause <= heard.size
    and (every at in heard.size - pause..heard.size { heard[at].speech is none })
    and (pause == heard.size or heard[heard.size - pause - 1].speech is not none)
}

proof fn gain_after_more(heard: [Heard], pause: Int, next: Heard, at: Int) {
  require ends_in_pause(heard, pause), 0 <= at <= heard.size
  claim if at < heard.size - pause {
    gain_after(heard + [next], at) == gain_after(heard, at)
  } else {
    gain_after(heard, at) == unity and gain_after(heard + [next], at) == Int(next.speech else unity)
  }

  decreases heard.size - at

  if at < heard.size { gain_after_more(heard, pause, next, at + 1) }
}

// One more block changes only what the pause before it wants.
proof fn hearing_more(heard: [Heard], pause: Int, next: Heard) {
  require ends_in_pause(heard, pause)
  claim every at in 0..heard.size {
    wanted_gain(heard + [next], at)
      == if at < heard.size - pause {
        wanted_gain(heard, at)
      } else {
        min(wanted_gain(heard, at), Int(next.speech else unity))
      }
  } by {
    gain_after_more(heard, pause, next, at)
  }

  claim gain_before(heard + [next], heard.size) == gain_before(heard, heard.size)
}

// What has been planned is too far back for one more block to matter.
proof fn keeps_highest(heard: [Heard], pause: Int, next: Heard, ramps: [Ramp]) {
  require ends_in_pause(heard, pause), are_highest(limits_for(heard), ramps)
  require ramps.size == 0 or ramps.size + easing_reach + pause <= heard.size
  claim are_highest(limits_for(heard + [next]), ramps)

  (before, after) = (limits_for(heard), limits_for(heard + [next]))
  hearing_more(heard, pause, next)
  prove every at in 0..heard.size - pause { before[at] == after[at] }
  prove every at, ramp in ramps {
    is_highest(after, at, ramp.from) and is_highest(after, at + 1, ramp.to)
  } by {
    only_near_limits_count(before, at, after, at, ramp.from)
  }
}

proof fn highest_is_allowed(heard: [Heard], ramps: [Ramp]) {
  require are_highest(limits_for(heard), ramps), ramps.size == heard.size
  claim is_allowed(heard, ramps)

  limits = limits_for(heard)

  prove every at, ramp in ramps {
    max(ramp.from, ramp.to) <= wanted_gain(heard, at)
      and gain.is_safe(heard[at].peak, max(ramp.from, ramp.to))
  } by {
    prove ramp.from <= eased(limits[at], distance(at, at))
  }
}

proof fn allowed_is_no_higher(heard: [Heard], other: [Ramp], ramps: [Ramp]) {
  require is_allowed(heard, other), are_highest(limits_for(heard), ramps), ramps.size == heard.size
  claim every at, ramp in ramps { other[at].from <= ramp.from and other[at].to <= ramp.to }

  if heard.size == 0 { return }
  limits = limits_for(heard)
  gains = [other[0].from] + other.map(ramp => ramp.to)

  prove every edge in 0..gains.size {
    every at in 0..limits.size { gains[edge] <= eased(limits[at], distance(edge, at)) }
  } by {
    stays_near_limit(limits, gains, edge, at)
  }
}

proof fn highest_is_plan(heard: [Heard], ramps: [Ramp]) {
  require are_highest(limits_for(heard), ramps)
  claim if ramps.size == heard.size { is_plan(heard, ramps) }

  if ramps.size != heard.size { return }
  highest_is_allowed(heard, ramps)
  prove every other: List<Ramp> {
    if is_allowed(heard, other) {
      every at, ramp in ramps { other[at].from <= ramp.from and other[at].to <= ramp.to }
    }
  } by {
    allowed_is_no_higher(heard, other, ramps)
  }
}
