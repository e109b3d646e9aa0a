// Why the plan is the highest curve that the blocks allow. An edge is where one block ends and the
// next begins, and a block's limit is the highest gain that it may have at either of its edges.
part of curve

// How high the gain can be, `steps` blocks away from where it's `from`.
spec fn eased(from: Int, steps: Int) -> Int {
  claim if from >= 0 { result >= from }
  decreases max(steps, 0)

  if steps <= 0 { return from }
  before = eased(from, steps - 1)
  before + before / 8
}

proof fn eased_grows(low: Int, high: Int, fewer: Int, more: Int) {
  require 0 <= low <= high, 0 <= fewer <= more
  claim eased(low, fewer) <= eased(high, more)
  decreases more

  if more > 0 { eased_grows(low, high, max(fewer - 1, 0), more - 1) }
}

spec fn limit_of(wanted: Int, peak: Int) -> Int {
  if peak <= 0 { wanted } else { min(wanted, gain.ceiling * unity / peak) }
}

spec fn limits_of(blocks: [Block]) -> [Int] {
  claim result.size == blocks.size
  claim every at, block in blocks { result[at] == limit_of(block.wanted, block.peak) }
  claim are_limits(result)

  blocks.map(block => limit_of(block.wanted, block.peak))
}

spec fn are_limits(limits: [Int]) -> Bool {
  every limit in limits { lowest_gain <= limit <= gain.max_gain }
}

spec fn edge_limit(limits: [Int], edge: Int) -> Int {
  min(limits.get(edge - 1) else gain.max_gain, limits.get(edge) else gain.max_gain)
}

// The number of whole blocks between an edge and a block.
spec fn distance(edge: Int, block: Int) -> Int {
  if block >= edge { block - edge } else { edge - 1 - block }
}

// Whether every block's limit can be reached from this gain, and one couldn't from a higher one.
spec fn is_highest(limits: [Int], edge: Int, level: Int) -> Bool {
  (every at in 0..limits.size { level <= eased(limits[at], distance(edge, at)) })
    and any at in 0..limits.size { level >= eased(limits[at], distance(edge, at)) }
}

// Whether the limit at some edge keeps the gain at this one from being any higher.
spec fn is_held_down(edge_limits: [Int], edge: Int, level: Int) -> Bool {
  any other in 0..edge_limits.size { level >= eased(edge_limits[other], (edge - other).abs()) }
}

proof fn held_down_beside(edge_limits: [Int], edge: Int, level: Int, neighbor: Int) {
  require every limit in edge_limits { limit >= 0 }
  require is_held_down(edge_limits, edge, level), (edge - neighbor).abs() == 1
  claim is_held_down(edge_limits, neighbor, level + level / 8)

  prove every other in 0..edge_limits.size {
    if level >= eased(edge_limits[other], (edge - other).abs()) {
      level + level / 8 >= eased(edge_limits[other], (neighbor - other).abs())
    }
  } by {
    eased_grows(
      edge_limits[other],
      edge_limits[other],
      (neighbor - other).abs(),
      (edge - other).abs() + 1,
    )
  }
}

spec fn keeps_limits(limits: [Int], gains: [Int]) -> Bool {
  gains.size == limits.size + 1 and every at in 0..limits.size {
    max(gains[at], gains[at + 1]) <= limits[at] and is_gentle(gains[at], gains[at + 1])
  }
}

// A gentle curve can't get away from a limit any faster than `eased` does.
proof fn stays_near_limit(limits: [Int], gains: [Int], edge: Int, at: Int) {
  require keeps_limits(limits, gains), 0 <= edge <= limits.size, 0 <= at < limits.size
  claim gains[edge] <= eased(limits[at], distance(edge, at))
  decreases distance(edge, at)

  if edge < at { stays_near_limit(limits, gains, edge + 1, at) }
  if edge > at + 1 { stays_near_limit(limits, gains, edge - 1, at) }
}

proof fn smoothed_is_highest(limits: [Int], edge_limits: [Int], gains: [Int]) {
  require limits.size > 0, are_limits(limits), keeps_limits(limits, gains)
  require edge_limits.size == gains.size
  require every edge, limit in edge_limits { limit == edge_limit(limits, edge) }
  require every edge, each in gains { is_held_down(edge_limits, edge, each) }
  claim every edge, each in gains { is_highest(limits, edge, each) }

  prove every edge, each in gains { is_highest(limits, edge, each) } by {
    prove every at in 0..limits.size { each <= eased(limits[at], distance(edge, at)) } by {
      stays_near_limit(limits, gains, edge, at)
    }

    prove every other in 0..edge_limits.size {
      if each >= eased(edge_limits[other], (edge - other).abs()) {
        any at in 0..limits.size { each >= eased(limits[at], distance(edge, at)) }
      }
    } by {
      at = if other < limits.size and limits[other] == edge_limits[other] {
        other
      } else {
        other - 1
      }

      eased_grows(limits[at], edge_limits[other], distance(edge, at), (edge - other).abs())
    }
  }
}
