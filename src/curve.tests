import ./drawn
import ./plain

// Plans a whole recording at once.
fn whole_plan(peaks: [Magnitude], loudness: [F64?], target: Target) -> Curve {
  var planner = Planner(target)
  for at, peak in peaks { planner.add(peak, loudness[at]) }
  planner.finish()
  planner.next(peaks.size) else panic("there are blocks")
}

fn wanted_gains(loudness: [F64?], target: Target) -> List<Int> {
  var planner = Planner(target)
  for each in loudness { planner.add(0, each) }
  planner.blocks.map(block => Int(block.wanted))
}

// Plans for a target of 2,000, and blocks that all have the same peak and loudness.
fn steady_gains(peak: Magnitude, loudness: F64?) -> List<Gain> {
  whole_plan([peak, peak], [loudness, loudness], 2000).gains
}

test "speech is brought to the target, as far as the largest boost and its peaks allow" {
  expect steady_gains(1500, 500.0 * 500.0) == List.filled(3, 4 * unity)
  expect steady_gains(9000, 4000.0 * 4000.0) == List.filled(3, unity / 2)
  expect steady_gains(30, 10.0 * 10.0) == List.filled(3, 16 * unity)
  expect steady_gains(14_602, 500.0 * 500.0) == List.filled(3, 2 * unity)
}

test "a recording with no speech is left as it is" {
  expect steady_gains(30, none) == List.filled(3, unity)
}

test "a pause is never boosted, and is turned down with the speech on either side" {
  (quiet, loud) = (500.0 * 500.0, 4000.0 * 4000.0)
  expect wanted_gains([none, quiet, none, quiet, none, loud, none, none, quiet, none], 2000)
    == [4096, 16_384, 4096, 16_384, 2048, 2048, 2048, 2048, 16_384, 4096]
}

test "the gain eases down before a bang, and back up after it" {
  loudness: List<F64?> = List.filled(5, 500.0 * 500.0)
  curve = whole_plan([900, 900, 29_204, 900, 900], loudness, 2000)
  expect curve.gains == [5184, 4608, 4096, 4096, 4608, 5184]
}

test "smoothing agrees with lowering one gain at a time until none is too high" (
  limits: List<Gain>,
) {
  var expected = copy limits, is_settled = false
  while not is_settled {
    is_settled = true
    for at in 0..expected.size {
      for neighbor in [at - 1, at + 1] {
        if expected.get(neighbor) is some(other) and expected[at] > other * 9 / 8 {
          expected[at] = other * 9 / 8
          is_settled = false
        }
      }
    }
  }

  expect smooth(limits) == expected
}

test "a block that's louder than it was measured to be is refused" {
  curve = whole_plan([1000], [500.0 * 500.0], 2000)
  var same = pcm.encode([1000, -10]), louder = pcm.encode([1001, -10])
  curve.apply(0, edit same)
  expect same == pcm.encode([4000, -40])
  expect curve.apply(0, edit louder) fails Unexpected {}
}

// Takes each part as soon as it's known, and checks that it begins where the last one ended.
fn planned_in_parts(peaks: [Magnitude], loudness: [F64?], target: Target, size: Size) -> List<Int> {
  var planner = Planner(target), gains = List<Int>()
  for at, peak in peaks {
    planner.add(peak, loudness[at])
    if at == peaks.size - 1 { planner.finish() }
    while planner.next(size) is some(part) {
      if gains.pop() is some(last) { expect last == part.gains[0] }
      gains.extend(part.gains)
    }
  }

  gains
}

type DrawnBlocks = Int where 1 <= it <= 1000
type PartSize = Int where 1 <= it <= 300

test "the planner's parts make up the plain plan of the whole recording" (
  seed: u32,
  blocks: DrawnBlocks,
  target: Target,
  size: PartSize,
) {
  measured = drawn.measured(seed, blocks)
  (peaks, loudness) = (measured.map(block => block.peak), plain.loudness(measured))
  expect planned_in_parts(peaks, loudness, target, size) == plain.gains(peaks, loudness, target)
}

test "the longest climb and the longest fall are those of the plain plan" {
  faint: List<F64?> = List.filled(200, 1.0)
  loudness = faint + List.filled(1, 32_768.0 * 32_768.0) + faint
  peaks: List<Magnitude> = List.filled(401, 1)
  gains = planned_in_parts(peaks, loudness, 64, each(1, 7))
  expect gains == plain.gains(peaks, loudness, 64)
  expect gains.min() == lowest_gain and gains.max() == gain.max_gain
}
