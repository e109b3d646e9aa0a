// Sums and minimums over a window that slides along a list.

pub spec fn window_of(items: [Int], from: Int, to: Int) -> [Int] {
  require from <= to

  items[from.clamp(0, items.size)..to.clamp(0, items.size)]
}

// For each item, the sum of those from `before` places before it to `after` places after it.
pub fn sums(items: [Int], before: Size, after: Size) -> List<Int> {
  claim result.size == items.size
  claim every at, total in result { total == window_of(items, at - before, at + after + 1).sum() }

  var totals = List.filled(items.size, 0), sum = items.first_items(after).sum()
  for at in 0..items.size {
    invariant sum == window_of(items, at - before - 1, at + after).sum()
    invariant every i in 0..at {
      totals[i] == window_of(items, i - before, i + after + 1).sum()
    }

    if at + after < items.size { sum += items[at + after] }
    if at > before { sum -= items[at - before - 1] }
    totals[at] = sum
  }

  totals
}

pub fn nearby_sums(items: [Int], reach: Size) -> List<Int> { sums(items, reach, reach) }

spec fn is_least(least: Int, items: [i32], from: Int, to: Int) -> Bool {
  0 <= from
    and to <= items.size
    and (every at in from..to { least <= items[at] })
    and (any at in from..to { least == items[at] })
}

// The least item of each `width` in a row.
pub simd fn minimums(take items: List<i32>, width: Size) -> List<i32> {
  require 1 <= width <= items.size + 1
  claim result.size == (old items).size - width + 1
  claim every at, each in result { is_least(each, old items, at, at + width) }

  // Each is the least of `covered` items, and two such windows make a wider one.
  var least = items, covered = 1
  while covered < width {
    step = min(covered, width - covered)
    least = List.filled_by(least.size - step, at => min(least[at], least[at + step]))
    covered += step
  }

  least
}
