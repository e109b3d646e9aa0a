fn best_of(energies: [Int], first: Size = 0) -> Stretch? {
  var search = Search(first)
  for energy in energies { search.add(energy) }
  search.best
}

test "a stretch is 100 blocks in a row, none of them muted" {
  expect best_of(List.filled(100, 5), 7) == Stretch { first: 7, energies: List.filled(100, 5) }
  expect best_of(List.filled(99, 5)) is none
  expect best_of(List.filled(99, 5) + [0] + List.filled(99, 5)) is none
  expect best_of(List.filled(99, 5) + [0] + List.filled(100, 900))?.first == 100
}

test "the stretch with the lowest total wins, and the earliest on a tie" {
  expect best_of([6] + List.filled(300, 5))?.first == 1
  expect best_of(List.filled(300, 5) + [4])?.first == 201
  expect best_of(List.filled(99, 1) + [1000] + List.filled(100, 9))?.first == 100
}

// Few levels, so that there are many ties and muted blocks.
type Energy = Int where 0 <= it <= 4
type RunBlocks = Int where 1 <= it <= 120

test "the search finds the stretch that trying every start does" (runs: List<(Energy, RunBlocks)>) {
  energies = runs.flat_map(((energy, size)) => List.filled(size, Int(energy)))
  var stretches = List<Stretch>()
  for end in 100..=energies.size {
    stretches.push(Stretch { first: end - 100, energies: copy energies[end - 100..end] })
  }

  stretches.retain(each => not each.energies.has(0))
  expect best_of(energies) == stretches.min_by(each => (each.energies.sum(), each.first))
}
