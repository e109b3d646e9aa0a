// Finds the quietest two seconds among some full blocks, as their energies go by. Full blocks have
// equally many samples, so their energies compare exactly as their powers do.
import ./blocks

pub const length = 2 * blocks.per_second

// The energies of `length` blocks, from `first` on.
pub data Stretch { first: Size, energies: List<Int> }

// Whether 100 blocks begin here, and none of them is muted.
pub spec fn is_usable(energies: [Int], at: Int) -> Bool {
  0 <= at <= energies.size - 100 and every block in at..at + 100 { energies[block] != 0 }
}

// Whether no usable stretch has a lower total than this one, and no earlier one has as low a total.
pub spec fn is_quietest(energies: [Int], at: Int) -> Bool {
  is_usable(energies, at) and every other in 0..energies.size {
    if is_usable(energies, other) {
      (own, others) = (energies[at..at + 100].sum(), energies[other..other + 100].sum())
      own < others or (own == others and at <= other)
    }
  }
}

// `recent` has the latest blocks since a muted one, up to a stretch of them. For the proofs,
// `added` has every block from `first` on.
pub type Search {
  first: Size,
  next_block: Size,
  recent: Deque<Int> = Deque(),
  recent_total: Int = 0,
  pub readonly best: Stretch? = none,
  best_total: Int = 0,
  added: ProofOnly<List<Int>> = proof_only([]),
}
  claim @next_block == @first + @added.size and @recent.size <= min(100, @added.size)
  claim @recent.items() == @added[@added.size - @recent.size..]
  claim @recent_total == @recent.items().sum()
  claim every at in @added.size - @recent.size..@added.size { @added[at] != 0 }
  claim @recent.size == min(100, @added.size) or @added[@added.size - @recent.size - 1] == 0
  claim if @best is some(best) {
    at = best.first - @first
    is_quietest(@added, at)
      and best.energies == @added[at..at + 100]
      and @best_total == best.energies.sum()
  } else {
    every at in 0..@added.size { not is_usable(@added, at) }
  }

pub fn Search.new(first: Size) -> Search { Search { first, next_block: first } }

pub fn Search.add(edit self, energy: Int) {
  claim @added == old @added + [energy] and @first == old @first

  @added = proof_only(@added + [energy])
  @next_block += 1
  if energy == 0 {
    @recent.clear()
    @recent_total = 0
    return
  }

  if @recent.size == length {
    @recent_total -= @recent[0]
    @recent.pop_front()
  }

  @recent.push_back(energy)
  @recent_total += energy
  if @recent.size == length and (@best is none or @recent_total < @best_total) {
    @best = Stretch { first: @next_block - length, energies: @recent.map(each => each) }
    @best_total = @recent_total
  }
}
