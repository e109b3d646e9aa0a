// Finds the quietest two seconds among some full blocks, as their energies go by. Full blocks have
// equally many samples, so their energies compare exactly as their powers do.
import ./blocks

pub const length = 2 * blocks.per_second

// The energies of `length` blocks, from `first` on.
pub data Stretch { first: Size, energies: List<Int> }

// `recent` has the latest blocks since a muted one, up to a stretch of them.
pub type Search {
  next_block: Size,
  recent: Deque<Int> = Deque(),
  recent_total: Int = 0,
  pub readonly best: Stretch? = none,
  best_total: Int = 0,
}

pub fn Search.new(first: Size) -> Search { Search { next_block: first } }

pub fn Search.add(edit self, energy: Int) {
  @next_block += 1
  if energy == 0 {
    @recent.clear()
    @recent_total = 0
    return
  }

  if @recent.size == length {
    @recent_total -= @recent[0]
    @recent.pop_front()
  }

  @recent.push_back(energy)
  @recent_total += energy
  if @recent.size == length and (@best is none or @recent_total < @best_total) {
    @best = Stretch { first: @next_block - length, energies: @recent.map(each => each) }
    @best_total = @recent_total
  }
}
