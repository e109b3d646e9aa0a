// Measures the room's noise in two seconds of a recording in which nobody speaks.
import cli
import io
import ./blocks { Power }
import ./clock
import ./meter
import ./pcm
import ./quietest { Search, Stretch }
import ./recording { Recording }
import ./scanning
import ./wav

pub type Start = Duration where it >= 0s

// Which two seconds to measure: the quietest, or those from a time on.
pub type Choice = auto | from(Start)

// Only `cli` has the parser that `--min-silence` uses, which refuses what it would have to round.
data TimeOption { time: Duration }
TimeOption is cli.Cli

fn parse_time(text: Str) -> Duration? {
  if clock.parse(text) is some(time) { return time }
  option = cli.parse<TimeOption>("leveler", ["--time={text}"]) catch _ { return none }
  option.time
}

Choice is Shown {
  fn text(self) -> Text {
    if self is :from(time) { "{time}" } else { "auto" }
  }
}

pub Choice is FromText {
  misfit = "must be auto, or a time that isn't negative, such as 1m30s or 0:01:30.00"

  fn read(text: Str) -> Choice? {
    if text == "auto" { return Choice.auto }
    Choice.from(try Start.of(try parse_time(text)))
  }
}

// `power` is the room's, and `mean` is that of all the stretch's samples.
pub data RoomTone { start: Duration, end: Duration, power: Power, mean: Power }

pub type Problem = short | muted | uneven
pub data Refusal { problem: Problem, choice: Choice }

pub table explanation(problem: Problem, choice: Choice) -> LogLine {
  :short  | :auto    => "the recording is too short for two seconds of room tone. Try --silence instead"
  :short  | :from(_) => "the recording is too short for two seconds from that time. Try an earlier one"
  :muted  | :auto    => "every two seconds of the recording are at least partly muted. Try --silence instead"
  :muted  | :from(_) => "those two seconds are at least partly muted. Try a time when only the room is heard"
  :uneven | :auto    => "the quietest two seconds are too uneven. Try a time when nobody speaks, or --silence instead"
  :uneven | :from(_) => "those two seconds are too uneven. Try a time when nobody speaks"
}

// The room's power is that of the tenth loudest block, so a few ticks don't spoil it.
const rank = 10

// If it's more than this many times the quietest block's, someone is probably speaking.
const even_margin = 50

spec fn is_tenth_loudest(energies: [Int], energy: Int) -> Bool {
  energies.count(other => other > energy) < 10 and energies.count(other => other >= energy) >= 10
}

proof fn sorting_finds_the_tenth_loudest(energies: [Int], rising: [Int]) {
  require is_permutation(rising, energies), rising.size >= 10
  require every a in 0..rising.size {
    every b in a..rising.size { rising[a] <= rising[b] }
  }

  claim is_tenth_loudest(energies, rising[rising.size - 10])

  at = rising.size - 10
  energy = rising[at]
  count_join(rising[..at + 1], rising[at + 1..], other => other > energy)
  prove rising[at..].count(other => other >= energy) == 10
}

// The energy of the block that has the room's power, or none if the blocks are uneven.
fn room_energy(energies: [Int]) -> Int? {
  require energies.size >= rank
  claim if result is some(energy) {
    is_tenth_loudest(energies, energy) and every other in energies { energy <= 50 * other }
  } else {
    any loud in energies {
      is_tenth_loudest(energies, loud) and any quiet in energies { loud > 50 * quiet }
    }
  }

  rising = energies.sorted()
  energy = rising[rising.size - rank]
  proof sorting_finds_the_tenth_loudest(energies, rising)
  if energy > even_margin * rising[0] { none } else { energy }
}

// Only the energy is wanted here, so any thresholds will do.
const thresholds = meter.Thresholds { silence: pcm.full_scale, clipping: pcm.full_scale }

// This isn't a List. When the search is slower than the reading, one core drops the lists that the
// others make, and their memory piles up.
data Share { energies: [Int; scanning.max_share_blocks], size: Size = 0 }

fn measure_share(source: Recording, first: Size, end: Size) -> Share {
  var share = Share { energies: [0; scanning.max_share_blocks] }
  scanning.each_block(source, first, end, block => {
    share.energies[share.size] = meter.measure(block, thresholds).energy
    share.size += 1
  })

  share
}

fn quietest_stretch(source: Recording, first: Size, end: Size) -> Stretch? {
  search = scanning.fold(
    source,
    first,
    end,
    Search(first),
    (from, to) => measure_share(source, from, to),
    (edit so_far, share) => for energy in share.energies[..share.size] { so_far.add(energy) },
  )

  search.best
}

// A time narrows the search to one stretch, so it gives just what `auto` does if that chose it.
pub fn measure(source: Recording, choice: Choice) -> RoomTone {
  layout = source.layout
  first = if choice is :from(time) { blocks.first_from(layout, time) } else { 0 }
  full_blocks = blocks.full_count(layout)
  if full_blocks - first < quietest.length { fail Refusal { problem: :short, choice } }

  end = if choice is :auto { full_blocks } else { first + quietest.length }
  stretch = quietest_stretch(source, first, end) else fail Refusal { problem: :muted, choice }
  energy = room_energy(stretch.energies) else fail Refusal { problem: :uneven, choice }
  samples = blocks.bytes_in_block(layout) / 2
  RoomTone {
    start: blocks.time_of(layout, stretch.first),
    end: blocks.time_of(layout, stretch.first + quietest.length),
    power: Power { energy, samples },
    mean: Power { energy: stretch.energies.sum(), samples: quietest.length * samples },
  }
}
