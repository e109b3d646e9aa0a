// Works out how loud the speech is around each block, by averaging its power over a few seconds.
import ./blocks { Power }
import ./meter { Measurement }
import ./speech
import ./windows

// Loudness is averaged twice over this reach. That weighs the nearest speech most, and gives no
// weight to what's more than 1.6 s away.
const smoothing_reach = 40

// A block's loudness depends only on the blocks within this reach.
pub const loudness_reach = 2 * smoothing_reach + speech.reach

fn smoothed(items: [Int]) -> List<Int> {
  windows.nearby_sums(windows.nearby_sums(items, smoothing_reach), smoothing_reach)
}

// For each block, the mean power of the speech around it, or none if it's in a pause. `room` is the
// room's power, if that was measured.
pub fn loudness(measured: [Measurement], room: Power? = none) -> List<F64?> {
  claim result.size == measured.size
  claim every at, level in result { level is none or speech.has_sound_near(measured, room, at) }

  found = speech.find(measured, room)
  weights = smoothed(found.in_average)
  totals = smoothed(List.filled_by(measured.size, at => found.in_average[at] * found.powers[at]))
  List.filled_by(measured.size, at => {
    if found.is_in_pause(at) { none } else { F64(totals[at]) / F64(weights[at]) }
  })
}
