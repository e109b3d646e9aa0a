// Tells speech from the noise of the room, and works out how loud it is around each block.
import ./blocks
import ./meter { Measurement }
import ./pcm

// The noise floor is the quietest block within this reach, since speech always has short gaps.
const floor_reach = blocks.per_second

// Speech has at least this many times the power of the noise floor, which is 9 dB.
const floor_margin = 8

// Sound of -30 dBFS or more is leveled even if it's steady, as applause or music may be.
const loud_power = pcm.full_scale * pcm.full_scale / 1000

// A block is in a pause unless a tenth of a second of speech lies within this reach, so a click or
// a footstep doesn't interrupt one.
pub const pause_reach = 30
const min_speech_blocks = 5

// Loudness is averaged twice over this reach. That weighs the nearest speech most, and gives no
// weight to what's more than 1.6 s away.
const smoothing_reach = 40

// The mean of the samples' squares.
fn power(block: Measurement) -> Int { block.energy / block.samples }

// For each item, the sum of those that are at most `reach` places from it.
fn nearby_sums(items: [Int], reach: Size) -> List<Int> {
  var sums = List<Int>(), sum = items.first_items(reach).sum()
  for at in 0..items.size {
    if at + reach < items.size { sum += items[at + reach] }
    if at > reach { sum -= items[at - reach - 1] }
    sums.push(sum)
  }

  sums
}

fn least(items: [Int]) -> Int { items.min() else panic("a window includes its own block") }

// Takes the higher of the floors before and after the block. Otherwise the hiss next to a muted
// stretch would stand out from it, and pass for speech.
fn noise_floor(powers: [Int], at: Size) -> Int {
  before = least(powers[..at + 1].last_items(floor_reach))
  after = least(powers[at..].first_items(floor_reach))
  max(before, after)
}

// For each block, the mean power of the speech around it, or none if it's in a pause.
pub fn loudness(measured: [Measurement]) -> List<F64?> {
  powers = measured.map(power)
  var speech_blocks = List<Int>(), speech_powers = List<Int>()
  for at, block in measured {
    stands_out = powers[at] >= loud_power or powers[at] > floor_margin * noise_floor(powers, at)
    is_speech = stands_out and not blocks.is_silent(block)
    speech_blocks.push(Int(is_speech))
    speech_powers.push(if is_speech { powers[at] } else { 0 })
  }

  nearby = nearby_sums(speech_blocks, pause_reach)
  weights = nearby_sums(nearby_sums(speech_blocks, smoothing_reach), smoothing_reach)
  totals = nearby_sums(nearby_sums(speech_powers, smoothing_reach), smoothing_reach)
  List.filled_by(measured.size, at => {
    if nearby[at] < min_speech_blocks { none } else { F64(totals[at]) / F64(weights[at]) }
  })
}
