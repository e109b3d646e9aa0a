// Tells speech from the noise of the room, and works out how loud it is around each block.
import ./blocks
import ./meter { Measurement }
import ./pcm

// The noise floor is the quietest block within this reach, since speech dips between its words.
const floor_reach = blocks.per_second

// Speech has at least this many times the power of the noise floor, which is 9 dB.
const floor_margin = 8

// An echo fills in those dips. So 3 dB is enough where the sound moves in syllables, which take
// about a tenth of a second to rise or fall.
const echo_margin = 2
const syllable_slope = blocks.per_second / 10

// Syllables add up to this much swing in two seconds, and to some in any one of them. No change
// counts for more than one of about 5 dB, so a single step, as when a fan comes on, falls short.
const syllable_reach = 2 * blocks.per_second
const min_swing = 1.4
const max_change = 0.3

// Sound of -30 dBFS or more is leveled even if it's steady, as applause or music may be.
const loud_power = pcm.full_scale * pcm.full_scale / 1000

// A block is in a pause unless a tenth of a second of speech lies within this reach, so a click or
// a footstep doesn't interrupt one.
pub const pause_reach = 30
const min_speech_blocks = 5

// Loudness is averaged twice over this reach. That weighs the nearest speech most, and gives no
// weight to what's more than 1.6 s away.
const smoothing_reach = 40

// The mean of the samples' squares.
fn power(block: Measurement) -> Int { block.energy / block.samples }

// For each item, the sum of those that are at most `reach` places from it.
fn nearby_sums(items: [Int], reach: Size) -> List<Int> {
  var sums = List<Int>(), sum = items.first_items(reach).sum()
  for at in 0..items.size {
    if at + reach < items.size { sum += items[at + reach] }
    if at > reach { sum -= items[at - reach - 1] }
    sums.push(sum)
  }

  sums
}

fn least(items: [Int]) -> Int { items.min() else panic("a window includes its own block") }

// Takes the higher of the floors before and after the block. Otherwise the hiss next to a muted
// stretch would stand out from it, and pass for speech.
fn noise_floor(powers: [Int], at: Size) -> Int {
  before = least(powers[..at + 1].last_items(floor_reach))
  after = least(powers[at..].first_items(floor_reach))
  max(before, after)
}

// How far the power is from that of `lag` blocks earlier: the square of their relative difference.
fn change(powers: [Int], at: Size, lag: Size) -> F64 {
  (now, earlier) = (powers[at], powers[max(at - lag, 0)])
  if now == earlier { return 0.0 }
  difference = F64(now - earlier) / F64(now + earlier)
  min(difference * difference, max_change)
}

// For each block, how much more the power has changed over a syllable's slope than in one block.
// Noise changes as much in one block as in several, even a rumble that varies as widely as talk.
// So its swings cancel out, and the extra quarter keeps chance from adding them up.
fn swings(powers: [Int]) -> List<F64> {
  List.filled_by(powers.size, at => {
    change(powers, at, syllable_slope) - 1.25 * change(powers, at, 1)
  })
}

// Takes the lower of the totals before and after the block, so that noise beside talk has none.
fn total_swing(swing: [F64], at: Size, reach: Size) -> F64 {
  min(swing[..at].last_items(reach).sum(), swing[at..].first_items(reach).sum())
}

// A short pause has syllables on both sides too, but it's far quieter than they are.
fn is_among_syllables(powers: [Int], swing: [F64], at: Size) -> Bool {
  around = powers[max(at - syllable_reach, 0)..min(at + syllable_reach, powers.size)]
  3 * powers[at] > around.sum() / around.size
    and total_swing(swing, at, syllable_reach) > min_swing
    and total_swing(swing, at, syllable_reach / 2) > 0.0
}

fn stands_out(powers: [Int], swing: [F64], at: Size) -> Bool {
  if powers[at] >= loud_power { return true }
  floor = noise_floor(powers, at)
  powers[at] > floor_margin * floor
    or (powers[at] > echo_margin * floor and is_among_syllables(powers, swing, at))
}

// For each block, the mean power of the speech around it, or none if it's in a pause.
pub fn loudness(measured: [Measurement]) -> List<F64?> {
  powers = measured.map(power)
  swing = swings(powers)
  var speech_blocks = List<Int>(), speech_powers = List<Int>()
  for at, block in measured {
    is_speech = not blocks.is_silent(block) and stands_out(powers, swing, at)
    speech_blocks.push(Int(is_speech))
    speech_powers.push(if is_speech { powers[at] } else { 0 })
  }

  nearby = nearby_sums(speech_blocks, pause_reach)
  weights = nearby_sums(nearby_sums(speech_blocks, smoothing_reach), smoothing_reach)
  totals = nearby_sums(nearby_sums(speech_powers, smoothing_reach), smoothing_reach)
  List.filled_by(measured.size, at => {
    if nearby[at] < min_speech_blocks { none } else { F64(totals[at]) / F64(weights[at]) }
  })
}

// A block's loudness depends only on the blocks within this reach of it.
const loudness_reach = 2 * smoothing_reach + syllable_reach + syllable_slope

// Gives the same answers as `loudness`, `batch` blocks at a time, so that it needs few of them.
// The first `done` blocks in the window have been passed on, and are kept for the next ones' sake.
pub type Follower { batch: Size, window: List<Measurement> = [], done: Size = 0 }

pub fn Follower.new(batch: Size) -> Follower { Follower { batch } }

fn Follower.pass_on(edit self, end: Size, visit: fn(Measurement, F64?)) {
  levels = loudness(@window)
  for at in @done..end { visit(@window[at], levels[at]) }
  @done = min(end, loudness_reach)
  @window.remove_range(0, end - @done)
}

// Passes earlier blocks to `visit`, each with its loudness, once that's known.
pub inline fn Follower.add(edit self, block: Measurement, visit: fn(Measurement, F64?)) {
  @window.push(block)
  if @window.size >= @done + @batch + loudness_reach { @pass_on(@done + @batch, visit) }
}

// Passes on the rest, when the recording has ended.
pub fn Follower.finish(edit self, visit: fn(Measurement, F64?)) { @pass_on(@window.size, visit) }
