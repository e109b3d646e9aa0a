import ./plain

// Each character is a block of 20 ms: `.` is silent, `!` has two clipped samples and `o` has none.
fn find(
  sketch: Str,
  min_silence: Duration,
  missing_frames: Size = 0,
  tone: RoomTone? = none,
) -> List<Passage> {
  format = wav.Format { rate: 1000, channels: 1 }
  layout = wav.Layout { format, start: 44, frames: 20 * sketch.size - missing_frames }
  var finder = Finder(layout, min_silence, tone)
  for c in sketch.bytes {
    finder.add(Mark { is_silent: c == '.', clipped: 2 * u32(c == '!') })
  }

  finder.finish().passages
}

test "silences that are long enough are listed, even at the ends" {
  expect find("...o..o!o....", 60ms) == [
    Passage { start: 0ms, end: 60ms, kind: :silence },
    Passage { start: 140ms, end: 160ms, kind: :clipping(2) },
    Passage { start: 180ms, end: 260ms, kind: :silence },
  ]
}

test "clipping is one passage until it stops for more than half a second" {
  expect find("!{"o".repeat(25)}!{"o".repeat(26)}!", 1s) == [
    Passage { start: 0ms, end: 540ms, kind: :clipping(4) },
    Passage { start: 1060ms, end: 1080ms, kind: :clipping(2) },
  ]
}

test "a short last block counts for its real length" {
  expect find("o...", 51ms, missing_frames: 10) == []
  expect find("o...", 50ms, missing_frames: 10)
    == [Passage { start: 20ms, end: 70ms, kind: :silence }]
}

test "the silences are those that trying every start and end finds" (is_silent: List<Bool>) {
  sketch = is_silent.first_items(40).map(silent => if silent { "." } else { "o" }).join("")
  padded = "o{sketch}o"
  var expected = List<Passage>()
  for first in 0..sketch.size {
    for end in first + 2..=sketch.size {
      if padded[first..end + 2] == "o{".".repeat(end - first)}o" {
        expected.push(Passage { start: first * 20ms, end: end * 20ms, kind: :silence })
      }
    }
  }

  expect find(sketch, 40ms) == expected
}

const hum = Power { energy: 2000, samples: 20 }
const any_tone = RoomTone { start: 0s, end: 2s, power: hum, mean: hum }

// A sketch of this many silent blocks, then that many that aren't, and so on by turns.
fn by_turns(sizes: [Size]) -> Text {
  List.filled_by(sizes.size, at => (if at % 2 == 0 { "." } else { "o" }).repeat(sizes[at])).join("")
}

fn silences_in_room(sizes: [Size], min_silence: Duration = 0s) -> List<(Int, Int)> {
  find(by_turns(sizes), min_silence, tone: any_tone)
    .map(each => (each.start / 20ms, each.end / 20ms))
}

test "with a room tone, up to three blocks between ten silent ones don't split a silence" {
  expect silences_in_room([10, 3, 10, 1, 10]) == [(0, 34)]
  expect silences_in_room([10, 4, 10]) == [(0, 10), (14, 24)]
  expect silences_in_room([9, 1, 10]) == [(0, 9), (10, 20)]
  expect silences_in_room([10, 1, 9]) == [(0, 10), (11, 20)]
  expect silences_in_room([0, 1, 10, 1]) == [(1, 11)]
  expect silences_in_room([20, 1, 9, 1, 20]) == [(0, 20), (21, 30), (31, 51)]
  expect find(by_turns([10, 1, 10]), 0s).size == 2
}

test "two ticks with one silent block between them aren't one tick" {
  sizes: List<Size> = [13, 1, 1, 1, 10]
  expect silences_in_room(sizes) == [(0, 13), (14, 15), (16, 26)]
  is_silent = by_turns(sizes).bytes.map(c => c == '.')
  expect plain.with_ticks(is_silent) == is_silent
}

test "a tick counts toward the shortest silence, and its clipping is still listed" {
  expect silences_in_room([10, 2, 10], 440ms) == [(0, 22)]
  expect silences_in_room([10, 2, 10], 441ms) == []
  expect find("..........!..........", 400ms, tone: any_tone) == [
    Passage { start: 0ms, end: 420ms, kind: :silence },
    Passage { start: 200ms, end: 220ms, kind: :clipping(2) },
  ]
}

type SilentBlocks = Int where 1 <= it <= 12
type SoundBlocks = Int where 1 <= it <= 5

test "the ticks are those of the plain rule" (turns: List<(SilentBlocks, SoundBlocks)>, cut: u8) {
  var sizes = List<Size>()
  for (silent, sound) in turns { sizes.extend([silent, sound]) }
  sizes.push(cut % 12)
  is_silent = by_turns(sizes).bytes.map(c => c == '.')
  expect silences_in_room(sizes) == plain.runs(plain.with_ticks(is_silent), 0)
}
