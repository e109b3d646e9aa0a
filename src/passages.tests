// Each character is a block of 20 ms: `.` is silent, `!` has two clipped samples and `o` has none.
fn find(sketch: Str, min_silence: Duration, missing_frames: Size = 0) -> List<Passage> {
  format = wav.Format { rate: 1000, channels: 1 }
  layout = wav.Layout { format, start: 44, frames: 20 * sketch.size - missing_frames }
  var finder = Finder(layout, min_silence)
  for c in sketch.bytes {
    finder.add(Mark { is_silent: c == '.', clipped: 2 * u32(c == '!') })
  }

  finder.finish().passages
}

test "silences that are long enough are listed, even at the ends" {
  expect find("...o..o!o....", 60ms) == [
    Passage { start: 0ms, end: 60ms, kind: :silence },
    Passage { start: 140ms, end: 160ms, kind: :clipping(2) },
    Passage { start: 180ms, end: 260ms, kind: :silence },
  ]
}

test "clipping is one passage until it stops for more than half a second" {
  expect find("!{"o".repeat(25)}!{"o".repeat(26)}!", 1s) == [
    Passage { start: 0ms, end: 540ms, kind: :clipping(4) },
    Passage { start: 1060ms, end: 1080ms, kind: :clipping(2) },
  ]
}

test "a short last block counts for its real length" {
  expect find("o...", 51ms, missing_frames: 10) == []
  expect find("o...", 50ms, missing_frames: 10)
    == [Passage { start: 20ms, end: 70ms, kind: :silence }]
}

test "the silences are those that trying every start and end finds" (is_silent: List<Bool>) {
  sketch = is_silent.first_items(40).map(silent => if silent { "." } else { "o" }).join("")
  padded = "o{sketch}o"
  var expected = List<Passage>()
  for first in 0..sketch.size {
    for end in first + 2..=sketch.size {
      if padded[first..end + 2] == "o{".".repeat(end - first)}o" {
        expected.push(Passage { start: first * 20ms, end: end * 20ms, kind: :silence })
      }
    }
  }

  expect find(sketch, 40ms) == expected
}
