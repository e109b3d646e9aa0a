import ./meter { Measurement }
import ./wav

// Each character is a block of 20 ms: `.` is silent, `!` has two clipped samples and `o` has none.
fn survey_of(sketch: Str) -> Survey {
  format = wav.Format { rate: 1000, channels: 1 }
  Survey {
    layout: wav.Layout { format, start: 44, frames: 20 * sketch.size },
    blocks: sketch.bytes.map(c => Measurement {
      samples: 20,
      audible: if c == '.' { 0 } else { 20 },
      clipped: if c == '!' { 2 } else { 0 },
    }),
  }
}

test "silences that are long enough are listed, even at the ends" {
  expect find(survey_of("...o..o!o...."), 60ms) == [
    Passage { start: 0ms, end: 60ms, kind: :silence },
    Passage { start: 140ms, end: 160ms, kind: :clipping(2) },
    Passage { start: 180ms, end: 260ms, kind: :silence },
  ]
}

test "clipping is one passage until it stops for more than half a second" {
  expect find(survey_of("!{"o".repeat(25)}!{"o".repeat(26)}!"), 1s) == [
    Passage { start: 0ms, end: 540ms, kind: :clipping(4) },
    Passage { start: 1060ms, end: 1080ms, kind: :clipping(2) },
  ]
}

test "a short last block counts for its real length" {
  var survey = survey_of("o...")
  survey.layout.frames = 70
  expect find(survey, 51ms) == []
  expect find(survey, 50ms) == [Passage { start: 20ms, end: 70ms, kind: :silence }]
}

test "the silences are those that trying every start and end finds" (is_silent: List<Bool>) {
  sketch = is_silent.first_items(40).map(silent => if silent { "." } else { "o" }).join("")
  padded = "o{sketch}o"
  var expected = List<Passage>()
  for first in 0..sketch.size {
    for end in first + 2..=sketch.size {
      if padded[first..end + 2] == "o{".".repeat(end - first)}o" {
        expected.push(Passage { start: first * 20ms, end: end * 20ms, kind: :silence })
      }
    }
  }

  expect find(survey_of(sketch), 40ms) == expected
}
