import ./blocks { Power }

test "each line of the list but the summary gives a label, in the same order" {
  power = Power { energy: 32_768 * 32_768, samples: 100 }
  timeline = Timeline {
    passages: [
      Passage { start: 0s, end: 2_000_009us, kind: :silence },
      Passage { start: 42_040ms, end: 44_440ms, kind: :clipping(7288) },
      Passage { start: 13h + 999_999us, end: 13h + 1_020ms, kind: :clipping(1) },
    ],
    length: 14h,
    tone: RoomTone { start: 50s, end: 52s, power, mean: power },
  }

  expect labels(timeline)
    == "50.000000\t52.000000\troom -20.0 dBFS\n"
      + "0.000000\t2.000009\tsilence 2.00 s\n"
      + "42.040000\t44.440000\tclipping 7,288 samples\n"
      + "46800.999999\t46801.020000\tclipping 1 sample\n"
}

expect labels(Timeline { passages: [], length: 1m }) == ""

type Micros = Int where 0 <= it <= 1 << 50

test "a label's time has six decimals, and loses nothing" (micros: Micros) {
  (whole, some(decimals)) = in_seconds(micros * 1us).cut('.') else panic("there's no point")
  expect decimals.size == 6 and "{whole}{decimals}".to_int() == micros
}
