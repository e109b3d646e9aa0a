import ./clock

fn layout_at(rate: wav.Rate) -> Layout {
  Layout { format: wav.Format { rate, channels: 1 }, start: 44, frames: 1 << 54 }
}

test "a time names the first block that begins then or later" {
  expect [0s, 1us, 20ms, 20_001us].map(time => first_from(layout_at(44_100), time)) == [0, 1, 1, 2]
  expect [20_045us, 20_046us, 221s].map(time => first_from(layout_at(11_025), time))
    == [1, 2, 11_025]
  expect first_from(layout_at(2_000_000_000), 300_000_000h) == 300_000_000 * 3600 * 50
}

// A WAV file of 4 GB has no more blocks than this.
type Index = Int where 0 <= it <= 1 << 27

test "a block's printed time names that block, at any rate" (rate: wav.Rate, index: Index) {
  layout = layout_at(rate)
  printed = clock.text(time_of(layout, index))
  expect clock.parse(printed) is some(time) and first_from(layout, time) == index
}

// A file whose header gives no size can be this long.
test "a time is right even where a second for each frame wouldn't fit in a Duration" {
  expect time_of(layout_at(429_451), 134_216_707).seconds() == 134_216_707 * 8590 / 429_451
}

test "a block is silent up to exactly four times the room's power, whatever its count" {
  room = Power { energy: 30, samples: 20 }
  audible = each(0, 5)
  expect is_silent(Measurement { samples: 20, energy: 120, audible }, room)
  expect not is_silent(Measurement { samples: 20, energy: 121, audible }, room)

  // A shorter last block goes by its own samples.
  expect is_silent(Measurement { samples: 5, energy: 30, audible }, room)
  expect not is_silent(Measurement { samples: 5, energy: 31, audible }, room)
}

test "silence is judged exactly against the room's power, even for the largest blocks" {
  samples = 1 << 26
  room = Power { energy: (1 << 54) - 1, samples }
  expect is_silent(Measurement { samples, energy: (1 << 56) - 4 }, room)
  expect not is_silent(Measurement { samples, energy: (1 << 56) - 3 }, room)
}
