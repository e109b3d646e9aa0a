import ./plain
import ./sketches { room_of, steady, throbbing, words }
import ./smoothing { loudness }

fn is_all_pause(measured: [Measurement]) -> Bool { loudness(measured).all(each => each is none) }

test "hiss is a pause, even above the silence threshold or next to a muted stretch" {
  expect is_all_pause(steady(200, each(0, 50, 500)))
  expect is_all_pause(steady(200, 0) + steady(200, 500) + steady(200, 0))
}

test "a click or a murmur below the silence threshold doesn't interrupt a pause" {
  expect is_all_pause(steady(100, 20) + steady(4, 9000) + steady(100, 20))
  expect is_all_pause(words(20, 90, 1))
}

test "a knock counts toward the loudness of its own echo, and not toward that of talk" {
  (knock, talk) = (steady(1, 9000), words(10, 300, 20))
  expect loudness(talk + knock + talk)[100] == 90_000.0
  echoing = loudness(steady(100, 20) + knock + steady(6, 300) + steady(100, 20))
  expect echoing[100] is some(power) and power > 9000.0 * 9000.0 / 8.0
}

test "footsteps aren't knocks in the talk that their own echoes make" {
  step = steady(1, 9000) + steady(6, 300) + steady(each(5..120), 20)
  for level in loudness(steady(100, 20) + List.filled(6, step).flatten()) {
    if level is some(power) { expect power > 9000.0 * 9000.0 / 8.0 }
  }
}

test "steady sound is leveled from -20 dBFS up" {
  expect loudness(steady(200, 3277))[100] == 3277.0 * 3277.0
  expect is_all_pause(steady(200, 3276))
}

test "sound that rises and falls like syllables is speech, if that's by more than 3 dB" {
  expect loudness(throbbing(24, 430, 300))[120] == 430.0 * 430.0
  expect is_all_pause(throbbing(24, 420, 300))
}

test "a short pause isn't speech, even if its noise throbs as the talk around it does" {
  talk = words(20, 900, 200)
  expect loudness(talk + throbbing(8, 250, 150) + talk)[240] is none
}

// No block has more power than one of nothing but the lowest sample.
type WholePower = Int where 0 <= it <= pcm.full_scale * pcm.full_scale

test "one step in the noise has less swing than syllables" (before: WholePower, after: WholePower) {
  expect swings(List.filled(10, i32(before)) + List.filled(10, i32(after))).sum() < min_swing
}

test "the totals of swing round exactly as plain sums do" (powers: List<WholePower>) {
  swing = swings(List.filled(9, powers).flatten().map(each => i32(each)))
  totals = swing_totals(swing)
  for at in 0..swing.size {
    expect totals.long[at] == swing[..at].last_items(100).sum()
    expect totals.long[at + 100] == swing[at..].first_items(100).sum()
    expect totals.short[at + 50] == swing[..at].last_items(50).sum()
    expect totals.short[at + 100] == swing[at..].first_items(50).sum()
  }
}

test "loudness is exactly that of the plain rule, for blocks of any power" (
  powers: List<WholePower>,
) {
  measured =
    powers.flat_map(energy => List.filled(3, Measurement { samples: 1, energy, audible: 1 }))
  expect loudness(measured) == plain.loudness(measured)
}

test "an even stretch has at least 250 blocks, within a factor of six" {
  var noise = throbbing(25, 600, 300)
  noise[2].energy = 20 * 6 * 300 * 300
  expect is_all_pause(noise)
  expect not is_all_pause(noise[..249]) and not is_all_pause(noise[1..])

  noise[each(0, 124, 249)].energy = 20 * (6 * 300 * 300 + 1)
  expect not is_all_pause(noise)
}

test "an even stretch's blocks of -20 dBFS or more are still leveled" {
  expect loudness(throbbing(40, 3277, 2000))[200] == 3277.0 * 3277.0
  expect is_all_pause(throbbing(40, 3276, 2000))
}

test "the room's power decides what's too faint for speech, in place of the threshold" {
  expect loudness(words(20, 90, 1), room_of(44))[100] == 90.0 * 90.0
  expect loudness(words(20, each(90, 500, 9000), 1), room_of(4500)).all(each => each is none)
}
