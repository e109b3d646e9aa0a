import system { FakeDisk }

with Fs, Disk, FileInfo, FileControl = FakeDisk.new()

fn measured(samples: [i16], choice: Choice, channels: u8 = 1) -> RoomTone {
  io.save("in.wav", wav.header(1000, channels, u32(2 * samples.size)) + pcm.encode(samples))
  file = io.open("in.wav")
  measure(Recording(file), choice)
}

// Blocks of 20 samples, which are 20 ms at 1,000 Hz.
fn steady(count: Size, height: i16) -> List<i16> { List.filled(20 * count, height) }

test "a time names the stretch that begins with the next block" {
  samples = steady(1, 900) + steady(100, 10) + steady(1, 20)
  expect measured(samples, :from(each(1us, 20ms))) == RoomTone {
    start: 20ms,
    end: 2020ms,
    power: Power { energy: 2000, samples: 20 },
    mean: Power { energy: 200_000, samples: 2000 },
  }

  expect measured(samples, :from(20_001us)).start == 40ms
}

test "auto takes the quietest stretch that has no muted block" {
  samples = steady(150, 30) + steady(99, 1) + steady(1, 0) + steady(120, 20) + steady(50, 30)
  expect measured(samples, :auto).start == 149 * 20ms
  expect measured(samples[20 * 249..], :auto).start == 20ms
}

test "a shorter last block is never part of the room tone" {
  samples = steady(100, 10) + List.filled(19, i16(1))
  expect measured(samples, :auto).start == 0s
  expect measured(samples, :from(20ms)) fails Refusal { problem: :short, .. }
  expect measured(samples[20..], each(Choice.auto, :from(0s))) fails Refusal { problem: :short, .. }
}

test "nine ticks don't change the room's power, and ten do" {
  expect measured(steady(91, 10) + steady(9, 30_000), :auto).power.energy == 20 * 10 * 10
  expect measured(steady(90, 10) + steady(1, 70) + steady(9, 900), :auto).power.energy
    == 20 * 70 * 70
}

test "a block is muted only if every sample in every channel is 0" {
  var samples = steady(200, 1)
  for at in 400..440 { samples[at] = 0 }
  choice = each(Choice.auto, :from(0s))
  expect measured(samples, choice, channels: 2) fails Refusal { problem: :muted, .. }
  samples[439] = -1
  expect measured(samples, choice, channels: 2).power == Power { energy: 40, samples: 40 }
}

test "the room's power may be exactly 50 times the quietest block's" {
  var samples = steady(1, 1) + List.filled_by(20 * 99, at => if at % 2 == 0 { i16(10) } else { 0 })
  expect measured(samples, :auto).power.energy == 50 * 20
  for block in 1..=10 { samples[20 * block + 1] = 1 }
  expect measured(samples, :auto) fails Refusal { problem: :uneven, .. }
}

test "auto doesn't go on to an even stretch if the quietest is uneven" {
  samples = steady(50, 1) + steady(50, 10) + steady(100, 900)
  expect measured(samples, :auto) fails Refusal { problem: :uneven, .. }
  expect measured(samples, :from(2s)).start == 2s
}

test "a room tone is refused as short before muted, and as muted before uneven" {
  samples = steady(1, 0) + steady(49, 1) + steady(50, 900)
  choice = each(Choice.auto, :from(0s))
  expect measured(samples[..1999], choice) fails Refusal { problem: :short, .. }
  expect measured(samples, choice) fails Refusal { problem: :muted, .. }
}

test "each explanation has its own word and no other's, and says what to try" {
  problem = each(Problem.all)
  text = "{explanation(problem, each(Choice.auto, :from(0s)))}"
  expect Problem.all.filter(other => text.contains(other.name)) == [problem]
  expect text.contains(". Try ")
}

test "a stretch can span two cores' shares" {
  first = each(1948, 1949, 2047, 2048)
  samples = steady(first, 11) + steady(100, 10) + steady(2100, 11)
  expect measured(samples, :auto).start == first * 20ms
}
