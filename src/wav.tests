import codec
import ./drawn

fn layout_of(file: [u8]) -> Layout {
  find_samples(file.size, (at, size) => file.slice(at, at + size).map(part => copy part))
}

fn small_file() -> List<u8> { header(8000, 2, 8) + pcm.encode([1, 2, 3, 4]) }

fn patched(at: Size, bytes: [u8]) -> List<u8> {
  var file = small_file()
  file[at..at + bytes.size].copy_from(bytes)
  file
}

const stereo = Format { rate: 8000, channels: 2 }

test "a header is the one that Python's wave module writes" {
  expect codec.hex(header(8000, 2, 8))
    == "524946462c00000057415645666d74201000000001000200401f0000007d0000040010006461746108000000"
}

test "a header reads back" (rate: u16, channels: u8, frames: u8) {
  if rate < 1000 or channels == 0 or frames == 0 { return }
  size = 2 * Int(channels) * Int(frames)
  file = header(rate, channels, u32(size)) + List.filled(size, u8(0))
  expect layout_of(file) == Layout { format: Format { rate, channels }, start: 44, frames }
}

test "other chunks are passed over, with their padding" {
  file = small_file()
  note = concat(["LIST", u32(3).le_bytes(), "abc", [0]])
  expect layout_of(concat([file[..36], note, file[36..], note]))
    == Layout { format: stereo, start: 56, frames: 2 }
}

test "an extensible format is read by its real encoding" {
  file = patched(16, [40, 0, 0, 0, 0xfe, 0xff])
  var extension = [u8(0); 24]
  extension[8] = 1
  expect layout_of(concat([file[..36], extension, file[36..]])).format == stereo
  extension[8] = 3
  expect layout_of(concat([file[..36], extension, file[36..]])) fails Problem.not_16_bit
}

test "samples of unknown size run to the last whole frame" {
  expect layout_of(patched(40, [0xff; 4]) + [9, 9, 9]).frames == 2
}

test "each problem with a header is named" {
  expect layout_of("") fails Problem.not_wav
  expect layout_of(patched(8, "AVI ")) fails Problem.not_wav
  expect layout_of(patched(20, [3])) fails Problem.not_16_bit
  expect layout_of(patched(34, [24])) fails Problem.not_16_bit
  expect layout_of(patched(24, u32(999).le_bytes())) fails Problem.rate_too_low
  expect layout_of(patched(24, [0xff; 4])) fails Problem.damaged
  expect layout_of(patched(22, [0])) fails Problem.damaged
  expect layout_of(patched(32, [2])) fails Problem.damaged
  expect layout_of(patched(12, "junk")) fails Problem.damaged
  expect layout_of(patched(36, [0; 4])) fails Problem.damaged
  expect layout_of(patched(40, [0])) fails Problem.no_samples
  expect layout_of(small_file()[..each(12..52)]) fails Problem.cut_short
}

fn chunk(name: [u8], size: Size) -> List<u8> {
  concat([name, u32(size).le_bytes(), List.filled(size, u8(0))])
}

type DrawnRate = Int where 1000 <= it <= 1200
type DrawnChannels = Int where 1 <= it <= 3
type DrawnBytes = Int where 0 <= it <= 10_000
type Printable = u8 where 32 <= it <= 126
type OtherName = [Printable; 4] where it != "RIFF".bytes and it != "data".bytes

// A finished file, with the name and size of each chunk that follows its samples.
data Finished {
  rate: DrawnRate,
  channels: DrawnChannels,
  declared: DrawnBytes,
  chunks: List<(OtherName, DrawnBytes)>,
}

fn Finished.format(self) -> Format { Format { rate: @rate, channels: @channels } }

// `pad` follows anything of an odd size. Some writers leave it out.
fn Finished.bytes(self, pad: u8?) -> List<u8> {
  samples = header(u16(@rate), u8(@channels), u32(@declared)) + List.filled(@declared, u8(7))
  var parts: List<List<u8>> = [samples]
  for (name, size) in @chunks { parts.push(chunk(name, size)) }
  for edit each in parts {
    if each.size % 2 == 1 and pad is some(byte) { each.push(byte) }
  }

  parts.flatten()
}

fn Finished.expect_read_with(self, pad: u8?, rest: [u8]) {
  file = concat([@bytes(pad), rest])
  frames = @declared / (2 * @channels)
  if frames == 0 {
    expect layout_of(file) fails Problem.no_samples
  } else {
    expect layout_of(file) == Layout { format: @format(), start: 44, frames }
  }
}

test "a second of uncounted sound is noticed after any samples and chunks, and less isn't" (
  file: Finished,
  pad: u8,
  seed: u32,
  more: DrawnBytes,
) {
  second = 2 * file.channels * file.rate
  sound = pcm.encode(drawn.lecture(seed, file.format(), 310).samples)
  for size in [second, second + more] {
    expect layout_of(concat([file.bytes(pad), sound[..size]])) fails Problem.unfinished
  }

  for size in [0, more % second, second - 1] { file.expect_read_with(pad, sound[..size]) }
}

test "a second of another recording is noticed after any samples and chunks, padded or not" (
  file: Finished,
  pad: u8?,
  other: Finished,
  more: DrawnBytes,
) {
  second = 2 * file.channels * file.rate
  for size in [second, second + 1, second + more] {
    whole = Finished { ..other, declared: max(other.declared, 7200) }.bytes(pad)
    for rest in [
      whole,
      whole[..second],
      chunk("RIFF", size - 8),
      chunk("data", size - 8),
      chunk("data", 2) + chunk("LIST", size - 18),
      concat([chunk("RIFF", 2), "ID3", List.filled(size - 13, u8(3))]),
    ] {
      expect layout_of(file.bytes(pad) + rest) fails Problem.unfinished
    }
  }

  for name in ["RIFF", "data"] { file.expect_read_with(pad else 0, chunk(name, second - 9)) }
}

test "no finished file is refused for its chunks or its ID3 tag" (
  file: Finished,
  pad: u8?,
  size: DrawnBytes,
) {
  file.expect_read_with(pad, [])
  file.expect_read_with(pad, concat(["ID3", [3], List.filled(size, u8(0))]))
}

// The bytes in a second of `small_file`.
const one_second = 32_000

test "a chunk needs four printable characters and a size that fits" {
  for name in [" ~ ~", "ID3 ", "DATA", "riff"] {
    expect layout_of(small_file() + chunk(name, one_second + 1)).frames == 2
  }

  for name in [[31, 65, 65, 65], [65, 65, 65, u8(127)]] {
    expect layout_of(small_file() + chunk(name, one_second)) fails Problem.unfinished
  }

  cut = chunk("LIST", one_second - 7)[..one_second]
  expect layout_of(concat([small_file(), cut])) fails Problem.unfinished
}

test "a joined recording is noticed where a missing pad byte makes its name look like another" {
  // One byte on, this is a chunk of 125 bytes that's named "ata!".
  file = concat([small_file(), chunk("iXML", 3), chunk("data", one_second + 33)])
  expect layout_of(file) fails Problem.unfinished
}

test "a whole chunk that's named ID3 doesn't hide the sound after it" {
  file = concat([small_file(), chunk("ID3 ", 10), List.filled(one_second, u8(0))])
  expect layout_of(file) fails Problem.unfinished
}

test "a pad byte may have any value, or be missing" {
  for pad in [copy "\0".bytes, copy " ".bytes, []] {
    for last in [chunk("JUNK", 9 * one_second), concat(["ID3", List.filled(one_second, u8(3))])] {
      file = concat([small_file(), chunk("iXML", 3), pad, chunk("LIST", 66), last])
      expect layout_of(file).frames == 2
    }
  }
}
