import codec

fn layout_of(file: [u8]) -> Layout {
  find_samples(file.size, (at, size) => file.slice(at, at + size).map(part => copy part))
}

fn small_file() -> List<u8> { header(8000, 2, 8) + pcm.encode([1, 2, 3, 4]) }

fn patched(at: Size, bytes: [u8]) -> List<u8> {
  var file = small_file()
  file[at..at + bytes.size].copy_from(bytes)
  file
}

const stereo = Format { rate: 8000, channels: 2 }

test "a header is the one that Python's wave module writes" {
  expect codec.hex(header(8000, 2, 8))
    == "524946462c00000057415645666d74201000000001000200401f0000007d0000040010006461746108000000"
}

test "a header reads back" (rate: u16, channels: u8, frames: u8) {
  if rate < 1000 or channels == 0 or frames == 0 { return }
  size = 2 * Int(channels) * Int(frames)
  file = header(rate, channels, u32(size)) + List.filled(size, u8(0))
  expect layout_of(file) == Layout { format: Format { rate, channels }, start: 44, frames }
}

test "other chunks are passed over, with their padding" {
  file = small_file()
  note = concat(["LIST", u32(3).le_bytes(), "abc", [0]])
  expect layout_of(concat([file[..36], note, file[36..], note]))
    == Layout { format: stereo, start: 56, frames: 2 }
}

test "an extensible format is read by its real encoding" {
  file = patched(16, [40, 0, 0, 0, 0xfe, 0xff])
  var extension = [u8(0); 24]
  extension[8] = 1
  expect layout_of(concat([file[..36], extension, file[36..]])).format == stereo
  extension[8] = 3
  expect layout_of(concat([file[..36], extension, file[36..]])) fails Problem.not_16_bit
}

test "samples of unknown size run to the last whole frame" {
  expect layout_of(patched(40, [0xff; 4]) + [9, 9, 9]).frames == 2
}

test "each problem is named" {
  expect layout_of("") fails Problem.not_wav
  expect layout_of(patched(8, "AVI ")) fails Problem.not_wav
  expect layout_of(patched(20, [3])) fails Problem.not_16_bit
  expect layout_of(patched(34, [24])) fails Problem.not_16_bit
  expect layout_of(patched(24, u32(999).le_bytes())) fails Problem.rate_too_low
  expect layout_of(patched(24, [0xff; 4])) fails Problem.damaged
  expect layout_of(patched(22, [0])) fails Problem.damaged
  expect layout_of(patched(32, [2])) fails Problem.damaged
  expect layout_of(patched(12, "junk")) fails Problem.damaged
  expect layout_of(patched(36, [0; 4])) fails Problem.damaged
  expect layout_of(patched(40, [0])) fails Problem.no_samples
  expect layout_of(small_file()[..each(12..52)]) fails Problem.cut_short
}
