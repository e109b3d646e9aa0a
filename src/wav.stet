// Finds the samples in a WAV file, and writes the header of a new one.
must not panic

import ./pcm

const integer_pcm = 1
const extensible = 0xfffe  // The real encoding is further on in the chunk.
const longest_format = 40

// A writer that can't seek, such as one that feeds a pipe, leaves this in place of a size.
const unknown_size = 0xffff_ffff

pub type Rate = Int where 1000 <= it < 1 << 32
pub type Channels = Int where 1 <= it < 1 << 16

// A frame is one sample for each channel, and `rate` counts the frames in a second.
pub data Format { rate: Rate, channels: Channels }

// The samples are `frames` whole frames, from byte `start` of the file.
pub data Layout { format: Format, start: Size, frames: Size }

// Where the samples end in the file.
pub spec fn Layout.end(self) -> Int { @start + @frames * 2 * @format.channels }

pub table Problem | message: LogLine {
  not_wav         | "it isn't a WAV file"
  not_16_bit      | "its samples aren't 16-bit PCM"
  rate_too_low    | "it has fewer than 1,000 samples a second"
  damaged         | "its header is damaged"
  cut_short       | "it's cut short"
  unfinished      | "it's unfinished, and holds more sound than its header counts"
  no_samples      | "it has no samples"
}

pub fn Format.frame_bytes(self) -> Size { 2 * @channels }

fn Format.second_bytes(self) -> Size { @rate * @frame_bytes() }

fn parse_format(chunk: [u8]) -> Format {
  if chunk.size < 16 { fail Problem.damaged }
  tag = chunk.load_le16(0)
  encoding = if tag == extensible { chunk.le16(24) else fail Problem.damaged } else { tag }
  if encoding != integer_pcm or chunk.load_le16(14) != 16 { fail Problem.not_16_bit }

  channels = Channels.of(chunk.load_le16(2)) else fail Problem.damaged
  rate = Rate.of(chunk.load_le32(4)) else fail Problem.rate_too_low
  format = Format { rate, channels }

  // The header gives the bytes in a frame and in a second too, so both have to fit their fields.
  if chunk.load_le16(12) != format.frame_bytes() { fail Problem.damaged }
  if format.second_bytes() >= pcm.max_bytes { fail Problem.damaged }
  format
}

fn is_chunk_name(name: [u8]) -> Bool { name.all(byte => byte is ' '..='~') }

// Whether a chunk of this name, after the samples, begins another recording or more samples.
fn is_joined_name(name: [u8]) -> Bool { name == "RIFF".bytes or name == "data".bytes }

// The last bytes of a file that nothing accounts for, and whether they begin with such a name.
data Leftover { size: Size, is_joined: Bool = false }

// What's left after the samples' chunk at `first` and each whole chunk that follows it, up to any
// that's joined on. An ID3 tag there counts for nothing.
fn leftover<E>(
  first: Size,
  is_padded: Bool,
  file_size: Size,
  read_at: fn(Size, Size) -> List<u8>? fails E | Problem,
) -> Leftover {
  var at = first
  while at < file_size {
    left = file_size - at
    head = read_at(at, min(left, 8)) else fail Problem.cut_short
    if at > first and is_joined_name(head.first_items(4)) {
      return Leftover { size: left, is_joined: true }
    }

    if head.le32(4) is some(size) and is_chunk_name(head[..4]) and size <= left - 8 {
      at += 8 + Int(size)
      if is_padded and size % 2 == 1 and at < file_size { at += 1 }
    } else {
      return Leftover { size: if head.starts_with("ID3") { 0 } else { left } }
    }
  }

  Leftover { size: 0 }
}

// Whether a second's worth of bytes is left over after the samples' chunk at `first`.
fn is_unfinished<E>(
  first: Size,
  format: Format,
  file_size: Size,
  read_at: fn(Size, Size) -> List<u8>? fails E | Problem,
) -> Bool {
  padded = leftover(first, is_padded: true, file_size, read_at)
  if padded.size == 0 { return false }

  // Some writers leave out pad bytes, so a file is also finished if it adds up without them. In
  // such a file, only this walk finds where a joined recording begins.
  unpadded = leftover(first, is_padded: false, file_size, read_at)
  (unpadded.size > 0 and padded.size >= format.second_bytes())
    or (unpadded.is_joined and unpadded.size >= format.second_bytes())
}

// Walks the file's chunks to find its samples. `read_at(at, size)` returns those bytes of the file,
// or none if it ends first.
pub fn find_samples<E>(
  file_size: Size,
  read_at: fn(Size, Size) -> List<u8>? fails E | Problem,
) -> Layout {
  // The samples that are found are all inside the file.
  claim if succeeds { result.frames > 0 }
  claim if succeeds { result.end() <= file_size }

  riff = read_at(0, 12) else fail Problem.not_wav
  if not riff.starts_with("RIFF") or not riff.ends_with("WAVE") { fail Problem.not_wav }

  var found: Format? = none, at: Size = 12
  loop {
    if at > file_size - 8 { fail Problem.cut_short }
    head = read_at(at, 8) else fail Problem.cut_short
    size = Int(head.le32(4) else fail Problem.cut_short)
    name = head[..4]
    body = at + 8
    left = file_size - body
    if not is_chunk_name(name) { fail Problem.damaged }

    if name == "data".bytes {
      format = found else fail Problem.damaged
      data_size = if size == unknown_size { left } else { size }
      if data_size > left { fail Problem.cut_short }
      if size != unknown_size and is_unfinished(at, format, file_size, read_at) {
        fail Problem.unfinished
      }

      frames = data_size / format.frame_bytes()
      if frames == 0 { fail Problem.no_samples }
      return Layout { format, start: body, frames }
    }

    padded_size = size + size % 2
    if padded_size > left { fail Problem.cut_short }
    if name == "fmt ".bytes {
      found = parse_format(read_at(body, min(size, longest_format)) else fail Problem.cut_short)
    }

    at = body + padded_size
  }
}

// The bytes that come before the samples in a new file.
pub fn header(rate: u16, channels: u8, data_size: u32) -> List<u8> {
  require data_size < pcm.max_bytes - 36

  var bytes = copy "RIFF".bytes
  bytes.put_le32(36 + data_size)
  bytes.extend("WAVEfmt ")
  bytes.put_le32(16)
  bytes.put_le16(integer_pcm)
  bytes.put_le16(channels)
  bytes.put_le32(rate)
  bytes.put_le32(2 * u32(channels) * u32(rate))
  bytes.put_le16(2 * u16(channels))
  bytes.put_le16(16)
  bytes.extend("data")
  bytes.put_le32(data_size)
  bytes
}
