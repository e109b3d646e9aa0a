// Sound as it's stored in a WAV file: signed 16-bit samples, each with its low byte first. The
// program works on those bytes where they are, and never unpacks them into another list.

// The distance from zero of the lowest sample. Levels in dBFS are relative to this.
pub const full_scale = 32_768

// How far a sample is from zero.
pub type Magnitude = Int where 0 <= it <= full_scale

// The sizes in a WAV file have 32 bits.
pub const max_bytes = 1 << 32

pub spec fn value(bytes: [u8], at: Int) -> Int {
  require 0 <= at < bytes.size / 2

  bytes[2 * at] + 256 * bytes[2 * at + 1] - if bytes[2 * at + 1] >= 128 { 65_536 } else { 0 }
}

pub spec fn magnitude(bytes: [u8], at: Int) -> Int {
  require 0 <= at < bytes.size / 2

  value(bytes, at).abs()
}

pub spec fn values(bytes: [u8]) -> [Int] {
  claim result.size == bytes.size / 2
  claim every at, each in result {
    each == value(bytes, at) and -full_scale <= each < full_scale
  }

  range_list(0, bytes.size / 2).map(at => value(bytes, at))
}

pub inline fn sample(bytes: [u8], index: Int) -> i16 {
  require 0 <= index < bytes.size / 2

  i16.wrap(bytes.load_le16(2 * index))
}

pub fn encode(samples: [i16]) -> List<u8> {
  var bytes = List<u8>()
  for value in samples { bytes.put_le16(u16.wrap(value)) }
  bytes
}

expect encode([1, -2]) == [0x01, 0x00, 0xfe, 0xff]
expect sample([0x01, 0x00, 0x00, 0x80], 1) == -32_768
