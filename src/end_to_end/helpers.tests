// Recordings and checks that several of the end-to-end tests share.
import io
import server/scenarios { CommandResult, read_file_bytes, run_command, write_file }
import /src/pcm
import /src/wav

pub fn wav_file(rate: u16, channels: u8, samples: [i16]) -> List<u8> {
  wav.header(rate, channels, u32(2 * samples.size)) + pcm.encode(samples)
}

pub fn samples_in(file: [u8]) -> List<i16> { file[44..].load_le16s(bits => i16.wrap(bits)) }

pub fn square_wave(size: Size, height: i16) -> List<i16> {
  List.filled_by(size, i => if i % 2 == 0 { height } else { -height })
}

// At 1,000 Hz: 1 s of sound, 2.5 s of faint hiss, 0.1 s of clipping and 0.41 s of sound.
pub fn short_talk() -> List<i16> {
  square_wave(1000, 4000) + square_wave(2500, 50) + square_wave(100, 32_767) + square_wave(410, 900)
}

pub const short_talk_timeline = """
  0:00:01.00 - 0:00:03.50  silence   2.50 s
  0:00:03.50 - 0:00:03.60  clipping  100 samples
  1 silence and 1 clipped passage in 0:00:04.01

  """

pub const demo_passages = """
  0:00:26.04 - 0:00:31.12  silence   5.08 s
  0:00:42.04 - 0:00:44.44  clipping  7,288 samples
  0:00:50.22 - 0:00:53.04  silence   2.82 s
  2 silences and 1 clipped passage in 0:01:00.00

  """

// 200 KB, so that it's read in several pieces, with a trailer after its samples.
pub fn long_file(height: i16) -> List<u8> {
  concat([wav_file(1000, 50, square_wave(100_000, height)), "the end"])
}

// At 1,050 Hz, where a second is 2,100 bytes.
pub fn flat_file(size: Size, byte: u8) -> List<u8> {
  wav.header(1050, 1, u32(size)) + List.filled(size, byte)
}

pub fn write_two_lectures() {
  write_file("one.wav", flat_file(2100, ' '))
  write_file("two.wav", flat_file(1050, '0'))
}

pub fn saved(path: Str) -> List<u8> { read_file_bytes(path) else panic("{path} wasn't saved") }

// What each name holds, unfinished files too. One that leads nowhere is left out.
pub fn folder_contents() -> List<(Text, List<u8>)> {
  io.list_names(".").filter_map(name => (copy name, try read_file_bytes(name)))
}

pub fn failure(message: Str) -> CommandResult {
  CommandResult { exit_code: 1, stderr: "leveler: {message}\n" }
}

pub fn expect_refusal(command: Str, exit_code: u8, word: Str) {
  result = run_command(command)
  expect result.exit_code == exit_code and result.stdout.is_empty() and result.stderr.contains(word)
}
