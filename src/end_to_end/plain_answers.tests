// Compares every answer of `level` and `check` with that of the plain leveler in src/plain.tests.
import random
import server/scenarios { CommandResult, run_command, write_file }
import /src/drawn
import /src/main { with_tool }
import /src/meter
import /src/passages
import /src/plain { Sound }
import /src/report
import /src/room_tone
import /src/wav
import ./helpers { expect_refusal, saved, square_wave, wav_file }

fn Sound.file(self, samples: [i16]) -> List<u8> {
  wav_file(u16(@format.rate), u8(@format.channels), samples)
}

// Flags for both commands, flags for `level` alone, and what they mean in the units of a sample.
data Options {
  list_flags: Text = "",
  level_flags: Text = "",
  thresholds: meter.Thresholds = meter.Thresholds { silence: 184, clipping: 32_730 },
  min_silence: Duration = 2s,
  target: Int = 3277,
  room: room_tone.Choice? = none,
}

const lists_more = Options {
  list_flags: "--silence -30 --clipping -15 --min-silence 0s",
  level_flags: "--target -40",
  thresholds: meter.Thresholds { silence: 1036, clipping: 5827 },
  min_silence: 0s,
  target: 328,
}

const lists_less = Options {
  list_flags: "--silence -96 --clipping 0 --min-silence 5s",
  level_flags: "--target -6",
  thresholds: meter.Thresholds { silence: 1, clipping: 32_767 },
  min_silence: 5s,
  target: 16_423,
}

fn in_room(room: room_tone.Choice) -> Options {
  Options { list_flags: "--room {room} --min-silence 300ms", min_silence: 300ms, room }
}

fn expect_plain_answers(sound: Sound, options: Options = Options {}) {
  thresholds = options.thresholds
  length = sound.samples.size / sound.format.channels * 1s / sound.format.rate
  all_flags = "{options.list_flags} {options.level_flags}"
  tone = options.room.map(room => sound.room_tone(room)) catch problem {
    return with_tool(() => {
      write_file("in.wav", sound.file(sound.samples))
      expect_refusal("check in.wav {options.list_flags}", 1, problem.name)
      expect_refusal("level in.wav out.wav {all_flags}", 1, problem.name)
    })
  }

  found = sound.passages(thresholds, options.min_silence, tone?.power)
  listed = CommandResult {
    stdout: report.text(passages.Timeline { passages: found, length, tone }),
  }

  with_tool(() => {
    write_file("in.wav", sound.file(sound.samples))
    expect run_command("check in.wav {options.list_flags}") == listed
    expect run_command("level in.wav out.wav {all_flags}") == listed
    expect saved("out.wav") == sound.file(sound.leveled(thresholds, options.target, tone?.power))
    expect run_command("level in.wav /dev/null {all_flags}") == listed

    marks = plain.labels(tone, found, listed.stdout)
    expect run_command("check in.wav {options.list_flags} --labels -")
      == CommandResult { stdout: marks }
    expect run_command("level in.wav marked.wav {all_flags} --labels marks.txt") == listed
    expect saved("marks.txt") == marks.bytes and saved("marked.wav") == saved("out.wav")
  })
}

// A drawn lecture with a pause of faint hiss in it, which is its quietest stretch. Sound on either
// side keeps a block from being part hiss and part muted, which could make it uneven.
fn lecture_with_pause(seed: u32, format: wav.Format, before: Size, after: Size) -> Sound {
  var rng = random.new(seed)
  hiss = List.filled_by(3 * format.rate * format.channels, _ => i16(rng.between(-3, 3)))
  edge = square_wave(format.rate / 10 * format.channels, 3000)
  samples = drawn.lecture(seed, format, before).samples + edge + hiss + edge
  Sound { format, samples: samples + drawn.lecture(~seed, format, after).samples }
}

type DrawnRate = Int where 1000 <= it <= 1200
type DrawnChannels = Int where 1 <= it <= 3
type DrawnBlocks = Int where 1 <= it <= 1500
type DrawnMicros = Int where 0 <= it <= 30_000_000
type AnyRate = Int where 1000 <= it <= 12_000
type FewBlocks = Int where 1 <= it <= 200

test "the list and the copy are those of the plain leveler" (
  seed: u32,
  rate: DrawnRate,
  channels: DrawnChannels,
  blocks: DrawnBlocks,
) with scenarios {
  expect_plain_answers(drawn.lecture(seed, wav.Format { rate, channels }, blocks))
}

test "the answers are the plain leveler's with other thresholds and targets" with scenarios {
  sound = drawn.lecture(each(1, 2), wav.Format { rate: 1000, channels: 1 }, 1500)
  expect_plain_answers(sound, each(lists_more, lists_less))
}

test "the answers are the plain leveler's for a recording that's read in many pieces"
    with scenarios {
  set_time_limit(120s)
  expect_plain_answers(drawn.lecture(1, wav.Format { rate: 11_025, channels: 2 }, 3000))
}

test "the answers are the plain leveler's where a pause outlasts the measuring's lead"
    with scenarios {
  format = wav.Format { rate: 1000, channels: 1 }
  (quiet, loud) = (square_wave(3000, 4000), square_wave(3000, 20_000))
  expect_plain_answers(Sound { format, samples: quiet + square_wave(80_000, 50) + loud })
  expect_plain_answers(Sound { format, samples: loud + square_wave(80_000, 50) })
}

test "the answers are the plain leveler's where a block is larger than a piece" with scenarios {
  expect_plain_answers(drawn.lecture(2, wav.Format { rate: 48_000, channels: 150 }, 3))
}

test "with --room, the list, the copy and any refusal are those of the plain leveler" (
  seed: u32,
  rate: DrawnRate,
  channels: DrawnChannels,
  blocks: DrawnBlocks,
  time: DrawnMicros?,
) with scenarios {
  room: room_tone.Choice = if time is some(micros) { :from(micros * 1us) } else { :auto }
  expect_plain_answers(drawn.lecture(seed, wav.Format { rate, channels }, blocks), in_room(room))
}

test "with --room, the answers are the plain leveler's for ticks one block apart" with scenarios {
  sound = drawn.lecture(300, wav.Format { rate: 1151, channels: 1 }, 1260)
  expect_plain_answers(sound, in_room(:auto))
}

test "with --room, the answers are the plain leveler's for a long lecture with a pause"
    with scenarios {
  sound = lecture_with_pause(each(1, 2), wav.Format { rate: 2205, channels: 2 }, 2000, 500)
  expect sound.room_tone(:auto).start > 40s
  expect_plain_answers(sound, in_room(each(room_tone.Choice.auto, :from(40_900ms))))
}

test "the start time that auto prints gives the same list and the same copy" (
  seed: u32,
  rate: AnyRate,
  before: FewBlocks,
) with scenarios {
  sound = lecture_with_pause(seed, wav.Format { rate, channels: 1 }, before, 100)
  with_tool(() => {
    write_file("in.wav", sound.file(sound.samples))
    listed = run_command("level in.wav auto.wav --room auto")
    expect listed.exit_code == 0
    (start, _) = listed.stdout.cut(' ')
    expect run_command("level in.wav named.wav --room {start}") == listed
    expect run_command("check in.wav --room {start}") == listed
    expect saved("named.wav") == saved("auto.wav")
  })
}
