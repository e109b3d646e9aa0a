// These tests run the real main on a simulated machine.
import server/scenarios {
  CommandResult, check_all_or_nothing, check_concurrent, read_file_bytes, run_command,
  start_command, write_file,
}
import sim
import unix
import ./end_to_end/helpers {
  demo_passages, expect_refusal, failure, flat_file, folder_contents, long_file, samples_in, saved,
  short_talk, short_talk_timeline, square_wave, wav_file, write_two_lectures,
}

pub fn with_tool(scene: fn()) { scenarios.run(main, autostart: false, scene) }

test "check lists silences and clipping" with scenarios {
  with_tool(() => {
    write_file("in.wav", wav_file(1000, 1, short_talk()))
    expect run_command("check in.wav") == CommandResult { stdout: short_talk_timeline }
    expect run_command("check in.wav --clipping 0") == CommandResult { stdout: short_talk_timeline }
    for option in ["--silence -60", "--min-silence 3s"] {
      expect run_command("check in.wav {option}").stdout.contains("0 silences and 1 clipped")
    }
  })
}

test "stereo is timed by its frames, and one channel is enough to clip" with scenarios {
  with_tool(() => {
    samples = short_talk().flat_map(value => List.filled_by(2, k => if k == 0 { 0 } else { value }))
    write_file("in.wav", wav_file(1000, 2, samples))
    expect run_command("check in.wav") == CommandResult { stdout: short_talk_timeline }
  })
}

test "one clipped sample is enough to be listed" with scenarios {
  with_tool(() => {
    var samples = square_wave(1000, 3000)
    samples[510] = 32_767
    write_file("in.wav", wav_file(1000, 1, samples))
    expect run_command("check in.wav").stdout
      == "0:00:00.50 - 0:00:00.52  clipping  1 sample\n"
        + "0 silences and 1 clipped passage in 0:00:01.00\n"
  })
}

test "an option that's out of range is refused" with scenarios {
  with_tool(() => {
    for option in ["--silence 1", "--silence nan", "--clipping -50", "--min-silence -1s"] {
      expect run_command("check in.wav {option}").exit_code == 2
    }
  })
}

test "a demo has the length that's asked for, and depends only on its seed" with scenarios {
  with_tool(() => {
    for arguments in ["a.wav", "b.wav", "c.wav --seed 2"] {
      expect run_command("demo {arguments} --length 1s") == CommandResult {}
    }

    expect run_command("check a.wav").stdout == "0 silences and 0 clipped passages in 0:00:01.00\n"
    expect saved("a.wav") == saved("b.wav")
    expect saved("a.wav") != saved("c.wav")
    expect run_command("demo d.wav --length 14h").exit_code == 2
  })
}

test "level brings sound to the target, keeps a pause down and prints the list" with scenarios {
  with_tool(() => {
    original = wav_file(1000, 1, short_talk())
    write_file("in.wav", original)
    expect run_command("level in.wav out.wav --target -26")
      == CommandResult { stdout: short_talk_timeline }
    expect saved("in.wav") == original

    samples = samples_in(saved("out.wav"))
    expect samples.size == 4010
    expect samples[..4] == [1642, -1642, 1642, -1642]

    // The clipping after the pause comes down by 26 dB, and the hiss of 50 goes with it.
    expect samples[2200..2204] == [3, -3, 3, -3]
  })
}

// The RMS of each block of some talk whose echo fills the gaps between its syllables.
const echoing_talk: List<i16> = [
  340, 445, 584, 537, 507, 468, 437, 402, 369, 355, 324, 301, 277, 266, 325, 413, 517, 479, 437,
  403, 366, 337, 309, 279, 266, 346, 463, 617, 583, 538, 517, 483, 453, 424, 403, 377, 355, 333,
  313, 296, 278, 256, 329, 413, 517, 483, 445, 413, 378, 358, 328, 303, 278, 266, 339, 445, 584,
  539, 515, 476, 445, 414, 389, 367, 341, 318, 298, 281, 256, 323, 392, 495, 448, 413, 365, 346,
  312, 288, 256, 348, 463, 617, 584, 550, 516, 493, 463, 437, 413, 389, 368, 347, 328, 309, 296,
  268, 266, 333, 425, 550, 514, 474, 443, 403, 377, 354, 326, 302, 277, 266,
]

// Levels 2 s of faint hiss and then 4 s of a sound, and lists where the copy is still faint.
fn faint_after_leveling(pattern: [i16]) -> Text {
  heights = List.filled_by(200, block => pattern[block % pattern.size])
  sound = heights.flat_map(height => square_wave(20, height))
  write_file("in.wav", wav_file(1000, 1, square_wave(2000, 26) + sound))
  expect run_command("level in.wav out.wav --replace") == CommandResult {
    stdout: "0:00:00.00 - 0:00:02.00  silence   2.00 s\n"
      + "1 silence and 0 clipped passages in 0:00:06.00\n",
  }

  run_command("check out.wav --silence -26 --min-silence 3s").stdout
}

test "talk that echoes is boosted, and a fan that's as loud isn't" with scenarios {
  with_tool(() => {
    expect faint_after_leveling(echoing_talk) == "0 silences and 0 clipped passages in 0:00:06.00\n"
    expect faint_after_leveling(List.filled(15, i16(413)) + [403])
      == "0:00:00.00 - 0:00:06.00  silence   6.00 s\n"
        + "1 silence and 0 clipped passages in 0:00:06.00\n"
  })
}

// The RMS of each block in half a second of a fan that throbs four times a second.
const throb: List<i16> = [
  328, 376, 413, 437, 429, 391, 336, 296, 266, 242, 245, 277, 301, 352, 402, 428, 436, 403, 369,
  317, 280, 245, 255, 256, 279,
]

test "ten seconds of a throbbing fan aren't boosted" with scenarios {
  heights = List.filled_by(500, block => throb[block % throb.size])
  with_tool(() => {
    write_file("in.wav", wav_file(1050, 1, heights.flat_map(height => square_wave(21, height))))
    expect run_command("level in.wav out.wav")
      == CommandResult { stdout: "0 silences and 0 clipped passages in 0:00:10.00\n" }
    expect run_command("check out.wav --silence -30").stdout
      == "0:00:00.00 - 0:00:10.00  silence   10.00 s\n"
        + "1 silence and 0 clipped passages in 0:00:10.00\n"
    expect saved("out.wav") == saved("in.wav")
  })
}

test "whatever fails, the output is the old file or the whole copy" with scenarios {
  with_tool(() => {
    write_file("in.wav", wav_file(1000, 1, square_wave(200, 4000)))
    write_file("out.wav", "an earlier copy")
    check_all_or_nothing("level in.wav out.wav --replace")
  })
}

test "that's so too when several cores are leveling pieces" with scenarios {
  set_time_limit(120s)
  with_tool(() => {
    write_file("in.wav", wav_file(8000, 255, square_wave(3 * 160 * 255, 4000)))
    write_file("out.wav", "an earlier copy")
    check_all_or_nothing("level in.wav out.wav --replace")
  })
}

test "whenever a run is interrupted, it leaves the whole output or nothing" with scenarios {
  command = each("level in.wav saved/out.wav", "demo saved/out.wav --length 1s")
  signal = each(unix.SignalKind.int, :term, :hup)
  with_tool(() => {
    write_file("in.wav", long_file(4000))
    io.make_folders("saved")
    finished = run_command(command)
    whole = saved("saved/out.wav")

    var operation = 1
    loop {
      io.remove("saved/out.wav")
      process = start_command(command)
      (exit_code, signaled) = sim.pause_at_file_operation(
        operation,
        1m,
        () => process.wait_for_exit(1m),
        _ => process.signal(signal),
      )

      expect process.stdout().is_empty() or process.stdout() == finished.stdout
      left = io.list_names("saved")
      if exit_code == 0 or not left.is_empty() {
        expect left == ["out.wav"] and saved("saved/out.wav") == whole
      }

      if signaled is none { break }
      operation += 1
    }

    expect operation > 1
  })
}

test "two runs that write one file act as if one ran after the other" with scenarios {
  with_tool(() => {
    write_file("in.wav", wav_file(1000, 1, square_wave(200, 4000)))
    command = "level in.wav out.wav --replace"
    check_concurrent(command, "{command} --target -30")
  })
}

// What another program may do to the recording.
type Edit = quieter | louder | one_sample | shorter_samples | shorter_trailer | longer

fn Edit.edited_file(self) -> List<u8> {
  var file = long_file(4000)
  match self {
    :quieter => file = long_file(30)
    :louder => file = long_file(32_767)
    :one_sample => file.store_le16(150_044, 0)
    :shorter_samples => file.truncate(150_044)
    :shorter_trailer => file.truncate(file.size - 4)
    :longer => file.extend(" at last")
  }

  file
}

data Outcome { result: CommandResult, output: List<u8> }

fn outcome(recording: [u8], command: Str) -> Outcome {
  write_file("in.wav", recording)
  write_file("out.wav", "an earlier copy")
  result = run_command(command)
  Outcome { result, output: saved("out.wav") }
}

// Runs the command again and again, and makes the edit one file operation later each time. An
// outcome is left out if it's the same as the one before.
fn outcomes_with_edit(command: Str, edited: [u8]) -> List<Outcome> {
  var outcomes = List<Outcome>(), operation = 1
  original = long_file(4000)
  loop {
    (run, edit_made) = sim.pause_at_file_operation(
      operation,
      1m,
      () => outcome(original, command),
      _ => write_file("in.wav", edited),
    )

    if edit_made is none { return outcomes }
    if outcomes.last() != run { outcomes.push(run) }
    operation += 1
  }
}

fn expect_change_refused(command: Str, edited: [u8]) {
  refused = Outcome {
    result: failure("\"in.wav\": it has changed since it was read"),
    output: copy "an earlier copy".bytes,
  }

  with_tool(() => {
    // An edit can also come before the first read, or once the copy is finished, while its name is
    // looked at again and it's put in its place.
    var expected: List<Outcome> = [outcome(edited, command), refused]
    if command.starts_with("level") { expected.push(outcome(long_file(4000), command)) }
    expect outcomes_with_edit(command, edited) == expected
  })
}

const reading_commands: List<Text> = [
  "level in.wav out.wav --replace",
  "level in.wav /dev/null",
  "check in.wav",
]

test "a recording that changes during a run is refused, and nothing is saved" with scenarios {
  set_time_limit(120s)
  expect_change_refused(each(reading_commands), each(Edit.all).edited_file())
}

// The room tone of the last two can't be used, but it's the change that has to be reported.
test "so is one that changes while its room is measured, or after that" with scenarios {
  set_time_limit(120s)
  edited = each(long_file(30), long_file(0), wav_file(1000, 50, square_wave(99_000, 30)))
  expect_change_refused("{each(reading_commands)} --room auto", edited)
}

test "whatever fails, the labels' file is the old one or has them all" with scenarios {
  with_tool(() => {
    write_file("in.wav", wav_file(1000, 1, square_wave(200, 32_767)))
    write_file("marks.txt", "earlier labels")
    check_all_or_nothing("check in.wav --labels marks.txt")
  })
}

test "an interrupted run saves the copy, then the labels, and only then lists" with scenarios {
  command = "level in.wav saved/out.wav --labels saved/marks.txt"
  with_tool(() => {
    write_file("in.wav", wav_file(1000, 1, short_talk()))
    io.make_folders("saved")
    expect run_command(command).exit_code == 0
    (whole, marks) = (saved("saved/out.wav"), saved("saved/marks.txt"))

    var operation = 1, counts = List<Int>()
    loop {
      for name in ["out.wav", "marks.txt"] { io.remove("saved/{name}") }
      process = start_command(command)
      (exit_code, signaled) = sim.pause_at_file_operation(
        operation,
        1m,
        () => process.wait_for_exit(1m),
        _ => process.signal(:int),
      )

      left = io.list_names("saved")
      if not left.is_empty() { expect saved("saved/out.wav") == whole }
      if left.size > 1 or exit_code == 0 or not process.stdout().is_empty() {
        expect left == ["marks.txt", "out.wav"] and saved("saved/marks.txt") == marks
      }

      counts.push_unique(left.size)
      if signaled is none { break }
      operation += 1
    }

    expect counts == [0, 1, 2]
  })
}

test "two runs that save one file of labels act as if one ran after the other" with scenarios {
  with_tool(() => {
    write_file("in.wav", wav_file(1000, 1, short_talk()))
    command = "check in.wav --labels marks.txt"
    check_concurrent(command, "{command} --min-silence 3s")
  })
}

test "a recording that's moved to the output's name during a run stays there" with scenarios {
  with_tool(() => {
    write_file("in.wav", long_file(4000))
    (result, _) = sim.pause_at_file_operation(
      15,
      1m,
      () => run_command("level in.wav out.wav"),
      _ => io.rename("in.wav", "out.wav"),
    )

    expect result.exit_code == 1 and result.stdout.is_empty() and result.stderr.contains("out.wav")
    expect folder_contents() == [("out.wav", long_file(4000))]
  })
}

// Runs the command again and again, and moves a file to the name that it saves, one file operation
// later each time. Returns how many of those runs replaced the file.
fn losses_to_move(command: Str, from: Str, to: Str) -> Int {
  var losses = 0, refusals = 0, operation = 1
  loop {
    for (name, _) in folder_contents() { io.remove("./{name}") }
    write_two_lectures()
    moved = saved(from)
    (result, move) = sim.pause_at_file_operation(
      operation,
      1m,
      () => run_command(command),
      _ => io.rename("./{from}", "./{to}"),
    )

    if move is none { break }
    if saved(to) != moved { losses += 1 }
    expect result.exit_code == 0 or result.stdout.is_empty()
    expect io.list_names(".").all(name => not name.starts_with("."))
    if result.exit_code == 1 and result.stderr.contains(to) {
      refusals += 1
      expect saved(to) == moved
      if command.contains("copy.wav") { expect saved("copy.wav").size == 2144 }
    }

    operation += 1
  }

  expect refusals > 0
  losses
}

test "a lecture that's moved to an output's name is kept, until the save's last moment"
    with scenarios {
  (command, from) = each(
    ("level one.wav out", "one.wav"),
    ("level one.wav out", "two.wav"),
    ("level one.wav out --replace", "one.wav"),
    ("demo out --length 1s", "two.wav"),
    ("check one.wav --labels out", "one.wav"),
    ("check one.wav --labels out", "two.wav"),
    ("level one.wav copy.wav --replace --labels out", "one.wav"),
    ("level one.wav copy.wav --replace --labels out", "two.wav"),
  )

  // The save's last moment is its last two operations: a sync, and the rename.
  with_tool(() => expect losses_to_move(command, from, "out") <= 2)
}

test "of two runs that save one new copy without --replace, the later is refused" with scenarios {
  with_tool(() => {
    write_two_lectures()
    (slow, quick) = sim.pause_at_file_operation(
      10,
      1m,
      () => run_command("level one.wav out.wav"),
      _ => run_command("level two.wav out.wav"),
    )

    expect slow == failure("out.wav: it already exists, and is replaced only with --replace")
    expect quick?.exit_code == 0 and saved("out.wav").size == saved("two.wav").size
  })
}
