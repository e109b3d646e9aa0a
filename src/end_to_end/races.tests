// What a run does when another program edits its recording, or takes the name that it saves.
import io
import server/scenarios { CommandResult, check_concurrent, run_command, write_file }
import /src/main { with_tool }
import ./helpers {
  failure, folder_contents, long_file, saved, short_talk, square_wave, wav_file, write_two_lectures,
}
import ./stepping { at_each_file_operation }

// What another program may do to the recording.
type Edit = quieter | louder | one_sample | shorter_samples | shorter_trailer | longer

fn Edit.edited_file(self) -> List<u8> {
  var file = long_file(4000)
  match self {
    :quieter => file = long_file(30)
    :louder => file = long_file(32_767)
    :one_sample => file.store_le16(150_044, 0)
    :shorter_samples => file.truncate(150_044)
    :shorter_trailer => file.truncate(file.size - 4)
    :longer => file.extend(" at last")
  }

  file
}

data Outcome { result: CommandResult, output: List<u8> }

fn write_recording_and_output(recording: [u8]) {
  write_file("in.wav", recording)
  write_file("out.wav", "an earlier copy")
}

fn outcome(recording: [u8], command: Str) -> Outcome {
  write_recording_and_output(recording)
  result = run_command(command)
  Outcome { result, output: saved("out.wav") }
}

// The outcomes of making the edit at each file operation. One is left out if it's the same as the
// one before.
fn outcomes_with_edit(command: Str, edited: [u8]) -> List<Outcome> {
  var outcomes = List<Outcome>()
  original = long_file(4000)
  at_each_file_operation(
    command,
    prepare: () => write_recording_and_output(original),
    disturb: _ => write_file("in.wav", edited),
    judge: (result, edit_made) => {
      if edit_made is not none { outcomes.push(Outcome { result, output: saved("out.wav") }) }
    },
  )

  outcomes.dedup()
  outcomes
}

fn expect_change_refused(command: Str, edited: [u8]) {
  refused = Outcome {
    result: failure("\"in.wav\": it has changed since it was read"),
    output: copy "an earlier copy".bytes,
  }

  with_tool(() => {
    // An edit can also come before the first read, or once the copy is finished, while its name is
    // looked at again and it's put in its place.
    var expected: List<Outcome> = [outcome(edited, command), refused]
    if command.starts_with("level") { expected.push(outcome(long_file(4000), command)) }
    expect outcomes_with_edit(command, edited) == expected
  })
}

const reading_commands: List<Text> = [
  "level in.wav out.wav --replace",
  "level in.wav /dev/null",
  "check in.wav",
]

// A save's last two file operations, a sync and the rename, come after the last look at its name.
const last_moment = 2

fn empty_folder() {
  for (name, _) in folder_contents() { io.remove("./{name}") }
}

fn has_unfinished_file() -> Bool { io.list_names(".").any(name => name.starts_with(".")) }

// Moves a file to the name that the command saves, at each file operation. Returns how many of
// those runs replaced the file.
fn losses_to_move(command: Str, from: Str, to: Str) -> Int {
  write_two_lectures()
  moved = saved(from)
  var losses = 0, refusals = 0
  at_each_file_operation(
    command,
    prepare: () => {
      empty_folder()
      write_two_lectures()
    },
    disturb: _ => io.rename("./{from}", "./{to}"),
    judge: (result, move) => {
      if move is none { return }
      if saved(to) != moved { losses += 1 }
      expect result.exit_code == 0 or result.stdout.is_empty()
      expect not has_unfinished_file()
      if result.exit_code == 1 and result.stderr.contains(to) {
        refusals += 1
        expect saved(to) == moved
        if command.contains("copy.wav") { expect saved("copy.wav").size == 2144 }
      }
    },
  )

  expect refusals > 0
  losses
}

// How a run ended, and what the folder then held.
data Ending { result: CommandResult, files: List<(Text, List<u8>)> }

// The endings of the runs that were disturbed at each file operation of the save, from when its
// unfinished file appears until its last moment.
fn endings_if_disturbed_while_saving(
  command: Str,
  prepare: fn(),
  disturb: concurrent fn(),
) -> List<Ending> {
  var endings = List<Ending>()
  at_each_file_operation(
    command,
    prepare: () => {
      empty_folder()
      prepare()
    },
    disturb: _ => {
      is_saving = has_unfinished_file()
      if is_saving { disturb() }
      is_saving
    },
    judge: (result, was_saving) => {
      if was_saving == true { endings.push(Ending { result, files: folder_contents() }) }
    },
  )

  expect endings.size > last_moment
  endings.truncate(endings.size - last_moment)
  endings
}

test "a recording that changes during a run is refused, and nothing is saved" with scenarios {
  set_time_limit(120s)
  expect_change_refused(each(reading_commands), each(Edit.all).edited_file())
}

// The room tone of the last two can't be used, but it's the change that has to be reported.
test "a recording that changes while its room is measured, or after that, is refused"
    with scenarios {
  set_time_limit(120s)
  edited = each(long_file(30), long_file(0), wav_file(1000, 50, square_wave(99_000, 30)))
  expect_change_refused("{each(reading_commands)} --room auto", edited)
}

test "a recording that's moved to the output's name during a run stays there" with scenarios {
  with_tool(() => {
    endings = endings_if_disturbed_while_saving(
      "level in.wav out.wav",
      prepare: () => write_file("in.wav", long_file(4000)),
      disturb: () => io.rename("in.wav", "out.wav"),
    )

    for ending in endings {
      result = ending.result
      expect result.exit_code == 1
        and result.stdout.is_empty()
        and result.stderr.contains("out.wav")
      expect ending.files == [("out.wav", long_file(4000))]
    }
  })
}

test "a lecture that's moved to an output's name is kept, until the save's last moment"
    with scenarios {
  (command, from) = each(
    ("level one.wav out", "one.wav"),
    ("level one.wav out", "two.wav"),
    ("level one.wav out --replace", "one.wav"),
    ("demo out --length 1s", "two.wav"),
    ("check one.wav --labels out", "one.wav"),
    ("check one.wav --labels out", "two.wav"),
    ("level one.wav copy.wav --replace --labels out", "one.wav"),
    ("level one.wav copy.wav --replace --labels out", "two.wav"),
  )

  with_tool(() => expect losses_to_move(command, from, "out") <= last_moment)
}

test "two runs that write one file act as if one ran after the other" with scenarios {
  with_tool(() => {
    write_file("in.wav", wav_file(1000, 1, square_wave(200, 4000)))
    command = "level in.wav out.wav --replace"
    check_concurrent(command, "{command} --target -30")
  })
}

test "two runs that save one file of labels act as if one ran after the other" with scenarios {
  with_tool(() => {
    write_file("in.wav", wav_file(1000, 1, short_talk()))
    command = "check in.wav --labels marks.txt"
    check_concurrent(command, "{command} --min-silence 3s")
  })
}

test "of two runs that save one new copy without --replace, the later is refused" with scenarios {
  with_tool(() => {
    endings = endings_if_disturbed_while_saving(
      "level one.wav out.wav",
      prepare: write_two_lectures,
      disturb: () => expect run_command("level two.wav out.wav").exit_code == 0,
    )

    for ending in endings {
      expect ending.result
        == failure("out.wav: it already exists, and is replaced only with --replace")
      expect ending.files.any(((name, bytes)) => name == "out.wav" and bytes.size == 1094)
    }
  })
}
