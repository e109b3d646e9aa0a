// What a copy, a demo and the labels may replace. races.tests has files that move during a run.
import file_details
import io
import server/scenarios { CommandResult, read_file_bytes, run_command, write_file }
import /src/main { with_tool }
import ./helpers {
  expect_refusal, failure, flat_file, folder_contents, saved, short_talk, short_talk_timeline,
  square_wave, wav_file, write_two_lectures,
}

// The names in a folder, each with the file that it leads to and whether that holds anything.
table Entry | path: Str  | leads_to: Str | is_taken: Bool {
  recording | "one.wav"  | "one.wav"     | true
  to_itself | "itself"   | "one.wav"     | true
  lecture   | "two.wav"  | "two.wav"     | true
  linked    | "soft"     | "two.wav"     | true
  one_byte  | "note.txt" | "note.txt"    | true
  empty     | "empty"    | "empty"       | false
  to_empty  | "hollow"   | "empty"       | false
  missing   | "new"      | "new"         | false
  dangling  | "loose"    | "new"         | false
}

fn fill_folder() {
  write_two_lectures()
  write_file("note.txt", "x")
  write_file("empty", "")
  file_details.make_symlink("one.wav", "itself")
  file_details.make_symlink("two.wav", "soft")
  file_details.make_symlink("empty", "hollow")
  file_details.make_symlink("new", "loose")
}

fn clash(exit_code: Int, path: Str) -> CommandResult {
  CommandResult {
    exit_code,
    stderr: "leveler: {path}: the labels would replace the recording or its copy\n",
  }
}

// Saves the labels where a file has these contents, by its own name and through a link.
fn expect_labels_over(contents: [u8], mode: Int, is_refused: Bool) {
  with_tool(() => {
    write_file("in.wav", wav_file(1000, 1, square_wave(200, 32_767)))
    file_details.make_symlink("old", "link")
    marks = run_command("check in.wav --labels -").stdout
    for command in ["check in.wav", "level in.wav new.wav", "level in.wav out.wav --replace"] {
      for path in ["old", "link"] {
        io.remove("new.wav")
        write_file("old", contents)
        before = folder_contents()
        file_details.chmod("old", mode)
        result = run_command("{command} --labels {path}")
        file_details.chmod("old", 0o644)
        if is_refused {
          expect result.exit_code == 2 and result.stdout.is_empty() and result.stderr.contains(path)
          expect folder_contents() == before
        } else {
          expect result.exit_code == 0 and saved("old") == marks.bytes
        }
      }
    }
  })
}

type DrawnSize = Int where 0 <= it <= 2000

test "level won't replace the recording, or write a copy of one that it can't use" with scenarios {
  with_tool(() => {
    write_file("in.wav", "not sound")
    expect run_command("level in.wav ./in.wav")
      == CommandResult { exit_code: 2, stderr: "leveler: the output is the recording itself\n" }
    expect run_command("level in.wav out.wav")
      == failure("can't use the recording: it isn't a WAV file")
    expect read_file_bytes("out.wav") is none
    expect run_command("level in.wav out.wav --target 0").exit_code == 2
  })
}

test "--replace lets neither the copy replace the recording, nor the labels the copy"
    with scenarios {
  with_tool(() => {
    write_two_lectures()
    before = folder_contents()
    expect_refusal("level one.wav ./one.wav --replace", 2, "itself")
    expect_refusal("level one.wav new.wav --labels ./new.wav {each("", "--replace")}", 2, "new.wav")
    expect folder_contents() == before
  })
}

test "a second lecture is replaced only with --replace" with scenarios {
  with_tool(() => {
    write_two_lectures()
    write_file("marks.txt", "1.000000\t3.000000\tsilence 2.00 s\n")
    expect_refusal("level one.wav two.wav", 2, "--replace")
    expect_refusal("demo two.wav", 2, "--replace")
    expect saved("two.wav") == flat_file(1050, '0')
    expect run_command("check two.wav").stdout
      == "0 silences and 0 clipped passages in 0:00:00.50\n"

    listed = CommandResult { stdout: "0 silences and 0 clipped passages in 0:00:01.00\n" }
    expect run_command("level one.wav two.wav --replace --labels marks.txt") == listed
    expect run_command("check two.wav") == listed
  })
}

test "a copy or a demo takes the place of nothing without --replace" with scenarios {
  command = each("level one.wav", "demo --length 1s")
  (flag, output) = (each("", "--replace"), each(Entry.all))
  with_tool(() => {
    fill_folder()
    expect run_command("{command} whole").exit_code == 0
    before = folder_contents()
    result = run_command("{command} {output.path} {flag}")
    is_recording = command.starts_with("level") and output.leads_to == "one.wav"
    if is_recording or (output.is_taken and flag == "") {
      expect result.exit_code == 2 and result.stdout.is_empty() and folder_contents() == before
      words = if is_recording { ["recording", "itself"] } else { [output.path, "--replace"] }
      expect words.all(word => result.stderr.contains(word))
    } else {
      expect result.exit_code == 0 and saved(output.leads_to) == saved("whole")
    }

    expect run_command("{command} /dev/null {flag}").exit_code == 0
  })
}

test "labels that would replace the recording are refused before anything is saved" with scenarios {
  command = each("check in.wav", "level in.wav out.wav")
  original = wav_file(1000, 1, short_talk())
  with_tool(() => {
    write_file("in.wav", original)
    file_details.make_symlink("in.wav", "soft")
    file_details.make_hard_link("in.wav", "hard")
    for path in ["in.wav", "./in.wav", "soft", "hard"] {
      expect run_command("{command} --labels {path}") == clash(2, path)
    }

    expect saved("in.wav") == original and read_file_bytes("out.wav") is none
  })
}

test "labels never replace the copy, even one that doesn't exist yet" with scenarios {
  with_tool(() => {
    write_file("in.wav", wav_file(1000, 1, short_talk()))
    expect run_command("level in.wav old.wav").exit_code == 0
    whole = saved("old.wav")
    for output in ["old.wav", "new.wav"] {
      expect run_command("level in.wav {output} --labels ./{output}") == clash(2, "./{output}")
    }

    expect saved("old.wav") == whole and read_file_bytes("new.wav") is none

    file_details.make_symlink("new.wav", "link")
    expect run_command("level in.wav new.wav --labels link") == clash(1, "link")
    expect saved("new.wav") == whole
    expect run_command("level in.wav /dev/null --labels /dev/null")
      == CommandResult { stdout: short_talk_timeline }
  })
}

test "a lecture that's taken for the labels' file is left alone" with scenarios {
  with_tool(() => {
    write_two_lectures()
    expect_refusal("check --labels two.wav one.wav", 2, "two.wav")
    expect saved("two.wav") == flat_file(1050, '0')
  })
}

test "labels replace just the files with no zero among their first 1,024 bytes" (
  head: List<u8>,
  more: DrawnSize,
  tail: List<u8>,
) with scenarios {
  contents = concat([head, List.filled(more, u8(0xff)), tail])
  expect_labels_over(contents, 0o644, is_refused: contents.first_items(1024).has(0))
}

test "a zero keeps the labels off a file as its byte 1 or 1,024, but not 1,025" with scenarios {
  at = each(0, 1023, 1024)
  expect_labels_over(concat(["x".repeat(at), [0]]), 0o644, is_refused: at < 1024)
}

test "labels don't replace a file that can't be read" with scenarios {
  expect_labels_over(each("", "earlier labels"), each(0o200, 0), is_refused: true)
}
