// What `--labels` saves or prints, and when. replacing.tests has what the labels may replace.
import file_details
import io
import server/scenarios { CommandResult, read_file_bytes, run_command, write_file }
import /src/main { with_tool }
import ./helpers { demo_passages, expect_refusal, saved, short_talk, square_wave, wav_file }

const demo_labels = "26.040000\t31.120000\tsilence 5.08 s\n"
  + "42.040000\t44.440000\tclipping 7,288 samples\n"
  + "50.220000\t53.040000\tsilence 2.82 s\n"

test "the demo's labels are saved beside the list, or printed in its place" with scenarios {
  set_time_limit(120s)
  with_tool(() => {
    expect run_command("demo in.wav") == CommandResult {}
    expect run_command("check in.wav --labels -") == CommandResult { stdout: demo_labels }
    expect run_command("level in.wav out.wav --room auto --labels -")
      == CommandResult { stdout: "27.100000\t29.100000\troom -62.2 dBFS\n" + demo_labels }
    expect read_file_bytes("-") is none
    expect_refusal("level in.wav out.wav --labels marks.txt", 2, "--replace")
    expect read_file_bytes("marks.txt") is none
    expect run_command("level in.wav out.wav --replace --labels marks.txt")
      == CommandResult { stdout: demo_passages }
    expect saved("marks.txt") == demo_labels.bytes
    expect_refusal("check in.wav --labels missing/marks.txt", 1, "marks.txt")
    expect_refusal("check in.wav --room 3s --labels marks.txt", 1, "uneven")
    expect saved("marks.txt") == demo_labels.bytes
  })
}

test "labels have the block edges' own times, and with none the file is empty" with scenarios {
  samples = square_wave(42, 0) + List.filled(21, i16(0x7f7f)) + square_wave(67, 0)
  with_tool(() => {
    write_file("in.wav", wav_file(1025, 1, samples))
    expect run_command("check in.wav --clipping -1 --min-silence 0s --labels -") == CommandResult {
      stdout: "0.000000\t0.040975\tsilence 0.04 s\n"
        + "0.040975\t0.061463\tclipping 21 samples\n"
        + "0.061463\t0.126829\tsilence 0.07 s\n",
    }

    expect run_command("check in.wav --labels -") == CommandResult {}
    write_file("marks.txt", "earlier labels")
    expect run_command("check in.wav --labels marks.txt") == run_command("check in.wav")
    expect saved("marks.txt").is_empty()
  })
}

test "labels that can't be saved are named, no list is printed, and the copy stays" with scenarios {
  path = each("missing/marks.txt", "folder", "in.wav/marks.txt", "locked.txt")
  with_tool(() => {
    write_file("in.wav", wav_file(1000, 1, short_talk()))
    write_file("locked.txt", "earlier labels")
    file_details.chmod("locked.txt", 0o444)
    io.make_folders("folder")
    expect run_command("level in.wav whole.wav").exit_code == 0
    expect_refusal("check in.wav --labels {path}", 1, path)
    expect_refusal("level in.wav out.wav --labels {path}", 1, path)
    expect saved("out.wav") == saved("whole.wav") and saved("locked.txt") == "earlier labels".bytes
  })
}

test "a run that fails earlier leaves the labels' file as it was" with scenarios {
  (command, exit_code, word) = each(
    ("check none.wav", 1, "none.wav"),
    ("check cut.wav", 1, "cut short"),
    ("level cut.wav out.wav", 1, "cut short"),
    ("level in.wav out.wav --room 0s", 1, "uneven"),
    ("level in.wav missing/out.wav", 1, "out.wav"),
    ("level in.wav in.wav", 2, "itself"),
  )

  with_tool(() => {
    write_file("in.wav", wav_file(1000, 1, short_talk()))
    write_file("cut.wav", wav_file(1000, 1, short_talk())[..100])
    write_file("old.txt", "earlier labels")
    for path in ["old.txt", "new.txt", "-"] {
      expect_refusal("{command} --labels {path}", u8(exit_code), word)
    }

    expect saved("old.txt") == "earlier labels".bytes and read_file_bytes("new.txt") is none
  })
}
