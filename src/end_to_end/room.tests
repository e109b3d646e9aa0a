// What `--room` takes, measures and refuses, and what it does to the list and the copy.
import io
import server/scenarios { CommandResult, read_file_bytes, run_command, write_file }
import /src/main { with_tool }
import ./helpers { demo_passages, expect_refusal, samples_in, saved, square_wave, wav_file }

// The RMS of each block of a deep rumble, with a tick of three blocks and a knock of four.
const rumble: List<i16> = [
  449, 335, 242, 194, 166, 169, 201, 266, 361, 477, 504, 514, 449, 348, 256, 189, 155, 148, 160,
  203, 279, 367, 474, 517, 491, 402, 296, 218, 169, 148, 151, 179, 241, 319, 428, 501, 514, 449,
  348, 256, 189, 155, 148, 160, 203, 279, 367, 474, 517, 491, 402, 296, 218, 169, 148, 151, 179,
  241, 319, 428, 501, 514, 449, 348, 256, 189, 155, 148, 160, 203, 279, 367, 474, 517, 491, 402,
  296, 218, 169, 148, 151, 179, 241, 319, 428, 501, 514, 449, 348, 256, 189, 155, 148, 160, 203,
  279, 367, 474, 517, 491, 402, 296, 218, 169, 148, 151, 179, 241, 319, 428, 561, 582, 499, 388,
  291, 211, 174, 164, 181, 233, 305, 423, 523, 585, 549, 446, 335, 242, 194, 166, 169, 201, 266,
  361, 477, 561, 585, 499, 387, 291, 211, 174, 164, 181, 233, 305, 423, 523, 585, 549, 446, 335,
  242, 194, 166, 169, 201, 266, 361, 477, 561, 585, 499, 388, 291, 211, 174, 164, 181, 233, 2606,
  2595, 2605, 594, 549, 446, 335, 242, 194, 166, 169, 201, 266, 361, 477, 561, 585, 499, 388, 291,
  211, 174, 164, 181, 233, 305, 423, 523, 585, 549, 446, 335, 242, 194, 166, 169, 201, 266, 361,
  477, 561, 585, 499, 388, 291, 211, 174, 164, 181, 233, 305, 423, 523, 585, 549, 446, 335, 242,
  194, 166, 169, 201, 266, 361, 477, 561, 585, 499, 388, 291, 211, 174, 164, 181, 233, 305, 423,
  523, 585, 549, 447, 335, 242, 194, 166, 169, 201, 266, 361, 477, 561, 585, 499, 388, 291, 211,
  174, 164, 181, 233, 305, 423, 523, 585, 549, 446, 335, 242, 194, 166, 169, 201, 266, 361, 477,
  561, 585, 499, 388, 291, 211, 174, 164, 181, 233, 305, 423, 523, 585, 549, 447, 335, 242, 194,
  166, 169, 201, 266, 361, 477, 561, 585, 499, 388, 291, 211, 174, 164, 181, 233, 2606, 2595, 2605,
  2605, 550, 447, 335, 242, 194, 166, 169, 201, 266, 361, 477, 561, 585, 499, 388, 291, 211, 174,
  164, 181, 233, 305, 423, 523, 585, 549, 447, 335, 242, 194, 166, 169, 201, 266, 361, 477, 561,
  585, 499, 388, 291, 211, 174, 164, 181, 233, 305, 423, 523, 585, 549, 446, 335, 242, 194, 166,
  169, 201, 266, 361, 477, 561, 585, 499, 388, 291, 211, 174, 164, 181, 233, 305, 423, 523, 585,
  549, 446, 335, 242, 194, 166, 169, 201, 266, 361, 477, 561, 585, 499, 388, 291, 211, 174, 164,
  181, 233, 305, 423, 523, 585, 549, 447, 335, 242, 194, 166, 169, 201, 266, 361, 477, 561, 585,
  499, 388, 291, 211, 174, 164, 181, 233, 305, 423, 523, 585, 549, 446, 335, 242, 194, 166, 169,
  201, 266, 361, 477, 561, 585, 499, 387, 291, 211, 174, 164, 181, 233,
]

test "--room takes auto, a length of time or a printed time, and nothing else" with scenarios {
  with_tool(() => {
    write_file("in.wav", wav_file(1000, 1, square_wave(93_000, 50)))
    for time in ["1m30s", "90s", "89.99s", "PT90S", "0:01:30.00", "0:01:29.99"] {
      expect run_command("check in.wav --room {time}").stdout.starts_with("0:01:30.00 - 0:01:32.00")
    }

    for value in ["", "Auto", "90", "-1s", "-1us", "1.5us", "1:30", "0:01:30", "-0:00:01.00"] {
      expect_refusal("check in.wav --room={value}", 2, "--room")
      expect_refusal("level in.wav out.wav --room={value}", 2, "--room")
    }

    expect_refusal("level in.wav out.wav --silence -30 --room 0s", 2, "--silence")
    expect_refusal("check in.wav --room 30000y", 1, "short")
    expect run_command("check in.wav --room 0 --clipping -50").exit_code == 0
  })
}

test "the demo's room is measured where it's named, or where it's quietest" with scenarios {
  set_time_limit(120s)
  with_tool(() => {
    expect run_command("demo in.wav") == CommandResult {}
    expect run_command("check in.wav --room 0:00:27.01")
      == CommandResult { stdout: "0:00:27.02 - 0:00:29.02  room      -62.2 dBFS\n" + demo_passages }
    expect run_command("level in.wav out.wav --room auto")
      == CommandResult { stdout: "0:00:27.10 - 0:00:29.10  room      -62.2 dBFS\n" + demo_passages }
    expect_refusal("level in.wav talk.wav --room 3s", 1, "uneven")
    expect read_file_bytes("talk.wav") is none
    expect_refusal("check in.wav --room 58020ms", 1, "short")
    expect_refusal("check in.wav --room auto --silence -45", 2, "--silence")
  })
}

test "a room tone at full scale has no sign" with scenarios {
  with_tool(() => {
    write_file("in.wav", wav_file(1000, 1, square_wave(2000, each(32_700, 32_767))))
    expect run_command("check in.wav --room auto").stdout
      .starts_with("0:00:00.00 - 0:00:02.00  room      0.0 dBFS\n")
  })
}

test "a room tone that can't be used gets no list and no copy" with scenarios {
  (word, samples) = each(
    ("short", square_wave(1999, 50)),
    ("muted", square_wave(1980, 50) + square_wave(20, 0) + square_wave(1980, 50)),
    ("uneven", square_wave(1000, 50) + square_wave(1000, 400)),
  )

  option = "--room {each("auto", "0s")}"
  with_tool(() => {
    write_file("in.wav", wav_file(1000, 1, samples))
    io.make_folders("saved")
    write_file("saved/old.wav", "an earlier copy")
    expect_refusal("check in.wav {option}", 1, word)
    for output in ["saved/new.wav", "saved/old.wav", "/dev/null"] {
      expect_refusal("level in.wav {output} --replace {option}", 1, word)
    }

    expect io.list_names("saved") == ["old.wav"]
    expect saved("saved/old.wav") == "an earlier copy".bytes
  })
}

test "one muted block in the middle of a short recording leaves auto no room tone" with scenarios {
  steady = i16(0x2020)
  samples = List.filled(60 * 21, steady) + List.filled(21, i16(0)) + List.filled(61 * 21, steady)
  with_tool(() => {
    write_file("muted.wav", wav_file(1050, 1, samples))
    expect_refusal("check muted.wav --room auto", 1, "muted")
  })
}

test "a rumble that passes for talk gets no boost once the room is measured" with scenarios {
  heights = List.filled(30, i16(0)) + rumble
  listed = CommandResult {
    stdout: """
      0:00:00.80 - 0:00:02.80  room      -39.9 dBFS
      0:00:00.00 - 0:00:07.00  silence   7.00 s
      0:00:07.08 - 0:00:10.00  silence   2.92 s
      2 silences and 0 clipped passages in 0:00:10.00

      """,
  }

  with_tool(() => {
    write_file("in.wav", wav_file(1050, 1, heights.flat_map(height => square_wave(21, height))))
    expect run_command("level in.wav out.wav").exit_code == 0
    expect saved("out.wav") != saved("in.wav")
    expect run_command("level in.wav out.wav --replace --room auto") == listed
    expect saved("out.wav") == saved("in.wav")
    expect run_command("check out.wav --room 0:00:00.80") == listed
  })
}

test "talk at -56 dBFS in a quiet room isn't a silence, and gets its boost" with scenarios {
  word = square_wave(160, 52) + square_wave(40, 5)
  with_tool(() => {
    write_file("in.wav", wav_file(1000, 1, square_wave(3000, 5) + List.filled(20, word).flatten()))
    expect run_command("check in.wav").stdout.starts_with("0:00:00.00 - 0:00:07.00  silence")
    expect run_command("level in.wav out.wav --room auto").stdout == """
      0:00:00.00 - 0:00:02.00  room      -76.3 dBFS
      0:00:00.00 - 0:00:03.00  silence   3.00 s
      1 silence and 0 clipped passages in 0:00:07.00

      """

    samples = samples_in(saved("out.wav"))
    expect samples[..2400] == square_wave(2400, 5) and samples[5000..5160] == square_wave(160, 832)
  })
}
