// These tests run the real main on a simulated machine, and try each command's main job. Those in
// end_to_end/ do the same for one subject each.
import server/scenarios { CommandResult, run_command, write_file }
import ./end_to_end/helpers {
  flat_file, samples_in, saved, short_talk, short_talk_timeline, square_wave, wav_file,
}

pub fn with_tool(scene: fn()) { scenarios.run(main, autostart: false, scene) }

test "check lists silences and clipping" with scenarios {
  with_tool(() => {
    write_file("in.wav", wav_file(1000, 1, short_talk()))
    expect run_command("check in.wav") == CommandResult { stdout: short_talk_timeline }
    expect run_command("check in.wav --clipping 0") == CommandResult { stdout: short_talk_timeline }
    for option in ["--silence -60", "--min-silence 3s"] {
      expect run_command("check in.wav {option}").stdout.contains("0 silences and 1 clipped")
    }
  })
}

test "stereo is timed by its frames, and one channel is enough to clip" with scenarios {
  with_tool(() => {
    samples = short_talk().flat_map(value => List.filled_by(2, k => if k == 0 { 0 } else { value }))
    write_file("in.wav", wav_file(1000, 2, samples))
    expect run_command("check in.wav") == CommandResult { stdout: short_talk_timeline }
  })
}

test "clipping that comes back within half a second is one passage, and later it's two"
    with scenarios {
  samples = List.filled_by(2 * 55 * 21, at => {
    (block, is_right) = (at / 42, at % 2 == 1)
    if is_right and block is 0 | 26 | 53 { i16(0x7e7e) } else { 0x2020 }
  })

  listed = CommandResult {
    stdout: """
      0:00:00.00 - 0:00:00.54  clipping  42 samples
      0:00:01.06 - 0:00:01.08  clipping  21 samples
      0 silences and 2 clipped passages in 0:00:01.10

      """,
  }

  with_tool(() => {
    write_file("stereo.wav", wav_file(1050, 2, samples))
    expect run_command("check stereo.wav --clipping -1") == listed
    expect run_command("level stereo.wav /dev/null --clipping -1") == listed
  })
}

test "one clipped sample is enough to be listed" with scenarios {
  with_tool(() => {
    var samples = square_wave(1000, 3000)
    samples[510] = 32_767
    write_file("in.wav", wav_file(1000, 1, samples))
    expect run_command("check in.wav").stdout
      == "0:00:00.50 - 0:00:00.52  clipping  1 sample\n"
        + "0 silences and 1 clipped passage in 0:00:01.00\n"
  })
}

test "an option that's out of range is refused" with scenarios {
  with_tool(() => {
    for option in ["--silence 1", "--silence nan", "--clipping -50", "--min-silence -1s"] {
      expect run_command("check in.wav {option}").exit_code == 2
    }
  })
}

test "a demo has the length that's asked for, and depends only on its seed" with scenarios {
  with_tool(() => {
    for arguments in ["a.wav", "b.wav", "c.wav --seed 2"] {
      expect run_command("demo {arguments} --length 1s") == CommandResult {}
    }

    expect run_command("check a.wav").stdout == "0 silences and 0 clipped passages in 0:00:01.00\n"
    expect saved("a.wav") == saved("b.wav")
    expect saved("a.wav") != saved("c.wav")
    expect run_command("demo d.wav --length 14h").exit_code == 2
  })
}

test "level brings sound to the target, keeps a pause down and prints the list" with scenarios {
  with_tool(() => {
    original = wav_file(1000, 1, short_talk())
    write_file("in.wav", original)
    expect run_command("level in.wav out.wav --target -26")
      == CommandResult { stdout: short_talk_timeline }
    expect saved("in.wav") == original

    samples = samples_in(saved("out.wav"))
    expect samples.size == 4010
    expect samples[..4] == [1642, -1642, 1642, -1642]

    // The clipping after the pause comes down by 26 dB, and the hiss of 50 goes with it.
    expect samples[2200..2204] == [3, -3, 3, -3]
  })
}

test "loud steady sound comes down to the lowest target" with scenarios {
  with_tool(() => {
    write_file("steady.wav", flat_file(2100, ' '))
    write_file("empty.wav", "")
    expect run_command("level steady.wav empty.wav --target -40")
      == CommandResult { stdout: "0 silences and 0 clipped passages in 0:00:01.00\n" }
    expect run_command("check empty.wav --silence -39 --min-silence 1s") == CommandResult {
      stdout: "0:00:00.00 - 0:00:01.00  silence   1.00 s\n"
        + "1 silence and 0 clipped passages in 0:00:01.00\n",
    }
  })
}

// The RMS of each block of some talk whose echo fills the gaps between its syllables.
const echoing_talk: List<i16> = [
  340, 445, 584, 537, 507, 468, 437, 402, 369, 355, 324, 301, 277, 266, 325, 413, 517, 479, 437,
  403, 366, 337, 309, 279, 266, 346, 463, 617, 583, 538, 517, 483, 453, 424, 403, 377, 355, 333,
  313, 296, 278, 256, 329, 413, 517, 483, 445, 413, 378, 358, 328, 303, 278, 266, 339, 445, 584,
  539, 515, 476, 445, 414, 389, 367, 341, 318, 298, 281, 256, 323, 392, 495, 448, 413, 365, 346,
  312, 288, 256, 348, 463, 617, 584, 550, 516, 493, 463, 437, 413, 389, 368, 347, 328, 309, 296,
  268, 266, 333, 425, 550, 514, 474, 443, 403, 377, 354, 326, 302, 277, 266,
]

// Levels 2 s of faint hiss and then 4 s of a sound, and lists where the copy is still faint.
fn faint_after_leveling(pattern: [i16]) -> Text {
  heights = List.filled_by(200, block => pattern[block % pattern.size])
  sound = heights.flat_map(height => square_wave(20, height))
  write_file("in.wav", wav_file(1000, 1, square_wave(2000, 26) + sound))
  expect run_command("level in.wav out.wav --replace") == CommandResult {
    stdout: "0:00:00.00 - 0:00:02.00  silence   2.00 s\n"
      + "1 silence and 0 clipped passages in 0:00:06.00\n",
  }

  run_command("check out.wav --silence -26 --min-silence 3s").stdout
}

test "talk that echoes is boosted, and a fan that's as loud isn't" with scenarios {
  with_tool(() => {
    expect faint_after_leveling(echoing_talk) == "0 silences and 0 clipped passages in 0:00:06.00\n"
    expect faint_after_leveling(List.filled(15, i16(413)) + [403])
      == "0:00:00.00 - 0:00:06.00  silence   6.00 s\n"
        + "1 silence and 0 clipped passages in 0:00:06.00\n"
  })
}

// The RMS of each block in half a second of a fan that throbs four times a second.
const throb: List<i16> = [
  328, 376, 413, 437, 429, 391, 336, 296, 266, 242, 245, 277, 301, 352, 402, 428, 436, 403, 369,
  317, 280, 245, 255, 256, 279,
]

test "ten seconds of a throbbing fan aren't boosted" with scenarios {
  heights = List.filled_by(500, block => throb[block % throb.size])
  with_tool(() => {
    write_file("in.wav", wav_file(1050, 1, heights.flat_map(height => square_wave(21, height))))
    expect run_command("level in.wav out.wav")
      == CommandResult { stdout: "0 silences and 0 clipped passages in 0:00:10.00\n" }
    expect run_command("check out.wav --silence -30").stdout
      == "0:00:00.00 - 0:00:10.00  silence   10.00 s\n"
        + "1 silence and 0 clipped passages in 0:00:10.00\n"
    expect saved("out.wav") == saved("in.wav")
  })
}
