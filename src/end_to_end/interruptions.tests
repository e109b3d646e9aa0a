// What a run leaves behind after a signal, a kill, a power cut or a failing disk.
import io
import unix
import server/scenarios { check_all_or_nothing, run_command, write_file }
import /src/main { with_tool }
import ./helpers { long_file, saved, short_talk, square_wave, wav_file }
import ./stepping { at_each_file_operation }

test "whatever fails, the output is the old file or the whole copy" with scenarios {
  with_tool(() => {
    write_file("in.wav", wav_file(1000, 1, square_wave(200, 4000)))
    write_file("out.wav", "an earlier copy")
    check_all_or_nothing("level in.wav out.wav --replace")
  })
}

test "whatever fails on several cores, the output is the old file or the whole copy"
    with scenarios {
  set_time_limit(120s)
  with_tool(() => {
    write_file("in.wav", wav_file(8000, 255, square_wave(3 * 160 * 255, 4000)))
    write_file("out.wav", "an earlier copy")
    check_all_or_nothing("level in.wav out.wav --replace")
  })
}

test "whatever fails, the labels' file is the old one or has them all" with scenarios {
  with_tool(() => {
    write_file("in.wav", wav_file(1000, 1, square_wave(200, 32_767)))
    write_file("marks.txt", "earlier labels")
    check_all_or_nothing("check in.wav --labels marks.txt")
  })
}

test "whenever a run is interrupted, it leaves the whole output or nothing" with scenarios {
  command = each("level in.wav saved/out.wav", "demo saved/out.wav --length 1s")
  signal = each(unix.SignalKind.int, :term, :hup)
  with_tool(() => {
    write_file("in.wav", long_file(4000))
    io.make_folders("saved")
    finished = run_command(command)
    whole = saved("saved/out.wav")

    at_each_file_operation(
      command,
      prepare: () => io.remove("saved/out.wav"),
      disturb: process => process.signal(signal),
      judge: (result, _) => {
        expect result.stdout.is_empty() or result.stdout == finished.stdout
        left = io.list_names("saved")
        if result.exit_code == 0 or not left.is_empty() {
          expect left == ["out.wav"] and saved("saved/out.wav") == whole
        }
      },
    )
  })
}

test "an interrupted run saves the copy, then the labels, and only then lists" with scenarios {
  command = "level in.wav saved/out.wav --labels saved/marks.txt"
  with_tool(() => {
    write_file("in.wav", wav_file(1000, 1, short_talk()))
    io.make_folders("saved")
    expect run_command(command).exit_code == 0
    (whole, marks) = (saved("saved/out.wav"), saved("saved/marks.txt"))

    var counts = List<Int>()
    at_each_file_operation(
      command,
      prepare: () => for name in ["out.wav", "marks.txt"] { io.remove("saved/{name}") },
      disturb: process => process.signal(:int),
      judge: (result, _) => {
        left = io.list_names("saved")
        if not left.is_empty() { expect saved("saved/out.wav") == whole }
        if left.size > 1 or result.exit_code == 0 or not result.stdout.is_empty() {
          expect left == ["marks.txt", "out.wav"] and saved("saved/marks.txt") == marks
        }

        counts.push_unique(left.size)
      },
    )

    expect counts == [0, 1, 2]
  })
}
