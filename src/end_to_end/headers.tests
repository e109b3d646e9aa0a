// Which files are refused for their header or their chunks, and what becomes of those that aren't.
import io
import server/scenarios { CommandResult, read_file_bytes, run_command, write_file }
import /src/main { with_tool }
import /src/pcm
import /src/wav
import ./helpers {
  expect_refusal, failure, flat_file, folder_contents, saved, short_talk, square_wave, wav_file,
}

// A file at 1,050 Hz, where a second is 2,100 bytes. Its header counts `declared` bytes of sound.
fn file_declaring(declared: u32, seconds: Size) -> List<u8> {
  wav.header(1050, 1, declared) + pcm.encode(square_wave(1050 * seconds, 4000))
}

test "a file that can't be used is named as the cause" with scenarios {
  with_tool(() => {
    write_file("notes.txt", "Today we'll look at waves.")
    write_file("cut.wav", wav_file(1000, 1, short_talk())[..100])
    expect run_command("check x") == failure("\"x\": no such file or folder")
    expect run_command("check notes.txt") == failure("can't use the recording: it isn't a WAV file")
    expect run_command("check cut.wav") == failure("can't use the recording: it's cut short")
  })
}

test "a recording that's cut short gets no copy" with scenarios {
  with_tool(() => {
    write_file("cut.wav", flat_file(2100, ' ')[..100])
    before = folder_contents()
    expect_refusal("level cut.wav out.wav", 1, "cut short")
    expect folder_contents() == before
  })
}

test "a recording whose header is unfinished gets no list and no copy" with scenarios {
  refused =
    failure("can't use the recording: it's unfinished, and holds more sound than its header counts")

  with_tool(() => {
    io.make_folders("saved")
    write_file("saved/old.wav", "an earlier copy")
    for file in [file_declaring(2100, 6), file_declaring(0, 1)] {
      write_file("in.wav", file)
      expect run_command("check in.wav") == refused
      for output in ["saved/new.wav", "saved/old.wav", "/dev/null"] {
        expect run_command("level in.wav {output} --replace") == refused
      }

      expect io.list_names("saved") == ["old.wav"]
      expect saved("saved/old.wav") == "an earlier copy".bytes and saved("in.wav") == file
    }
  })
}

test "an unfinished header is refused before the room is measured" with scenarios {
  with_tool(() => {
    write_file("in.wav", file_declaring(each(0, 2100, 6300), 6))
    expect_refusal("check in.wav --room auto", 1, "unfinished")
    expect_refusal("level in.wav out.wav --room 0s", 1, "unfinished")
    expect read_file_bytes("out.wav") is none
  })
}

test "a joined recording gets no list and no copy" with scenarios {
  with_tool(() => {
    write_file("joined.wav", flat_file(2100, ' ') + flat_file(2100, ' '))
    var twice = flat_file(1050, '0') + flat_file(2100, ' ')[36..]
    twice.store_le32(4, u32(twice.size - 8))
    write_file("twice.wav", twice)
    before = folder_contents()
    for path in ["joined.wav", "twice.wav"] {
      expect_refusal("check {path}", 1, "unfinished")
      expect_refusal("level {path} out.wav", 1, "unfinished")
    }

    expect folder_contents() == before
  })
}

test "a long chunk, an ID3 tag or under a second of anything is copied as it is" with scenarios {
  trailer = each(
    concat(["iXML", u32(2305).le_bytes(), " ".repeat(2305), [0], List.filled(2099, u8(0))]),
    concat(["ID3", [3, 0, 0, 0, 0, 17, 0], List.filled(2176, u8(0))]),
  )

  listed = CommandResult { stdout: "0 silences and 0 clipped passages in 0:00:01.00\n" }
  with_tool(() => {
    write_file("in.wav", file_declaring(2100, 1) + trailer)
    expect run_command("check in.wav") == listed
    expect run_command("level in.wav out.wav") == listed
    expect saved("out.wav")[44 + 2100..] == trailer
  })
}

test "only the samples differ in a copy, whatever surrounds them" (
  samples: List<i16>,
  is_stereo: Bool,
  extra: List<u8>,
) with scenarios {
  channels: u8 = if is_stereo { 2 } else { 1 }

  // A second's worth has to be in a tag, or the header is unfinished.
  trailer = if extra.size < 2000 * Int(channels) { copy extra } else { concat(["ID3", [3], extra]) }
  file = wav_file(1000, channels, samples + [1, 1])
  head = concat([file[..36], "LIST", u32(2).le_bytes(), "hi", file[36..44]])
  original = concat([head, file[44..], trailer])
  with_tool(() => {
    write_file("in.wav", original)
    expect run_command("level in.wav out.wav").exit_code == 0
    leveled = saved("out.wav")
    expect leveled.size == original.size
    expect leveled.starts_with(head) and leveled.ends_with(trailer)
  })
}

test "chunks that are longer than a piece are copied as they are, around the samples"
    with scenarios {
  file = wav_file(1000, 1, square_wave(200, 4000))
  notes = concat(["LIST", u32(150_000).le_bytes(), List.filled_by(150_000, at => u8(at % 251))])
  with_tool(() => {
    write_file("bare.wav", file)
    write_file("in.wav", concat([file[..36], notes, file[36..], notes]))
    expect run_command("level in.wav out.wav") == run_command("level bare.wav bare-out.wav")
    expect saved("out.wav") == concat([file[..36], notes, saved("bare-out.wav")[36..], notes])
  })
}
