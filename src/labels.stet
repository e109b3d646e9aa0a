// Saves the labels, but never over a sound: the recording or its leveled copy.
import io
import ./outputs { Refusal }

// Writing to a device, such as /dev/null, replaces nothing.
fn is_device(path: Path) -> Bool { io.stat(path) is some(stat) and stat.kind is not :file }

// Unlike `io.is_same_file`, this also knows two names for a file that doesn't exist yet.
fn is_same_place(first: Path, second: Path) -> Bool {
  io.is_same_file(first, second) or (io.is_within(first, second) and io.is_within(second, first))
}

// If a path can't be looked at, that's reported when its turn comes.
pub fn refuse_clash(path: Path, sounds: [Path]) {
  for sound in sounds {
    clashes = (is_same_place(path, sound) and not is_device(path)) catch _ { false }
    if clashes {
      fail Refusal { path: "{path}", obstacle: :own_sound, is_foreseen: true }
    }
  }
}

pub fn save(path: Path, text: Str, sounds: [Path]) {
  // Only this path is written, and only once it's been found that this replaces no sound.
  claim never uses files except [files.read, io.save_or_print]
  claim before io.save_or_print(out, _) { out == path }
  claim before io.save_or_print(_, _) {
    (every sound in sounds { io.is_same_file(path, sound) returned false })
      or any io.stat(seen) returned some(stat) { seen == path and stat.kind is not :file }
  }

  claim if succeeds { io.save_or_print returned _ }

  // A link to a new copy led nowhere until the copy was saved.
  for sound in sounds {
    if io.is_same_file(path, sound) and not is_device(path) {
      fail Refusal { path: "{path}", obstacle: :own_sound, is_foreseen: false }
    }
  }

  io.save_or_print(path, add => add(text))
}
