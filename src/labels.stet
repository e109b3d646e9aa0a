// Saves the labels, but never over a sound: the recording, its leveled copy or any other.
import io
import ./outputs { Obstacle, Refusal, is_device }

// Unlike `io.is_same_file`, this also knows two names for a file that doesn't exist yet.
fn is_same_place(first: Path, second: Path) -> Bool {
  io.is_same_file(first, second) or (io.is_within(first, second) and io.is_within(second, first))
}

// A sound file has a zero among this many of its first bytes, and labels have none.
const head_bytes = 1024

// What keeps the labels from replacing the file at this path, going by its contents.
fn obstacle_in(path: Path) -> Obstacle? {
  // A pipe or a device is never read.
  claim before io.open(opened) {
    any io.stat(seen) returned some(stat) { seen == opened and stat.kind is :file }
  }

  // Any other file is let through only if it has no zero there.
  claim every contents: List<u8> {
    if succeeds and result is none and io.holds(path.display(), contents) {
      not contents.first_items(1024).has(0) or any io.stat(seen) returned found {
        seen == path and not (found is some(stat) and stat.kind is :file)
      }
    }
  }

  stat = try io.stat(path)
  if stat.kind is not :file { return none }

  var head = [u8(0); head_bytes]
  size = io.open(path).read_at(0, edit head) catch _ { return :unreadable }
  if head[..size].has(0) { :other_sound } else { none }
}

// If a path can't be looked at, that's reported when its turn comes.
pub fn refuse_clash(path: Path, sounds: [Path]) {
  for sound in sounds {
    clashes = (is_same_place(path, sound) and not is_device(path)) catch _ { false }
    if clashes {
      fail Refusal { path: "{path}", obstacle: :own_sound, is_foreseen: true }
    }
  }

  if (obstacle_in(path) catch _ { none }) is some(obstacle) {
    fail Refusal { path: "{path}", obstacle, is_foreseen: true }
  }
}

pub fn save(path: Path, text: Str, sounds: [Path], recording: io.File) {
  // Only this path is written, and only once it's been found that this replaces no sound.
  claim never uses files except [files.read, io.save_or_print]
  claim before io.save_or_print(out, _) { out == path }
  claim before io.save_or_print(_, _) {
    (every sound in sounds { io.is_same_file(path, sound) returned false })
      or any io.stat(seen) returned some(stat) { seen == path and stat.kind is not :file }
  }

  claim if succeeds { io.save_or_print returned _ }

  // A link to a new copy led nowhere until the copy was saved.
  for sound in sounds {
    if io.is_same_file(path, sound) and not is_device(path) {
      fail Refusal { path: "{path}", obstacle: :own_sound, is_foreseen: false }
    }
  }

  io.save_or_print(path, add => {
    // The save goes ahead only if the name still holds nothing that's protected.
    claim if succeeds { obstacle_in(path) returned none }
    claim if succeeds {
      any outputs.refuse_if_recording(seen, file) returned _ {
        seen == path and file.name == recording.name
      }
    }

    outputs.refuse_if_recording(path, recording)
    if obstacle_in(path) is some(obstacle) {
      fail Refusal { path: "{path}", obstacle, is_foreseen: false }
    }

    add(text)
  })
}
