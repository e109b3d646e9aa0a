// Saves the labels, but never over a sound: the recording, its leveled copy or any other.
import io
import ./outputs

pub fn save(path: Path, text: Str, sounds: [Path], recording: io.File) {
  // Only this path is written, and only once it's been found that this replaces no sound.
  claim never uses files except [files.read, io.save_or_print]
  claim before io.save_or_print(out, _) { out == path }
  claim before io.save_or_print(_, _) {
    (every sound in sounds { io.is_same_file(path, sound) returned false })
      or any io.stat(seen) returned some(stat) { seen == path and stat.kind is not :file }
  }

  claim if succeeds { io.save_or_print returned _ }

  outputs.look_before_opening_labels(path, sounds)
  io.save_or_print(path, add => {
    // The save goes ahead only if the name still holds nothing that's protected.
    claim if succeeds { outputs.obstacle_in(path) returned none }
    claim if succeeds {
      any outputs.Look.refuse_moved_recording(_, seen, file) returned _ {
        seen == path and file.name == recording.name
      }
    }

    outputs.look_before_saving_labels(path, recording)
    add(text)
  })
}
