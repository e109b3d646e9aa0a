// Decides whether a save may take the place of what its name holds. The name is looked at before
// any work, and again as the last step in filling the new file, where a failure abandons the save.
import io

pub table Obstacle | message: LogLine {
  taken            | "it already exists, and is replaced only with --replace"
  recording        | "the recording is there now, and is never replaced"
  own_sound        | "the labels would replace the recording or its copy"
  other_sound      | "the labels would replace a file that isn't text, and may be a recording"
  unreadable       | "the labels would replace a file that can't be read, and may be a recording"
}

// The file at this path mustn't be replaced. That's foreseen if no work was done yet.
pub data Refusal { path: Text, obstacle: Obstacle, is_foreseen: Bool }

// Where to save a copy or a demo, and whether `--replace` was given.
pub data Output { path: Path, may_replace: Bool }

// Writing to a device, such as /dev/null, replaces nothing.
pub fn is_device(path: Path) -> Bool { io.stat(path) is some(stat) and stat.kind is not :file }

pub fn Output.refuse_if_taken(self, is_foreseen: Bool) {
  claim if succeeds and not @may_replace {
    any io.stat(seen) returned found {
      seen == @path and not (found is some(stat) and stat.kind is :file and stat.size > 0)
    }
  }

  if not @may_replace and io.stat(@path) is some(stat) and stat.kind is :file and stat.size > 0 {
    fail Refusal { path: "{@path}", obstacle: :taken, is_foreseen }
  }
}

// This goes by the file that was opened, since its name may have changed.
pub fn refuse_if_recording(path: Path, recording: io.File) {
  claim if succeeds {
    any io.stat(seen) returned found {
      seen == path
        and (found is none or any io.File.stat(file) returned own {
          file.name == recording.name and found is some(stat) and not stat.is_same_file(own)
        })
    }
  }

  if io.stat(path) is some(stat) and stat.is_same_file(recording.stat()) {
    fail Refusal { path: "{path}", obstacle: :recording, is_foreseen: false }
  }
}

// The second look at the name of a copy.
pub fn Output.look_again(self, recording: io.File) {
  claim if succeeds {
    any refuse_if_recording(path, file) returned _ { path == @path and file.name == recording.name }
  }

  claim if succeeds { Output.refuse_if_taken(self) returned _ }

  refuse_if_recording(@path, recording)
  @refuse_if_taken(is_foreseen: false)
}
