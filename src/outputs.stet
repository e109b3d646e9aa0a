// Decides whether a save may take the place of what its name holds.
import io

pub table Obstacle | message: LogLine {
  taken            | "it already exists, and is replaced only with --replace"
  own_sound        | "the labels would replace the recording or its copy"
  other_sound      | "the labels would replace a file that isn't text, and may be a recording"
  unreadable       | "the labels would replace a file that can't be read, and may be a recording"
}

// The file at this path mustn't be replaced. That's foreseen if no work was done yet.
pub data Refusal { path: Text, obstacle: Obstacle, is_foreseen: Bool }

// Where to save a copy or a demo, and whether `--replace` was given.
pub data Output { path: Path, may_replace: Bool }

pub fn Output.refuse_if_taken(self) {
  claim if succeeds and not @may_replace {
    any io.stat(seen) returned found {
      seen == @path and not (found is some(stat) and stat.kind is :file and stat.size > 0)
    }
  }

  if not @may_replace and io.stat(@path) is some(stat) and stat.kind is :file and stat.size > 0 {
    fail Refusal { path: "{@path}", obstacle: :taken, is_foreseen: true }
  }
}
