// All the rules for what a save may replace. Each name is looked at before any work, and again as
// the last step in filling its new file, where a refusal abandons the save.
import io

// Where to save a copy or a demo, and whether `--replace` was given.
pub data Output { path: Path, may_replace: Bool }

// What's refused before any work is a wrong command line. Later, it's a file that can't be saved.
pub table Look | exit_code: u8 {
  before_work  | 2
  before_save  | 1
}

pub table Obstacle | message: LogLine {
  named_recording  | "the output is the recording itself"
  moved_recording  | "the recording is there now, and is never replaced"
  taken            | "it already exists, and is replaced only with --replace"
  own_sound        | "the labels would replace the recording or its copy"
  not_text         | "the labels would replace a file that isn't text, and may be a recording"
  unreadable       | "the labels would replace a file that can't be read, and may be a recording"
}

// This look found that the file at this path mustn't be replaced.
pub data Refusal { path: Text, obstacle: Obstacle, look: Look }

fn Look.refusal(self, path: Path, obstacle: Obstacle) -> Refusal {
  Refusal { path: "{path}", obstacle, look: self }
}

// The first look, at whichever of these names the command has. The order decides which refusal is
// reported.
pub fn look_before_work(recording: Path?, output: Output?, labels: Path?) {
  look = Look.before_work
  if recording is some(input) and output is some(saved) and io.is_same_file(input, saved.path) {
    fail look.refusal(saved.path, :named_recording)
  }

  if labels is some(path) {
    if recording is some(input) { look.refuse_own_sound(path, input) }
    if output is some(saved) { look.refuse_own_sound(path, saved.path) }

    // If the name can't be looked at, that's reported when the labels' turn comes.
    look.refuse_unless_text(path) catch io.Error(_) {}
  }

  if output is some(saved) { look.refuse_if_taken(saved) }
}

// The second look at the name of a copy, or of a demo, which has no recording.
pub fn look_before_saving(output: Output, recording: read io.File?) {
  claim if succeeds and recording is some(opened) {
    any Look.refuse_moved_recording(_, path, file) returned _ {
      path == output.path and file.name == opened.name
    }
  }

  claim if succeeds { Look.refuse_if_taken(_, output) returned _ }

  look = Look.before_save
  if recording is some(file) { look.refuse_moved_recording(output.path, file) }
  look.refuse_if_taken(output)
}

// The second look at the labels' name is in two halves. This one comes before their file is opened,
// since a link to a new copy led nowhere until the copy was saved.
pub fn look_before_opening_labels(path: Path, sounds: [Path]) {
  for sound in sounds { Look.before_save.refuse_own_sound(path, sound) }
}

pub fn look_before_saving_labels(path: Path, recording: io.File) {
  look = Look.before_save
  look.refuse_moved_recording(path, recording)
  look.refuse_unless_text(path)
}

// Whether there's something other than an ordinary file here: a device, a pipe or a folder.
pub fn is_special(path: Path) -> Bool { io.stat(path) is some(stat) and stat.kind is not :file }

fn Look.refuse_if_taken(self, output: Output) {
  claim if succeeds and not output.may_replace {
    any io.stat(seen) returned found {
      seen == output.path and not (found is some(stat) and stat.kind is :file and stat.size > 0)
    }
  }

  if output.may_replace { return }
  if io.stat(output.path) is some(stat) and stat.kind is :file and stat.size > 0 {
    fail @refusal(output.path, :taken)
  }
}

// This goes by the file that was opened, since its name may have changed.
fn Look.refuse_moved_recording(self, path: Path, recording: io.File) {
  claim if succeeds {
    any io.stat(seen) returned found {
      seen == path
        and (found is none or any io.File.stat(file) returned own {
          file.name == recording.name and found is some(stat) and not stat.is_same_file(own)
        })
    }
  }

  if io.stat(path) is some(stat) and stat.is_same_file(recording.stat()) {
    fail @refusal(path, :moved_recording)
  }
}

// Unlike `io.is_same_file`, this also knows two names for a file that doesn't exist yet.
fn is_same_place(first: Path, second: Path) -> Bool {
  io.is_same_file(first, second) or (io.is_within(first, second) and io.is_within(second, first))
}

// Keeps the labels off `sound`, the recording or its copy. Both may go to /dev/null, though.
fn Look.refuse_own_sound(self, path: Path, sound: Path) {
  is_own = match self {
    // The copy may not exist yet, and a name that can't be looked at is reported in its turn.
    :before_work => (is_same_place(path, sound) and not is_special(path)) catch _ { false }
    :before_save => io.is_same_file(path, sound) and not is_special(path)
  }

  if is_own { fail @refusal(path, :own_sound) }
}

fn Look.refuse_unless_text(self, path: Path) {
  if obstacle_in(path) is some(obstacle) { fail @refusal(path, obstacle) }
}

// A sound file has a zero among this many of its first bytes, and labels have none.
const head_bytes = 1024

// What keeps the labels from replacing the file at this path, going by its contents.
fn obstacle_in(path: Path) -> Obstacle? {
  // A pipe or a device is never read.
  claim before io.open(opened) {
    any io.stat(seen) returned some(stat) { seen == opened and stat.kind is :file }
  }

  // Any other file is let through only if it has no zero there.
  claim every contents: List<u8> {
    if succeeds and result is none and io.holds(path.display(), contents) {
      not contents.first_items(1024).has(0) or any io.stat(seen) returned found {
        seen == path and not (found is some(stat) and stat.kind is :file)
      }
    }
  }

  stat = try io.stat(path)
  if stat.kind is not :file { return none }

  var head = [u8(0); head_bytes]
  size = io.open(path).read_at(0, edit head) catch _ { return :unreadable }
  if head[..size].has(0) { :not_text } else { none }
}
