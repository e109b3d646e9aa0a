// Saves a copy or a demo, all or nothing.
import file_changes { Writer }
import io
import ./outputs { Output }
import ./writing { Sink }

// A Writer can't write to /dev/null, so the bytes for that are dropped here. Any other special file
// is left for the save to refuse.
fn is_null(path: Path) -> Bool { outputs.is_special(path) and path.display() == "/dev/null" }

// Saves what `fill` writes. Nothing is saved if it fails, or if the second look refuses the name.
pub fn save<E>(output: Output, recording: read io.File?, fill: fn(edit Sink) fails E | io.Error) {
  claim if succeeds { outputs.look_before_saving returned _ }
  claim if succeeds {
    file_changes.save_by_writer returned _ or output.path.display() == "/dev/null"
  }

  if is_null(output.path) {
    var sink = Sink.nowhere(0)
    fill(edit sink)
    return outputs.look_before_saving(output, recording)
  }

  file_changes.save_by_writer(output.path, f: (edit writer) => {
    claim if succeeds { outputs.look_before_saving returned _ }

    var sink = Sink.file(writer.take())
    fill(edit sink)
    :file(filled) = take sink else panic("a sink stays a file's")
    writer = filled

    // The wait for the disk comes first, so that the rename follows the look closely.
    writer.sync()
    outputs.look_before_saving(output, recording)
  })
}
