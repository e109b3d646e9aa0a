// Writes a long file so that the disk is kept busy, and the last sync has little left to do.
import file_changes { Writer }
import tasks

// Starts a sync, and doesn't wait for it. The race ends only the wait, and the sync carries on. If
// it fails later, so does the save's own sync.
fn start_sync(edit writer: Writer) {
  claim if succeeds { writer.position() == (old writer).position() }

  writer.flush()
  (failure, _) = tasks.race(
    () => {
      writer.sync() catch error {
        return if error.reason is :canceled { none } else { error }
      }

      none
    },
    () => tasks.sleep(0s),
  )

  if failure is some(error) { fail error }
}

// The system is much quicker to write at round offsets, and a Writer writes once it holds this
// much.
const write_bytes = 256 * 1024

// While several cores are at work, nothing goes to the disk until there's a sync.
const sync_interval = 16 * write_bytes

// A claim about the calls of `Writer.add` would hide what they do to its position.
fn append(edit writer: Writer, bytes: [u8]) {
  claim if succeeds { writer.position() == (old writer).position() + bytes.size }
  claim before Writer.add(_, added) { added == bytes }

  writer.add(bytes)
}

pub fn write(edit writer: Writer, bytes: [u8]) {
  spec start = (old writer).position()
  claim if succeeds { writer.position() == start + bytes.size }

  var at: Size = 0
  while at < bytes.size {
    invariant writer.position() == start + at

    part = bytes[at..].first_items(write_bytes - writer.position() % write_bytes)
    append(edit writer, part)
    at += part.size
    if writer.position() % sync_interval == 0 { start_sync(edit writer) }
  }
}

// Where a new file's bytes go. Those that go nowhere are only counted.
pub type Sink = file(Writer) | nowhere(position: Size)

pub spec fn Sink.is_file(self) -> Bool { self is :file(_) }

pub fn Sink.position(self) -> Size {
  match self {
    :file(writer) => writer.position()
    :nowhere(position) => position
  }
}

pub fn Sink.add(edit self, bytes: [u8]) {
  claim if succeeds { @position() == (old self).position() + bytes.size }
  claim @is_file() == (old self).is_file()

  match edit self {
    :file(writer) => write(edit writer, bytes)
    :nowhere(position) => position += bytes.size
  }
}
