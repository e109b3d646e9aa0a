import io
import system { FakeDisk }

with Fs, Disk, FileInfo, FileControl = FakeDisk.new()

fn one_piece() -> List<u8> { List.filled_by(100_003, at => u8.wrap(at)) }

// Saves enough to start one sync, in pieces that straddle the round offsets.
fn save_long_copy() {
  (piece, earlier_syncs) = (one_piece(), Disk.sync_yielding.calls.size)
  file_changes.save_by_writer("out.wav", f: (edit writer) => {
    for _ in 0..50 { write(edit writer, piece) }
    expect Disk.sync_yielding.calls.size == earlier_syncs + 1
  })
}

test "a sync starts during the writing, and every byte arrives at a round offset" {
  set_time_limit(120s)
  save_long_copy()
  expect Disk.write_at.calls.all(call => call.args.at % write_bytes == 0)
  expect io.read("out.wav") == List.filled(50, one_piece()).flatten()
}

test "a sync that fails during the writing fails the save" {
  io.save("out.wav", "an earlier copy")
  Fs.failing_syncs = 1
  expect save_long_copy() fails io.Error { .. }
  expect io.read_text("out.wav") == "an earlier copy"
}
