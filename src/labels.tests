import system { FakeDisk }

with Fs, Disk, FileInfo, FileControl = FakeDisk.new()

// A WAV file that begins with a long chunk needn't have a zero among its first bytes.
test "a recording that's been moved is known by its identity, whatever it holds" {
  io.save("in.wav", "RIFF")
  recording = io.open("in.wav")
  io.rename("in.wav", "marks.txt")
  expect save("marks.txt", "labels", ["in.wav"], recording) fails outputs.Refusal {
    obstacle: :moved_recording,
    look: :before_save,
    ..,
  }

  expect io.read_text("marks.txt") == "RIFF"
}
