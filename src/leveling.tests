import system { FakeDisk }
import ./pcm
import ./wav

with Fs, Disk, FileInfo, FileControl = FakeDisk.new()

test "a recording that gets louder after it was measured is refused" {
  header = wav.header(1000, 1, 80)
  io.save("in.wav", header + pcm.encode(List.filled(40, i16(1000))))
  file = io.open("in.wav")
  thresholds = meter.Thresholds { silence: 184, clipping: 32_730 }
  reading = Reading(file, Settings { thresholds, min_silence: 2s })
  source = reading.source
  var sweep = Survey(reading, target: 3277)
  piece = sweep.next(source) else panic("it has samples")

  io.open_to_write("in.wav").write_at(header.size + 60, pcm.encode([1001]))
  var bytes = List<u8>()
  expect piece.level(source, edit bytes) fails io.Error { reason: :changed, .. }
}
