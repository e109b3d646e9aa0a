// Reads a WAV file a piece at a time, so that a long recording never has to fit in memory.
import io
import ./blocks
import ./wav

// `size` is the whole file's, when its header was read.
pub type Recording {
  pub readonly file: read io.File,
  pub readonly size: Size,
  pub readonly layout: wav.Layout,
}
  claim @layout.frames > 0 and @layout.end() <= @size

// Whether the file has had these contents at every read so far.
pub spec fn Recording.holds(self, contents: [u8]) -> Bool {
  contents.size == @size and io.holds(@file.name, contents)
}

pub fn Recording.new(file: io.File) -> Recording {
  claim every contents: List<u8> {
    if succeeds and io.holds(file.name, contents) { result.holds(contents) }
  }

  size = file.size()
  layout = wav.find_samples(size, (at, count) => {
    bytes = file.read_exact(at, count)
    if bytes is none and at + count <= size { fail file.error(:changed) }
    bytes
  })

  Recording { file, size, layout }
}

// How many blocks fit in this many bytes, or one if none does.
pub fn Recording.blocks_in(self, bytes: Size) -> Size {
  claim result >= 1

  max(bytes / blocks.bytes_in_block(@layout), 1)
}

// Makes `bytes` those of the file from `from` up to but not including `to`.
pub fn Recording.read_bytes(self, from: Size, to: Size, edit bytes: List<u8>) {
  require from <= to <= @size
  claim if succeeds { bytes.size == to - from }
  claim every contents: List<u8> {
    if succeeds and @holds(contents) { bytes == contents[from..to] }
  }

  size = to - from
  bytes.grow_to(size, 0)
  bytes.truncate(size)
  if @file.read_at(from, edit bytes) < size { fail @file.error(:changed) }
}

// The same for the blocks from `first` up to but not including `end`.
pub fn Recording.read_blocks(self, first: Size, end: Size, edit bytes: List<u8>) {
  spec from = blocks.start_of(@layout, first)
  spec to = blocks.start_of(@layout, end)
  require first <= end
  claim if succeeds { bytes.size == to - from }
  claim every contents: List<u8> {
    if succeeds and @holds(contents) { bytes == contents[from..to] }
  }

  @read_bytes(blocks.offset_of(@layout, first), blocks.offset_of(@layout, end), edit bytes)
}
