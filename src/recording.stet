// Reads a WAV file a piece at a time, so that a long recording never has to fit in memory.
import io
import ./blocks
import ./wav

// `size` is the whole file's, when its header was read.
pub type Recording {
  pub readonly file: read io.File,
  pub readonly size: Size,
  pub readonly layout: wav.Layout,
}

pub fn Recording.new(file: io.File) -> Recording {
  size = file.size()
  layout = wav.find_samples(size, (at, count) => file.read_exact(at, count))
  Recording { file, size, layout }
}

// How many blocks fit in this many bytes, or one if none does.
pub fn Recording.blocks_in(self, bytes: Size) -> Size {
  max(bytes / blocks.bytes_in_block(@layout), 1)
}

// Makes `bytes` those of the file from `from` up to but not including `to`.
pub fn Recording.read_bytes(self, from: Size, to: Size, edit bytes: List<u8>) {
  size = to - from
  bytes.grow_to(size, 0)
  bytes.truncate(size)
  if @file.read_at(from, edit bytes) < size { fail @file.error(:changed) }
}

// The same for the blocks from `first` up to but not including `end`.
pub fn Recording.read_blocks(self, first: Size, end: Size, edit bytes: List<u8>) {
  @read_bytes(blocks.offset_of(@layout, first), blocks.offset_of(@layout, end), edit bytes)
}
