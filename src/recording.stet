// Reads a WAV file a piece at a time, so that a long recording never has to fit in memory.
import io
import ./blocks
import ./wav

// A piece of about this size is still in the processor's cache when its blocks are worked on.
pub const piece_bytes = 64 * 1024

pub type Recording { pub readonly file: read io.File, pub readonly layout: wav.Layout }

pub fn Recording.new(file: io.File) -> Recording {
  Recording { file, layout: wav.find_samples(file.size(), (at, size) => file.read_exact(at, size)) }
}

// How many blocks fit in this many bytes, or one if none does.
pub fn Recording.blocks_in(self, bytes: Size) -> Size {
  max(bytes / blocks.bytes_in_block(@layout), 1)
}

// Makes `bytes` those of the blocks from `first` up to but not including `end`.
pub fn Recording.read_blocks(self, first: Size, end: Size, edit bytes: List<u8>) {
  at = blocks.offset_of(@layout, first)
  size = blocks.offset_of(@layout, end) - at
  bytes.grow_to(size, 0)
  bytes.truncate(size)
  if @file.read_at(at, edit bytes) < size { fail @file.error(:changed) }
}

// Reads those blocks into `buffer`, a piece at a time, and passes each of them to `visit`.
pub fn Recording.each_block(self, first: Size, end: Size, edit buffer: List<u8>, visit: fn([u8])) {
  step = @blocks_in(piece_bytes)
  for at in first..end by step {
    @read_blocks(at, min(at + step, end), edit buffer)
    for block in buffer.chunks(blocks.bytes_in_block(@layout)) { visit(block) }
  }
}
