// Reads a WAV file a piece at a time, so that a long recording never has to fit in memory.
import io
import ./blocks
import ./wav

pub type Recording { pub readonly file: read io.File, pub readonly layout: wav.Layout }

pub fn Recording.new(file: io.File) -> Recording {
  Recording { file, layout: wav.find_samples(file.size(), (at, size) => file.read_exact(at, size)) }
}

// How many blocks fit in this many bytes, or one if none does.
pub fn Recording.blocks_in(self, bytes: Size) -> Size {
  max(bytes / blocks.bytes_in_block(@layout), 1)
}

// Makes `bytes` those of the blocks from `first` up to but not including `end`.
pub fn Recording.read_blocks(self, first: Size, end: Size, edit bytes: List<u8>) {
  at = blocks.offset_of(@layout, first)
  size = blocks.offset_of(@layout, end) - at
  bytes.grow_to(size, 0)
  bytes.truncate(size)
  if @file.read_at(at, edit bytes) < size { fail @file.error(:changed) }
}
