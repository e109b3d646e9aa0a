// Goes over a recording's blocks. Most of the work is reading, so all cores read a share each.
import cores
import io
import ./blocks
import ./recording { Recording }

// A share is long enough that handing it to a core costs little, and has few results to keep.
const share_bytes = 2 << 20
pub const max_share_blocks = 2048

// A piece of this size is still in the processor's cache when its blocks are measured.
const piece_bytes = 128 * 1024

pub inline fn each_block(source: Recording, first: Size, end: Size, visit: fn([u8])) {
  var buffer = List<u8>()
  step = source.blocks_in(piece_bytes)
  for at in first..end by step {
    source.read_blocks(at, min(at + step, end), edit buffer)
    for block in buffer.chunks(blocks.bytes_in_block(source.layout)) { visit(block) }
  }
}

// Divides the blocks from `first` up to but not including `end` into shares. `measure` gets each
// one's first and end, and `add` gets the results in order.
pub inline fn fold<S: Owned, R: Copy + Owned>(
  source: Recording,
  first: Size,
  end: Size,
  take initial: S,
  measure: concurrent fn(Size, Size) -> R fails io.Error,
  add: concurrent fn(edit S, R),
) -> S {
  step = min(source.blocks_in(share_bytes), max_share_blocks)
  (total, _) = cores.fold_stream(
    first,
    (edit next) => if next < end { replace(edit next, next + step) } else { none },
    :in_order,
    initial,
    from => measure(from, min(from + step, end)),
    (edit so_far, take result) => add(edit so_far, result),
  )

  total
}
