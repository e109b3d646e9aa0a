// Goes over a recording's blocks. Most of the work is reading, so all cores read a share each.
import cores
import ./blocks
import ./recording { Recording }

// A share is long enough that handing it to a core costs little, and has few results to keep.
const share_bytes = 2 << 20
const max_share_blocks = 2048

// A piece of this size is still in the processor's cache when its blocks are measured.
const piece_bytes = 128 * 1024

// Passes `add` the result of `measure` for each block from `first` up to but not including `end`,
// in order. Its memory doesn't depend on how many there are.
pub inline fn fold<S: Owned, R: Copy + Owned>(
  source: Recording,
  first: Size,
  end: Size,
  take initial: S,
  measure: concurrent fn([u8]) -> R,
  add: concurrent fn(edit S, R),
) -> S {
  share = min(source.blocks_in(share_bytes), max_share_blocks)
  piece = source.blocks_in(piece_bytes)
  (total, _) = cores.fold_stream(
    first,
    (edit next) => if next < end { replace(edit next, next + share) } else { none },
    :in_order,
    initial,
    from => {
      to = min(from + share, end)
      var results = List<R>(), buffer = List<u8>()
      results.reserve(to - from)
      for at in from..to by piece {
        source.read_blocks(at, min(at + piece, to), edit buffer)
        for block in buffer.chunks(blocks.bytes_in_block(source.layout)) {
          results.push(measure(block))
        }
      }

      results
    },
    (edit so_far, take results) => for result in results { add(edit so_far, result) },
  )

  total
}
