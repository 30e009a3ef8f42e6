// A ring of bytes with a slot for each of the latest packets, and the XORs that are taken over it.
//
// Runs of bytes are short and start anywhere, so they're moved a whole block at a time, which is
// one vector. A load may take in bytes that aren't wanted, and a mask then clears them.
import ./code { frame_overhead }
import ./runs {
  Block, block_size, load_block, max_short, max_unrolled, ring_size, store_block, unrolled,
}

// How many bytes after the newest slot may be written over.
pub const spill = max_short

// A slot has a frame, and perhaps as much parity.
type SlotSize = Int where frame_overhead <= it <= 1 << 19

// A slot of up to this size is rounded up to a power of two, so that it never crosses the end.
const max_rounded = 256

// The slots follow one another around a circle of `mask + 1` bytes. What runs past its end is kept
// both there and at its start, so a slot is never in two parts.
pub type Ring { bytes: List<u8>, mask: Size, slot_size: SlotSize }
  where bytes.size == mask + 1 + slot_size + spill

// The slots start as zeros.
pub fn Ring.new(slots: Size, least_size: SlotSize) -> Ring {
  slot_size = if least_size <= max_rounded { ring_size(least_size) } else { least_size }
  size = ring_size(slots * slot_size + spill)
  Ring { bytes: List.filled(size + slot_size + spill, u8(0)), mask: size - 1, slot_size }
}

// Where a packet's slot starts. The product is meant to wrap, as the circle does.
pub inline fn Ring.place(self, sequence: Int) -> Size { (sequence *% @slot_size) & @mask }

// The slot at a place, and then the bytes that it may spill into if it's the newest.
pub inline fn Ring.slot(self, place: Size) -> edit [u8] {
  @bytes[place..place + @slot_size + spill]
}

// Changes a packet's slot. One of a size that's rounded can also be changed through `slot`.
pub inline fn Ring.edit_slot(edit self, sequence: Int, change: fn(edit [u8])) {
  (place, end) = (@place(sequence), @mask + 1)
  change(edit @bytes[place..place + @slot_size])
  if place + @slot_size > end { @bytes.copy_items(end, 0, place + @slot_size - end) }
}

// This has to come before a mix in which a run's source is less than its target. Its first block
// then starts before the slot, so it may cross the end though the slot doesn't.
pub inline fn Ring.join_ends(edit self) { @bytes.copy32(0, @mask + 1) }

// `size` bytes from `source` on, in the slot that's `lag` packets back, go into the XOR from
// `target` on.
pub data Run { lag: Int, source: Size, target: Size, size: Size }

// The part of a run that lands in one block of the result.
data Piece { keep: Block, offset: Int }

// An XOR of runs, laid out so that working it out takes no decisions.
pub type Mix { blocks: List<List<Piece>> }

pub fn Mix.new(size: Size) -> Mix {
  Mix { blocks: List.filled(size.ceil_div(block_size), List<Piece>()) }
}

pub fn Mix.add(edit self, ring: Ring, run: Run) {
  end = run.target + run.size
  for index in run.target / block_size..end.ceil_div(block_size) {
    start = index * block_size
    var keep = [u8(0); block_size]
    keep[max(run.target - start, 0)..min(end - start, block_size)].fill(0xff)
    offset = run.source + start - run.target - run.lag * ring.slot_size
    @blocks[index].push(Piece { keep, offset })
  }
}

// Joins the pieces that load the same bytes.
pub fn Mix.merge(edit self) {
  for edit pieces in @blocks {
    pieces.sort_by(piece => piece.offset)
    var merged = List<Piece>()
    for piece in pieces {
      if edit merged.last() is some(last) and last.offset == piece.offset {
        for k in 0..block_size { last.keep[k] ^= piece.keep[k] }
      } else {
        merged.push(piece)
      }
    }

    pieces = merged.filter(piece => piece.keep != [0; block_size])
  }
}

// Works out a mix for the packet at `place`. It fills whole blocks of `out`.
pub inline fn Ring.mix_into(self, edit out: [u8], mix: Mix, place: Size) {
  for index, pieces in mix.blocks {
    sum = if pieces.size <= max_unrolled {
      unrolled(pieces.size, count => @sum_of(pieces[..count], place))
    } else {
      @sum_of(pieces, place)
    }

    store_block(edit out, index * block_size, sum)
  }
}

inline fn Ring.sum_of(self, pieces: [Piece], place: Size) -> Block {
  var sum = [u8(0); block_size]
  for piece in pieces {
    bytes = load_block(@bytes, (place +% piece.offset) & @mask)
    for k in 0..block_size { sum[k] ^= bytes[k] & piece.keep[k] }
  }

  sum
}
