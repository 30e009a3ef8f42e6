// A ring of bytes with a slot for each of the latest packets, and the XORs that are taken over it.
//
// Runs of bytes are short and start anywhere, so they're moved a whole block at a time, which is
// one or two vectors. A load may take in bytes that aren't wanted, and a mask then clears them.
import ./code { frame_overhead }
import ./runs { max_short, max_unrolled, ring_size, unrolled, xor_into }

part proofs/ring

// As many bytes as two vectors hold.
pub const block_size = 64
const half_block = block_size / 2

// How many bytes after the newest slot may be written over.
pub const spill = max_short

// A slot has a frame, and perhaps as much parity.
pub type SlotSize = Int where frame_overhead <= it <= 1 << 19

// A slot of up to this size is rounded up to a power of two, so that it never crosses the end.
const max_rounded = 256

// The slots follow one another around a circle of `mask + 1` bytes. What runs past its end is kept
// both there and at its start, so a slot is never in two parts.
pub type Ring { bytes: List<u8>, mask: Size, pub readonly slot_size: SlotSize }
  where bytes.size == mask + 1 + slot_size + spill
  claim (@mask + 1).is_power_of_two() and @slot_size + spill <= @mask + 1 <= 1 << 40
  claim @slot_size > max_rounded or @slot_size.is_power_of_two()

// Whether there's room for this many slots, and for what the newest may spill.
pub spec fn Ring.fits(self, slots: Int) -> Bool { slots * @slot_size + spill <= @mask + 1 }

spec fn wrapped(mask: Size, place: Int) -> Int {
  opaque

  claim 0 <= result <= mask

  place.floor_mod(mask + 1)
}

pub spec fn Ring.start(self, sequence: Int) -> Int { wrapped(@mask, sequence * @slot_size) }

// What's in a packet's slot.
pub spec fn Ring.held(self, sequence: Int) -> [u8] {
  @bytes[@start(sequence)..@start(sequence) + @slot_size]
}

// Whether any of the slot that runs past the circle's end is at its start too.
pub spec fn Ring.is_whole(self, sequence: Int) -> Bool {
  every i in @mask + 1..@start(sequence) + @slot_size { @bytes[i - @mask - 1] == @bytes[i] }
}

pub spec fn Ring.is_joined(self) -> Bool {
  every i in 0..block_size { @bytes[@mask + 1 + i] == @bytes[i] }
}

// Whether nothing has changed but one slot, and the `spilled` bytes after it.
pub spec fn Ring.only_changed(self, before: Ring, sequence: Int, spilled: Int) -> Bool {
  start = @start(sequence)
  @mask == before.mask and @slot_size == before.slot_size and every i in 0..@bytes.size {
    start <= i < start + @slot_size + spilled
      or i < start + @slot_size - @mask - 1
      or @bytes[i] == before.bytes[i]
  }
}

pub fn Ring.new(slots: Size, least_size: SlotSize) -> Ring {
  require 1 <= slots <= 1 << 17

  claim never panics
  claim result.fits(slots) and result.slot_size >= least_size
  claim least_size > max_rounded or result.slot_size <= max_rounded

  // The slots start as zeros.
  claim every n: Int {
    result.is_whole(n) and every byte in result.held(n) { byte == 0 }
  }

  slot_size = if least_size <= max_rounded { ring_size(least_size) } else { least_size }
  size = ring_size(slots * slot_size + spill)
  Ring { bytes: List.filled(size + slot_size + spill, u8(0)), mask: size - 1, slot_size }
}

// Where a packet's slot starts. The product is meant to wrap, as the circle does.
pub inline fn Ring.place(self, sequence: Int) -> Size {
  claim result == @start(sequence)

  proof product_wraps(self, sequence)
  (sequence *% @slot_size) & @mask
}

// The slot at a place, and then the bytes that it may spill into if it's the newest.
pub inline fn Ring.slot(self, place: Size) -> edit [u8] {
  @bytes[place..place + @slot_size + spill]
}

// Changes a packet's slot. One of a size that's rounded can also be changed through `slot`.
pub inline fn Ring.edit_slot(edit self, sequence: Int, change: fn(edit [u8])) {
  claim @only_changed(old self, sequence, 0) and @is_whole(sequence)

  (place, end) = (@place(sequence), @mask + 1)
  change(edit @bytes[place..place + @slot_size])
  if place + @slot_size > end { @bytes.copy_items(end, 0, place + @slot_size - end) }
}

// This has to come before a mix in which a run's source is less than its target. Its first block
// then starts before the slot, so it may cross the end though the slot doesn't.
pub inline fn Ring.join_ends(edit self) {
  claim @is_joined() and @mask == old @mask and @slot_size == old @slot_size
  claim every n: Int {
    if (old self).is_whole(n) { @is_whole(n) and @held(n) == (old self).held(n) }
  }

  @bytes.copy32(0, @mask + 1)
  @bytes.copy32(half_block, @mask + 1 + half_block)
}

// `size` bytes from `source` on, in the slot that's `lag` packets back, go into the XOR from
// `target` on.
pub data Run { lag: Int, source: Size, target: Size, size: Size }

// The part of a run that lands in one block of the result. Its block is loaded from `offset` bytes
// after the packet's place.
data Piece { keep: [u8; block_size], offset: Distance }
type Distance = Int where -(1 << 40) <= it <= 1 << 40

// A run of over this size isn't cut into pieces, since their masks would take as much room again.
const max_cut = 16 * block_size

// An XOR of runs, laid out so that working it out takes no decisions.
pub type Mix { size: Size, blocks: List<List<Piece>>, long_runs: List<Run> = [] }

pub fn Mix.new(size: Size) -> Mix {
  Mix { size, blocks: List.filled(size.ceil_div(block_size), List<Piece>()) }
}

pub fn Mix.add(edit self, ring: Ring, run: Run) {
  if run.size > max_cut { return @long_runs.push(run) }
  ring.each_piece(run, (index, piece) => @blocks[index].push(piece))
}

// Does the same, but shares a load with an earlier run where it can, which takes a search.
pub fn Mix.merge(edit self, ring: Ring, run: Run) {
  if run.size > max_cut { return @long_runs.push(run) }
  ring.each_piece(run, (index, piece) => {
    if edit @blocks[index].first_where(other => other.offset == piece.offset) is some(other) {
      for k in 0..block_size { other.keep[k] ^= piece.keep[k] }
    } else {
      @blocks[index].push(piece)
    }
  })
}

inline fn Ring.each_piece(self, run: Run, visit: fn(Int, Piece)) {
  end = run.target + run.size
  for index in run.target / block_size..end.ceil_div(block_size) {
    start = index * block_size
    var keep = [u8(0); block_size]
    keep[max(run.target - start, 0)..min(end - start, block_size)].fill(0xff)
    visit(index, Piece { keep, offset: run.source + start - run.target - run.lag * @slot_size })
  }
}

pub fn Ring.xor_run(self, edit out: [u8], run: Run, place: Size) {
  start = ((place - run.lag * @slot_size) & @mask) + run.source
  xor_into(edit out[run.target..run.target + run.size], @bytes[start..start + run.size])
}

// Works out a mix for the packet at `place`. It may fill `out` to the end of a block.
pub fn Ring.mix_into(self, edit out: [u8], mix: Mix, place: Size) {
  for index, pieces in mix.blocks {
    start = index * block_size
    if mix.size - start <= half_block {
      @sum_into<half_block>(edit out[start..], pieces, place)
    } else {
      @sum_into<block_size>(edit out[start..], pieces, place)
    }
  }

  for run in mix.long_runs { @xor_run(edit out, run, place) }
}

// Does the same more quickly, for a mix that has just one block.
pub inline fn Ring.mix_block_into(self, edit out: [u8], mix: Mix, place: Size) {
  [pieces] = mix.blocks else panic("the mix has one block")
  if mix.size <= half_block {
    @sum_unrolled<half_block>(edit out, pieces, place)
  } else {
    @sum_unrolled<block_size>(edit out, pieces, place)
  }
}

inline fn Ring.sum_unrolled<width>(self, edit out: [u8], pieces: [Piece], place: Size) {
  if pieces.size <= max_unrolled {
    unrolled(pieces.size, count => @sum_into<width>(edit out, pieces[..count], place))
  } else {
    @sum_into<width>(edit out, pieces, place)
  }
}

inline fn Ring.sum_into<width>(self, edit out: [u8], pieces: [Piece], place: Size) {
  require width <= out.size

  var sum = [u8(0); width]
  for piece in pieces {
    at = (place + piece.offset) & @mask
    for k in 0..width { sum[k] ^= @bytes[at + k] & piece.keep[k] }
  }

  for k in 0..width { out[k] = sum[k] }
}
