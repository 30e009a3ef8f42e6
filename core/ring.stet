// A ring of bytes with a slot for each of the latest packets, and the XORs that are taken over it.
//
// Runs of bytes are short and start anywhere, so they're moved a whole block at a time, which is
// one or two vectors. A load may take in bytes that aren't wanted, and a mask then clears them.
import ./code { frame_overhead }
import ./runs { Run, max_short, max_unrolled, unrolled, xor_into }

part proofs/mix, proofs/ring

// As many bytes as two vectors hold.
pub const block_size = 64
const half_block = block_size / 2

// How many bytes after the newest slot may be written over.
pub const spill = max_short

// A slot has a frame, and perhaps as much parity.
pub type SlotSize = Int where frame_overhead <= it <= 1 << 19

// A slot of up to this size is rounded up to a power of two, so that it never crosses the end.
pub const max_rounded = 256

// The size of a ring that holds at least `count` items. It's a power of two, so that a mask finds a
// sequence number's place, with no division.
pub fn ring_size(count: Int) -> Size {
  require 1 <= count <= 1 << 40

  claim count <= result < 2 * count and result.is_power_of_two()

  1 << u64(count - 1).bit_width()
}

// The slots follow one another around a circle of `mask + 1` bytes. What runs past its end is kept
// both there and at its start, so a slot is never in two parts.
pub type Ring { bytes: List<u8>, mask: Size, pub readonly slot_size: SlotSize }
  where bytes.size == mask + 1 + slot_size + spill
  claim (@mask + 1).is_power_of_two() and @slot_size + spill <= @mask + 1 <= 1 << 40
  claim @slot_size > max_rounded or @slot_size.is_power_of_two()

// Whether there's room for this many slots, and for what the newest may spill.
pub spec fn Ring.fits(self, slots: Int) -> Bool { slots * @slot_size + spill <= @mask + 1 }

spec fn wrapped(mask: Size, place: Int) -> Int {
  opaque

  claim 0 <= result <= mask

  place.floor_mod(mask + 1)
}

pub spec fn Ring.start(self, sequence: Int) -> Int { wrapped(@mask, sequence * @slot_size) }

// What's in a packet's slot.
pub spec fn Ring.held(self, sequence: Int) -> [u8] {
  @bytes[@start(sequence)..@start(sequence) + @slot_size]
}

// Whether any of the slot that runs past the circle's end is at its start too.
pub spec fn Ring.is_whole(self, sequence: Int) -> Bool {
  every i in @mask + 1..@start(sequence) + @slot_size { @bytes[i - @mask - 1] == @bytes[i] }
}

pub spec fn Ring.is_joined(self) -> Bool {
  every i in 0..block_size { @bytes[@mask + 1 + i] == @bytes[i] }
}

// Whether nothing has changed but one slot, and the `spilled` bytes after it.
pub spec fn Ring.only_changed(self, before: Ring, sequence: Int, spilled: Int) -> Bool {
  start = @start(sequence)
  @mask == before.mask and @slot_size == before.slot_size and every i in 0..@bytes.size {
    start <= i < start + @slot_size + spilled
      or i < start + @slot_size - @mask - 1
      or @bytes[i] == before.bytes[i]
  }
}

pub fn Ring.new(slots: Size, least_size: SlotSize) -> Ring {
  require 1 <= slots <= 1 << 17

  claim never panics
  claim result.fits(slots) and result.slot_size >= least_size
  claim least_size > max_rounded or result.slot_size <= max_rounded

  // The slots start as zeros.
  claim every n: Int {
    result.is_whole(n) and every byte in result.held(n) { byte == 0 }
  }

  slot_size = if least_size <= max_rounded { ring_size(least_size) } else { least_size }
  size = ring_size(slots * slot_size + spill)
  Ring { bytes: List.filled(size + slot_size + spill, u8(0)), mask: size - 1, slot_size }
}

// Where a packet's slot starts. The product is meant to wrap, as the circle does.
pub inline fn Ring.place(self, sequence: Int) -> Size {
  claim result == @start(sequence)

  proof product_wraps(self, sequence)
  (sequence *% @slot_size) & @mask
}

// The slot at a place, and then the bytes that it may spill into if it's the newest.
pub inline fn Ring.slot(self, place: Size) -> edit [u8] {
  @bytes[place..place + @slot_size + spill]
}

// Changes a packet's slot. One of a size that's rounded can also be changed through `slot`.
pub inline fn Ring.edit_slot(edit self, sequence: Int, change: fn(edit [u8])) {
  claim @only_changed(old self, sequence, 0) and @is_whole(sequence)

  (place, end) = (@place(sequence), @mask + 1)
  change(edit @bytes[place..place + @slot_size])
  if place + @slot_size > end { @bytes.copy_items(end, 0, place + @slot_size - end) }
}

// This has to come before a mix in which a run's source is less than its target. Its first block
// then starts before the slot, so it may cross the end though the slot doesn't.
pub inline fn Ring.join_ends(edit self) {
  claim @is_joined() and @mask == old @mask and @slot_size == old @slot_size
  claim every n: Int {
    if (old self).is_whole(n) { @is_whole(n) and @held(n) == (old self).held(n) }
  }

  @bytes.copy32(0, @mask + 1)
  @bytes.copy32(half_block, @mask + 1 + half_block)
}

// One byte of the XOR of some runs, for a packet. This is what a mix has to give.
pub spec fn Ring.run_sum(self, runs: [Run], sequence: Int, at: Int) -> u8 {
  run = runs.last() else return 0
  byte = if run.covers(at) {
    @held(sequence - run.lag).get(run.source + at - run.target) else 0
  } else {
    0
  }

  @run_sum(runs[..runs.size - 1], sequence, at) ^ byte
}

pub spec fn Ring.can_read(self, run: Run, sequence: Int) -> Bool {
  @is_whole(sequence - run.lag) and (run.source >= run.target or @is_joined())
}

// The part of a run that lands in one block of the result. Its block is loaded from `offset` bytes
// after the packet's place.
data Piece { keep: [u8; block_size], offset: Distance }
type Distance = Int where -(1 << 40) <= it <= 1 << 40

// A run of over this size isn't cut into pieces, since their masks would take as much room again.
const max_cut = 16 * block_size

type MixSize = Int where 0 <= it <= 1 << 19

// An XOR of runs, laid out so that working it out takes no decisions.
pub type Mix {
  pub readonly size: MixSize,
  pub readonly slot_size: SlotSize,
  blocks: List<List<Piece>>,
  long_runs: List<Run> = [],

  // All the runs that were added.
  pub readonly runs: ProofOnly<List<Run>> = proof_only([]),
}
  claim @blocks.size == (@size + block_size - 1) / block_size
  claim every run in @runs { run.fits(@slot_size, @size) }
  claim every run in @long_runs { run.fits(@slot_size, @size) and run.size > max_cut }
  claim every probe: Probe {
    if probe.suits(@slot_size, @size) {
      probe.laid_out(@blocks, @long_runs) == probe.runs_sum(@runs)
    }
  }

// Makes an empty mix, for this ring's slots.
pub fn Mix.new(size: MixSize, ring: Ring) -> Mix {
  claim never panics
  claim result.size == size and result.slot_size == ring.slot_size and result.runs == []

  Mix {
    size,
    slot_size: ring.slot_size,
    blocks: List.filled(size.ceil_div(block_size), List<Piece>()),
  }
}

pub fn Mix.add(edit self, run: Run) {
  require run.fits(@slot_size, @size)

  claim @runs == old @runs + [run] and @size == old @size and @slot_size == old @slot_size

  @insert(run, should_share: false)
}

// Does the same, but shares a load with an earlier run where it can, which takes a search.
pub fn Mix.merge(edit self, run: Run) {
  require run.fits(@slot_size, @size)

  claim @runs == old @runs + [run] and @size == old @size and @slot_size == old @slot_size

  @insert(run, should_share: true)
}

fn Mix.insert(edit self, run: Run, should_share: Bool) {
  proved require run.fits(@slot_size, @size)

  claim @runs == old @runs + [run] and @size == old @size and @slot_size == old @slot_size

  if run.size > max_cut {
    @long_runs.push(run)
  } else {
    add_pieces(edit @blocks, run, @slot_size, should_share)
  }

  @runs = proof_only(@runs + [run])
  prove every probe: Probe {
    if probe.suits(@slot_size, @size) {
      probe.laid_out(@blocks, @long_runs) == probe.runs_sum(@runs)
    }
  } by {
    spec index = probe.at / block_size
    xor_regroups(
      probe.pieces_sum((old @blocks)[index]),
      probe.runs_sum(old @long_runs),
      probe.run_byte(run),
    )
  }
}

fn add_pieces(edit blocks: [List<Piece>], run: Run, slot_size: SlotSize, should_share: Bool) {
  proved require run.fits(slot_size, block_size * blocks.size)
    and run.size <= max_cut
    and blocks.size <= 1 << 19

  claim has_pieces(blocks, old blocks, run, slot_size, blocks.size)

  end = run.target + run.size
  for index in run.target / block_size..end.ceil_div(block_size) {
    invariant has_pieces(blocks, old blocks, run, slot_size, index)

    piece = cut_piece(run, index, slot_size)
    spec before = blocks
    if should_share {
      merge_piece(edit blocks[index], piece)
    } else {
      push_piece(edit blocks[index], piece)
    }

    proof adds_piece(blocks, before, old blocks, run, slot_size, index, piece)
  }
}

inline fn cut_piece(run: Run, index: Size, slot_size: SlotSize) -> Piece {
  proved require run.fits(slot_size, 1 << 26)
  proved require run.target / block_size <= index and index * block_size <= run.target + run.size

  claim is_piece_of(result, run, index, slot_size)

  (start, end) = (index * block_size, run.target + run.size)
  var keep = [u8(0); block_size]
  keep[max(run.target - start, 0)..min(end - start, block_size)].fill(0xff)
  Piece { keep, offset: run.source + start - run.target - run.lag * slot_size }
}

inline fn push_piece(edit pieces: List<Piece>, piece: Piece) {
  claim has_piece(pieces, old pieces, piece)

  pieces.push(piece)
}

fn merge_piece(edit pieces: List<Piece>, piece: Piece) {
  claim has_piece(pieces, old pieces, piece)

  at = pieces.find_where(other => other.offset == piece.offset)
    else return push_piece(edit pieces, piece)
  var keep = pieces[at].keep
  for k in 0..block_size { keep[k] ^= piece.keep[k] }

  pieces[at].keep = keep
  prove every probe: Probe {
    probe.pieces_sum(pieces) == probe.pieces_sum(old pieces) ^ probe.piece_byte(piece)
  } by {
    shares_load(probe, pieces[at], (old pieces)[at], piece)
    changes_piece(probe, pieces, old pieces, at, probe.piece_byte(piece))
  }
}

pub fn Ring.xor_run(self, edit out: [u8], run: Run, place: Size) {
  claim every at in 0..out.size {
    out[at] == (old out)[at] ^ @probe(place, at).direct_byte(run)
  }

  start = ((place - run.lag * @slot_size) & @mask) + run.source
  proof masks_wrap(self, place - run.lag * @slot_size)
  xor_into(edit out[run.target..run.target + run.size], @bytes[start..start + run.size])
}

// Whether `out` starts with the XOR of a mix's runs, for any packet at this place that can read
// them.
pub spec fn Ring.has_mixed(self, out: [u8], mix: Mix, place: Int) -> Bool {
  mix.size <= out.size and every sequence: Int {
    if @start(sequence) == place and every run in mix.runs { @can_read(run, sequence) } {
      every at in 0..mix.size { out[at] == @run_sum(mix.runs, sequence, at) }
    }
  }
}

pub spec fn Ring.can_mix(self, room: Int, mix: Mix, place: Int) -> Bool {
  mix.slot_size == @slot_size
    and 0 <= place <= @mask
    and (mix.size + block_size - 1) / block_size * block_size <= room
}

// Works out a mix for the packet at `place`. It may fill `out` to the end of a block.
pub fn Ring.mix_into(self, edit out: [u8], mix: Mix, place: Size) {
  proved require @can_mix(out.size, mix, place)

  claim never panics
  claim @has_mixed(out, mix, place)

  for index, pieces in mix.blocks {
    invariant every at in 0..min(index * block_size, mix.size) {
      out[at] == @probe(place, at).pieces_sum(mix.blocks[at / block_size])
    }

    start = index * block_size
    if mix.size - start <= half_block {
      @sum_into<half_block>(edit out[start..], pieces, place)
    } else {
      @sum_into<block_size>(edit out[start..], pieces, place)
    }

    prove every at in start..min(start + block_size, mix.size) {
      out[at] == @probe(place, at).pieces_sum(pieces)
    } by {
      same_in_each_block(self, place, pieces, at)
    }
  }

  for done, run in mix.long_runs {
    invariant every at in 0..mix.size {
      out[at] == @probe(place, at).laid_out(mix.blocks, mix.long_runs[..done])
    }

    spec before = out
    @xor_run(edit out, run, place)
    prove every at in 0..mix.size {
      out[at] == @probe(place, at).laid_out(mix.blocks, mix.long_runs[..done + 1])
    } by {
      spec probe = @probe(place, at)
      prove mix.long_runs[..done + 1] == mix.long_runs[..done] + [run]
      adds_run(probe, mix.long_runs[..done], run)
      prove run.size > max_cut
      xor_regroups(
        probe.pieces_sum(mix.blocks[at / block_size]),
        probe.runs_sum(mix.long_runs[..done]),
        probe.run_byte(run),
      )
    }
  }

  proof layout_is_plain(self, out, mix, place)
}

// Does the same more quickly, for a mix that has just one block.
pub inline fn Ring.mix_block_into(self, edit out: [u8], mix: Mix, place: Size) {
  proved require @can_mix(out.size, mix, place) and 1 <= mix.size <= block_size

  claim never panics
  claim @has_mixed(out, mix, place)

  pieces = mix.blocks[0]
  if mix.size <= half_block {
    @sum_unrolled<half_block>(edit out, pieces, place)
  } else {
    @sum_unrolled<block_size>(edit out, pieces, place)
  }

  prove mix.long_runs.size == 0 or mix.long_runs[0].size <= mix.size
  proof layout_is_plain(self, out, mix, place)
}

inline fn Ring.sum_unrolled<width>(self, edit out: [u8], pieces: [Piece], place: Size) {
  proved require width <= out.size and place <= @mask

  claim every k in 0..width { out[k] == @probe(place, k).pieces_sum(pieces) }

  if pieces.size <= max_unrolled {
    unrolled(pieces.size, count => @sum_into<width>(edit out, pieces[..count], place))
  } else {
    @sum_into<width>(edit out, pieces, place)
  }
}

inline fn Ring.sum_into<width>(self, edit out: [u8], pieces: [Piece], place: Size) {
  require width <= out.size

  claim every k in 0..width { out[k] == @probe(place, k).pieces_sum(pieces) }

  var sum = [u8(0); width]
  for done, piece in pieces {
    invariant every k in 0..width { sum[k] == @probe(place, k).pieces_sum(pieces[..done]) }

    spec before = sum
    proof masks_wrap(self, place + piece.offset)
    at = (place + piece.offset) & @mask
    for k in 0..width {
      invariant every i in 0..width {
        sum[i] == if i < k { before[i] ^ (@bytes[at + i] & piece.keep[i]) } else { before[i] }
      }

      sum[k] ^= @bytes[at + k] & piece.keep[k]
    }
  }

  for k in 0..width { out[k] = sum[k] }
}
