// Why a mix's masked blocks add up to the XOR of its runs.
part of ring

// One byte of a mix, for the packet at some place in a ring. A mix is right for every probe.
spec data Probe { ring: Ring, place: Int, at: Int }

spec fn Ring.probe(self, place: Int, at: Int) -> Probe { Probe { ring: self, place, at } }

spec fn Probe.suits(self, slot_size: Int, size: Int) -> Bool {
  @ring.slot_size == slot_size and 0 <= @at < size
}

// The probe's byte of the block that's loaded from an offset.
spec fn Probe.loaded(self, offset: Int) -> u8 {
  @ring.bytes[wrapped(@ring.mask, @place + offset) + @at.floor_mod(block_size)]
}

spec fn Probe.piece_byte(self, piece: Piece) -> u8 {
  @loaded(piece.offset) & piece.keep[@at.floor_mod(block_size)]
}

spec fn Probe.pieces_sum(self, pieces: [Piece]) -> u8 {
  piece = pieces.last() else return 0
  @pieces_sum(pieces[..pieces.size - 1]) ^ @piece_byte(piece)
}

spec fn offset_of(run: Run, index: Int, slot_size: Int) -> Int {
  run.source + index * block_size - run.target - run.lag * slot_size
}

// A run's byte, as it's read when the run is kept whole.
spec fn Probe.direct_byte(self, run: Run) -> u8 {
  start = wrapped(@ring.mask, @place - run.lag * @ring.slot_size)
  if run.covers(@at) {
    @ring.bytes.get(start + run.source + @at - run.target) else 0
  } else {
    0
  }
}

spec fn Probe.run_byte(self, run: Run) -> u8 {
  if run.size > max_cut { return @direct_byte(run) }
  if run.covers(@at) { @loaded(offset_of(run, @at / block_size, @ring.slot_size)) } else { 0 }
}

spec fn Probe.runs_sum(self, runs: [Run]) -> u8 {
  run = runs.last() else return 0
  @runs_sum(runs[..runs.size - 1]) ^ @run_byte(run)
}

spec fn Probe.laid_out(self, blocks: [List<Piece>], long_runs: [Run]) -> u8 {
  if not (0 <= @at < blocks.size * block_size) { return 0 }
  @pieces_sum(blocks[@at / block_size]) ^ @runs_sum(long_runs)
}

spec fn is_piece_of(piece: Piece, run: Run, index: Int, slot_size: Int) -> Bool {
  piece.offset == offset_of(run, index, slot_size) and every k in 0..block_size {
    piece.keep[k] == if run.covers(index * block_size + k) { 0xff } else { 0 }
  }
}

spec fn has_piece(pieces: [Piece], before: [Piece], piece: Piece) -> Bool {
  every probe: Probe {
    probe.pieces_sum(pieces) == probe.pieces_sum(before) ^ probe.piece_byte(piece)
  }
}

// Whether the first `done` blocks have taken in the run, and the rest are as they were.
spec fn has_pieces(
  blocks: [List<Piece>],
  before: [List<Piece>],
  run: Run,
  slot_size: Int,
  done: Int,
) -> Bool {
  blocks.size == before.size and every probe: Probe {
    if probe.suits(slot_size, blocks.size * block_size) {
      index = probe.at / block_size
      probe.pieces_sum(blocks[index])
        == if index < done {
          probe.pieces_sum(before[index]) ^ probe.run_byte(run)
        } else {
          probe.pieces_sum(before[index])
        }
    }
  }
}

pub proof fn xor_regroups(a: u8, b: u8, c: u8) {
  claim (a ^ b) ^ c == a ^ (b ^ c) and (a ^ b) ^ c == (a ^ c) ^ b by bits
}

proof fn adds_run(probe: Probe, runs: [Run], run: Run) {
  claim probe.runs_sum(runs + [run]) == probe.runs_sum(runs) ^ probe.run_byte(run)
}

proof fn adds_piece(
  blocks: [List<Piece>],
  before: [List<Piece>],
  first: [List<Piece>],
  run: Run,
  slot_size: Int,
  index: Int,
  piece: Piece,
) {
  require 0 <= index < blocks.size == before.size and run.size <= max_cut
  require has_pieces(before, first, run, slot_size, index)
    and is_piece_of(piece, run, index, slot_size)
  require has_piece(blocks[index], before[index], piece)
  require every other in 0..blocks.size { other == index or blocks[other] == before[other] }

  claim has_pieces(blocks, first, run, slot_size, index + 1)

  prove every probe: Probe {
    if probe.suits(slot_size, blocks.size * block_size) and probe.at / block_size == index {
      probe.piece_byte(piece) == probe.run_byte(run)
    }
  }
}

proof fn shares_load(probe: Probe, both: Piece, one: Piece, other: Piece) {
  require both.offset == one.offset == other.offset
  require every k in 0..block_size { both.keep[k] == one.keep[k] ^ other.keep[k] }

  claim probe.piece_byte(both) == probe.piece_byte(one) ^ probe.piece_byte(other)
}

proof fn changes_piece(probe: Probe, pieces: [Piece], before: [Piece], at: Int, change: u8) {
  require 0 <= at < pieces.size == before.size
  require every other in 0..pieces.size { other == at or pieces[other] == before[other] }
  require probe.piece_byte(pieces[at]) == probe.piece_byte(before[at]) ^ change
  decreases pieces.size

  claim probe.pieces_sum(pieces) == probe.pieces_sum(before) ^ change

  spec last = pieces.size - 1
  if at < last {
    changes_piece(probe, pieces[..last], before[..last], at, change)
  }

  xor_regroups(probe.pieces_sum(before[..last]), probe.piece_byte(before[last]), change)
}

proof fn same_in_each_block(ring: Ring, place: Int, pieces: [Piece], at: Int) {
  require at >= 0
  decreases pieces.size

  claim ring.probe(place, at).pieces_sum(pieces)
    == ring.probe(place, at % block_size).pieces_sum(pieces)

  if pieces.size > 0 {
    same_in_each_block(ring, place, pieces[..pieces.size - 1], at)
  }
}

// However a run is read, it gives the byte that's in its slot.
pub proof fn reads_slot(ring: Ring, run: Run, sequence: Int, at: Int) {
  require run.covers(at) and run.source + run.size <= ring.slot_size

  spec probe = ring.probe(ring.start(sequence), at)
  spec byte = ring.held(sequence - run.lag)[run.source + at - run.target]

  claim probe.direct_byte(run) == byte
  claim if ring.can_read(run, sequence) { probe.run_byte(run) == byte }

  spec (place, back) = (sequence * ring.slot_size, run.lag * ring.slot_size)
  spec inside = run.source + at / block_size * block_size - run.target
  moves_on(ring, place, -back)
  moves_on(ring, place, inside - back)
  moves_on(ring, place - back, inside)
}

proof fn reads_slots(ring: Ring, runs: [Run], sequence: Int, at: Int) {
  require every run in runs {
    ring.can_read(run, sequence) and run.source + run.size <= ring.slot_size
  }

  decreases runs.size

  claim ring.probe(ring.start(sequence), at).runs_sum(runs) == ring.run_sum(runs, sequence, at)

  if runs.last() is some(run) {
    reads_slots(ring, runs[..runs.size - 1], sequence, at)
    if run.covers(at) { reads_slot(ring, run, sequence, at) }
  }
}

proof fn layout_is_plain(ring: Ring, out: [u8], mix: Mix, place: Int) {
  require ring.can_mix(out.size, mix, place)
  require every at in 0..mix.size {
    out[at] == ring.probe(place, at).laid_out(mix.blocks, mix.long_runs)
  }

  claim ring.has_mixed(out, mix, place)

  prove every sequence: Int {
    if ring.start(sequence) == place and every run in mix.runs { ring.can_read(run, sequence) } {
      every at in 0..mix.size { out[at] == ring.run_sum(mix.runs, sequence, at) }
    }
  } by {
    prove every at in 0..mix.size { out[at] == ring.run_sum(mix.runs, sequence, at) } by {
      reads_slots(ring, mix.runs, sequence, at)
    }
  }
}
