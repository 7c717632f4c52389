// The words that the calls' claims use to describe an allocator. They build on those of rules.stet,
// and nothing here runs.

part of pagefence

import ./layout { no_blocks_clash }
import ./rules { is_just_short, may_pass_over }

// Whether a block is alive: it has been handed out, and hasn't been freed, moved or resized.
pub spec fn Allocator.holds(self, block: Block) -> Bool { @layout.holds(block) }

// Whether a block is from this allocator's past, as each that it holds or has freed is.
pub spec fn Allocator.has_issued(self, block: Block) -> Bool { @layout.has_issued(block) }

// Whether a block is alive and pinned.
pub spec fn Allocator.is_pinned(self, block: Block) -> Bool {
  @holds(block) and @mobility.has_pin_at(block.id)
}

// The alignment that a live block was first asked for with.
pub spec fn Allocator.alignment_of(self, block: Block) -> Int {
  claim result > 0

  @mobility.alignment_at(block.id)
}

pub spec fn Allocator.has_kept_alignments(self, before: Allocator) -> Bool {
  every block: Block {
    if @holds(block) and before.holds(block) { @alignment_of(block) == before.alignment_of(block) }
  }
}

// Whether just the same blocks are pinned, which are then all still alive.
pub spec fn Allocator.has_kept_pins(self, before: Allocator) -> Bool {
  every block: Block { @is_pinned(block) == before.is_pinned(block) }
}

// The size, page size and table that it was made with.
pub spec fn Allocator.region(self) -> Region {
  Region { size: @layout.size, page_size: @layout.page_size, table: @layout.conflicts }
}

// Whether a new block may go here.
pub spec fn Allocator.is_legal(self, place: Place) -> Bool {
  @region().contains(place) and every block: Block {
    not @holds(block) or not @region().forbids(block.place(), place)
  }
}

// Whether a block could go here if this one were gone.
pub spec fn Allocator.is_legal_without(self, gone: Block, place: Place) -> Bool {
  @region().contains(place) and every block: Block {
    block == gone or not @holds(block) or not @region().forbids(block.place(), place)
  }
}

// Whether a block would be alive once these moves were made.
pub spec fn Allocator.holds_after(self, moves: [Move], block: Block) -> Bool {
  (@holds(block) or any move in moves { move.to == block })
    and every move in moves { move.from != block }
}

// Whether a block could then go here.
pub spec fn Allocator.is_legal_after(self, moves: [Move], place: Place) -> Bool {
  @region().contains(place) and every block: Block {
    not @holds_after(moves, block) or not @region().forbids(block.place(), place)
  }
}

// Whether these moves can be copied in order. At its turn, each takes an unpinned block that hasn't
// moved yet, and its destination is legal with that block still in its old place.
pub spec fn Allocator.allows(self, moves: [Move]) -> Bool {
  every at, move in moves {
    @holds(move.from)
      and not @is_pinned(move.from)
      and @holds_after(moves[..at], move.from)
      and @is_legal_after(moves[..at], move.to.place())
  }
}

// Whether a move's replacement is a new block, with the kind, size and alignment of the old one.
pub spec fn Allocator.has_replaced(self, before: Allocator, move: Move) -> Bool {
  @holds(move.to)
    and not before.has_issued(move.to)
    and move.to.kind == move.from.kind
    and move.to.size == move.from.size
    and @alignment_of(move.to) == before.alignment_of(move.from)
}

// Whether any multiple of the alignment is a legal offset for such a block.
pub spec fn Allocator.has_room(self, kind: Int, size: Int, alignment: Int) -> Bool {
  require alignment > 0

  any offset: Size {
    offset % alignment == 0 and @is_legal(Place { kind, offset, size })
  }
}

// Whether a byte of the region is in no block.
pub spec fn Allocator.is_free(self, byte: Int) -> Bool {
  0 <= byte < @region().size and every block: Block {
    not @holds(block) or not block.offset <= byte < block.place().end()
  }
}

// Whether a byte is free, and yet no block of this kind may have it.
pub spec fn Allocator.is_barred(self, byte: Int, kind: Int) -> Bool {
  @is_free(byte) and not @is_legal(Place { kind, offset: byte, size: 1 })
}

// Whether a byte is barred to the kind of a block that has only free bytes between it and this one.
pub spec fn Allocator.is_padding(self, byte: Int) -> Bool {
  any block: Block {
    @holds(block) and @is_barred(byte, block.kind) and @is_beside(byte, block)
  }
}

pub spec fn Allocator.is_beside(self, byte: Int, block: Block) -> Bool {
  every between in min(block.place().end(), byte)..max(block.offset, byte) { @is_free(between) }
}

// Whether such a block has a legal position in the hole that this byte is in.
pub spec fn Allocator.fits_around(self, byte: Int, kind: Int, size: Int, alignment: Int) -> Bool {
  opaque

  require alignment > 0

  any offset: Size {
    offset % alignment == 0
      and @is_legal(Place { kind, offset, size })
      and every between in min(offset, byte)..=max(offset, byte) { @is_free(between) }
  }
}

// That hole's room, which is the size of the largest such block. It's 0 if the byte isn't free.
pub spec fn Allocator.room_around(self, byte: Int, kind: Int, alignment: Int) -> Int {
  opaque

  require alignment > 0

  sizes = range_list(0, @region().size + 1)
  sizes.find_last_where(size => @fits_around(byte, kind, size, alignment)) else 0
}

// Whether a request may pass over every other hole for the one that this place is in. It may take
// any, if a hole that fits has a byte that's barred to its kind.
pub spec fn Allocator.is_in_small_hole(self, place: Place, alignment: Int) -> Bool {
  opaque

  require alignment > 0

  Place { kind, offset, size } = place
  is_a_fit_barred = any byte: Size {
    @is_barred(byte, kind) and size <= @room_around(byte, kind, alignment)
  }

  is_one_just_short = any byte: Size { is_just_short(@room_around(byte, kind, alignment), size) }
  taken = @room_around(offset, kind, alignment)
  is_a_fit_barred or every byte: Size {
    may_pass_over(@room_around(byte, kind, alignment), taken, size, is_one_just_short)
  }
}

// Whether each legal position that's below this place is in another hole, beyond some block.
pub spec fn Allocator.is_lowest_in_hole(self, place: Place, alignment: Int) -> Bool {
  opaque

  require alignment > 0

  every offset in 0..place.offset {
    if offset % alignment == 0 and @is_legal(Place { ..place, offset }) {
      any between in offset..place.offset { not @is_free(between) }
    }
  }
}

// Whatever calls have been made, any two blocks are inside the region and don't clash.
pub proof fn blocks_are_kept_apart(memory: Allocator, a: Block, b: Block) {
  require memory.holds(a), memory.holds(b), a != b
  claim memory.region().contains(a.place()) and not memory.region().forbids(a.place(), b.place())

  no_blocks_clash(memory.layout, a, b)
}
