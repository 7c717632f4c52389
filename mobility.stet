// What limits each block's moves: the alignment that it was asked for with, and its pin.
//
// These are kept apart from the layout's nodes, which have no bits to spare. An ordinary request
// only writes here, and a free doesn't come here at all, since the id's next block starts afresh.

import ./hole { PowerOfTwo }
import ./layout { Block }

type Exponent = u8 where it <= 62

type Entry { alignment_exponent: Exponent = 0, is_pinned: Bool = false }

// Has an entry for each id that a block has had. Its methods are only for blocks that are alive.
pub type Mobility { entries: List<Entry> = [] }

pub fn Mobility.new() -> Mobility { Mobility {} }

// Records a new block, which isn't pinned.
pub inline fn Mobility.add(edit self, block: Block, alignment: PowerOfTwo) {
  if block.id >= @entries.size { @entries.grow_to(Int(block.id) + 1, Entry {}) }
  @entries[block.id] = Entry { alignment_exponent: Exponent(alignment.trailing_zeros()) }
}

pub fn Mobility.set_pinned(edit self, block: Block, is_pinned: Bool) {
  @entries[block.id].is_pinned = is_pinned
}

pub fn Mobility.is_pinned(self, block: Block) -> Bool { @entries[block.id].is_pinned }

pub fn Mobility.alignment(self, block: Block) -> PowerOfTwo {
  1 << @entries[block.id].alignment_exponent
}
