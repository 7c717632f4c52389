// What limits each block's moves: the alignment that it was asked for with, and its pin.
//
// These are kept apart from the layout's nodes, which have no bits to spare. An ordinary request
// only writes here, and a free doesn't come here at all, since the id's next block starts afresh.

import ./hole { PowerOfTwo }
import ./layout { Block, Id }

type Exponent = u8 where it <= 62

type Entry { alignment_exponent: Exponent = 0, is_pinned: Bool = false }

// Has an entry for each id that a block has had. Its methods are only for blocks that are alive.
pub type Mobility { entries: List<Entry> = [] }

spec fn Mobility.entry_at(self, id: Int) -> Entry { @entries.get(id) else Entry {} }

pub spec fn Mobility.has_pin_at(self, id: Int) -> Bool { @entry_at(id).is_pinned }

pub spec fn Mobility.alignment_at(self, id: Int) -> Int {
  opaque

  claim result > 0

  1 << @entry_at(id).alignment_exponent
}

// Whether every other id has the pin and the alignment that it had.
pub spec fn Mobility.differs_only_at(self, before: Mobility, id: Int) -> Bool {
  every other: Id {
    other == id
      or (@has_pin_at(other) == before.has_pin_at(other)
        and @alignment_at(other) == before.alignment_at(other))
  }
}

pub fn Mobility.new() -> Mobility { Mobility {} }

// Records a new block, which isn't pinned.
pub inline fn Mobility.add(edit self, block: Block, alignment: PowerOfTwo) {
  claim @differs_only_at(old self, block.id)
  claim @alignment_at(block.id) == alignment and not @has_pin_at(block.id)

  if block.id >= @entries.size { @entries.grow_to(Int(block.id) + 1, Entry {}) }
  @entries[block.id] = Entry { alignment_exponent: Exponent(alignment.trailing_zeros()) }
}

pub fn Mobility.set_pinned(edit self, block: Block, is_pinned: Bool) {
  claim @differs_only_at(old self, block.id) and @has_pin_at(block.id) == is_pinned
  claim @alignment_at(block.id) == (old self).alignment_at(block.id)

  @entries[block.id].is_pinned = is_pinned
}

pub fn Mobility.is_pinned(self, block: Block) -> Bool {
  claim result == @has_pin_at(block.id)

  @entries[block.id].is_pinned
}

pub fn Mobility.alignment(self, block: Block) -> PowerOfTwo {
  claim result == @alignment_at(block.id)

  1 << @entries[block.id].alignment_exponent
}
