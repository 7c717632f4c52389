// Why the hole above a block says how large that block can be.

part of layout

internal proof fn largest_size_is_exact(layout: Layout, block: Block, size: Int) {
  spec wanted = Place { ..block.place(), size }
  spec gap = layout.hole_at(block.id)

  require layout.is_valid(), layout.holds(block), size > 0

  claim (size <= layout.largest_size(block)) == layout.is_legal_without(block, wanted)

  open_end_by_pages(gap, block.kind, layout.page_size, wanted.end())
  if keeps_clear_above(gap, wanted, layout.page_size) {
    clear_size_is_legal(layout, block, size)
  } else {
    other_size_is_illegal(layout, block, size)
  }
}

// The place ends by the hole's end, and keeps off its last page if its kind is barred from that.
spec fn keeps_clear_above(gap: Hole, place: Place, page_size: Int) -> Bool {
  place.end() <= gap.end
    and (not has_bit(gap.barred_high, place.kind)
      or page_of(place.end() - 1, page_size) < page_of(gap.end, page_size))
}

proof fn open_end_by_pages(gap: Hole, kind: Kind, page_size: PowerOfTwo, end: Int) {
  require end > 0
  claim (end <= gap.open_span(only(kind), page_size).end)
    == (end <= gap.end
      and (not has_bit(gap.barred_high, kind)
        or page_of(end - 1, page_size) < page_of(gap.end, page_size)))

  page_by_mask(gap.end, page_size)
  if end <= gap.end { page_by_mask(end - 1, page_size) }
}

proof fn clear_size_is_legal(layout: Layout, block: Block, size: Int) {
  spec wanted = Place { ..block.place(), size }

  require layout.is_valid(), layout.holds(block), size > 0
  require keeps_clear_above(layout.hole_at(block.id), wanted, layout.page_size)

  claim layout.is_legal_without(block, wanted)

  prove every other: Block {
    if other != block and layout.holds(other) {
      not other.place().clashes(wanted, layout.conflicts, layout.page_size)
    }
  } by {
    // One that's below was clear of the block's first page already. One that's above bars the hole.
    no_blocks_clash(layout, other, block)
    block_is_beside(layout, block.id, other.id)
    block_above_bars(layout, block.id, other.id, block.kind)
  }
}

proof fn other_size_is_illegal(layout: Layout, block: Block, size: Int) {
  spec wanted = Place { ..block.place(), size }

  require layout.is_valid(), layout.holds(block), size > 0
  require not keeps_clear_above(layout.hole_at(block.id), wanted, layout.page_size)

  claim not layout.is_legal_without(block, wanted)

  if wanted.end() > layout.hole_at(block.id).end {
    above = layout.nodes[block.id].above
    if above != wall { prove layout.block_at(above).place().overlaps(wanted) }
  } else {
    high_bar_has_a_cause(layout, block.id, block.kind)
    prove every id in 1..layout.nodes.size {
      if layout.bars_from_above(block.id, id, block.kind) {
        not layout.is_legal_without(block, wanted)
      }
    } by {
      prove layout.block_at(id).place().clashes(wanted, layout.conflicts, layout.page_size)
    }
  }
}

// Once a block is gone, a legal place at its offset is in the hole that it has left.
internal proof fn replacement_fits(
  before: Layout,
  after: Layout,
  block: Block,
  id: Id,
  wanted: Place,
) {
  require before.is_valid(), before.holds(block), before.is_legal_without(block, wanted)
  require after.is_valid(), after.has_lost(before, block), after.is_inside(id, block.place())
  require wanted.offset == block.offset
  claim after.is_legal(wanted) and after.is_inside(id, wanted) and after.conflicts.has(block.kind)

  legal_among_blocks(after, wanted)
}
