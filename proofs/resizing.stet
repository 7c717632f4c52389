// Why the hole above a block says how large that block can be.

part of layout

internal proof fn largest_size_is_exact(region: Layout, block: Block, size: Int) {
  spec wanted = Place { ..block.place(), size }
  spec gap = region.hole_at(block.id)

  require region.is_valid(), region.holds(block), size > 0

  claim (size <= region.largest_size(block)) == region.is_legal_without(block, wanted)

  open_end_by_pages(gap, block.kind, region.page_size, wanted.end())
  if keeps_clear_above(gap, wanted, region.page_size) {
    clear_size_is_legal(region, block, size)
  } else {
    other_size_is_illegal(region, block, size)
  }
}

// The place ends by the hole's end, and keeps off its last page if its kind is barred from that.
spec fn keeps_clear_above(gap: Hole, place: Place, page_size: Int) -> Bool {
  place.end() <= gap.end
    and (not has_bit(gap.barred_high, place.kind)
      or page_of(place.end() - 1, page_size) < page_of(gap.end, page_size))
}

proof fn open_end_by_pages(gap: Hole, kind: Kind, page_size: PowerOfTwo, end: Int) {
  require end > 0
  claim (end <= gap.open_span(only(kind), page_size).end)
    == (end <= gap.end
      and (not has_bit(gap.barred_high, kind)
        or page_of(end - 1, page_size) < page_of(gap.end, page_size)))

  page_by_mask(gap.end, page_size)
  if end <= gap.end { page_by_mask(end - 1, page_size) }
}

proof fn clear_size_is_legal(region: Layout, block: Block, size: Int) {
  spec wanted = Place { ..block.place(), size }

  require region.is_valid(), region.holds(block), size > 0
  require keeps_clear_above(region.hole_at(block.id), wanted, region.page_size)

  claim region.is_legal_without(block, wanted)

  prove every other: Block {
    if other != block and region.holds(other) {
      not other.place().clashes(wanted, region.conflicts, region.page_size)
    }
  } by {
    // One that's below was clear of the block's first page already. One that's above bars the hole.
    no_blocks_clash(region, other, block)
    block_is_beside(region, block.id, other.id)
    block_above_bars(region, block.id, other.id, block.kind)
  }
}

proof fn other_size_is_illegal(region: Layout, block: Block, size: Int) {
  spec wanted = Place { ..block.place(), size }

  require region.is_valid(), region.holds(block), size > 0
  require not keeps_clear_above(region.hole_at(block.id), wanted, region.page_size)

  claim not region.is_legal_without(block, wanted)

  if wanted.end() > region.hole_at(block.id).end {
    above = region.nodes[block.id].above
    if above != wall { prove region.block_at(above).place().overlaps(wanted) }
  } else {
    high_bar_has_a_cause(region, block.id, block.kind)
    prove every id in 1..region.nodes.size {
      if region.bars_from_above(block.id, id, block.kind) {
        not region.is_legal_without(block, wanted)
      }
    } by {
      prove region.block_at(id).place().clashes(wanted, region.conflicts, region.page_size)
    }
  }
}

// Once a block is gone, a legal place at its offset is in the hole that it has left.
internal proof fn replacement_fits(
  before: Layout,
  after: Layout,
  block: Block,
  id: Id,
  wanted: Place,
) {
  require before.is_valid(), before.holds(block), before.is_legal_without(block, wanted)
  require after.is_valid(), after.has_lost(before, block), after.is_inside(id, block.place())
  require wanted.offset == block.offset
  claim after.is_legal(wanted) and after.is_inside(id, wanted) and after.conflicts.has(block.kind)

  legal_among_blocks(after, wanted)
}
