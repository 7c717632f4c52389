// Why a hole's bounds and bars say all that there is to say about where a block may go.

part of layout

// A hole allows a block exactly where it clashes with no block in the whole region.
pub proof fn holes_allow_what_is_legal(
  layout: Layout,
  id: Id,
  kind: Kind,
  offset: Size,
  size: Size,
  alignment: PowerOfTwo,
) {
  spec place = Place { kind, offset, size }

  require layout.is_valid(), layout.is_live(id), layout.conflicts.has(kind), size > 0

  claim layout.hole_at(id).allows(only(kind), layout.page_size, alignment, offset, size)
    == (layout.is_inside(id, place) and offset % alignment == 0 and layout.is_legal(place))

  allows_by_pages(layout.hole_at(id), kind, layout.page_size, alignment, offset, size)
  if layout.is_inside(id, place) {
    if layout.is_legal(place) {
      legal_place_is_unbarred(layout, id, place)
    } else {
      unbarred_place_is_legal(layout, id, place)
    }
  }
}

// The place keeps off each of the hole's shared pages that its kind is barred from.
spec fn is_unbarred(gap: Hole, place: Place, page_size: Int) -> Bool {
  (not has_bit(gap.barred_low, place.kind)
      or page_of(gap.start - 1, page_size) < page_of(place.offset, page_size))
    and (not has_bit(gap.barred_high, place.kind)
      or page_of(place.end() - 1, page_size) < page_of(gap.end, page_size))
}

proof fn allows_by_pages(
  gap: Hole,
  kind: Kind,
  page_size: PowerOfTwo,
  alignment: PowerOfTwo,
  offset: Size,
  size: Size,
) {
  require size > 0
  claim gap.allows(only(kind), page_size, alignment, offset, size)
    == (gap.start <= offset
      and offset + size <= gap.end
      and offset % alignment == 0
      and is_unbarred(gap, Place { kind, offset, size }, page_size))

  prove (offset / page_size * page_size >= gap.start)
    == (page_of(gap.start - 1, page_size) < page_of(offset, page_size))
  prove (((offset + size - 1) / page_size + 1) * page_size <= gap.end)
    == (page_of(offset + size - 1, page_size) < page_of(gap.end, page_size))
}

proof fn legal_place_is_unbarred(layout: Layout, id: Id, place: Place) {
  require layout.is_valid(), 0 <= place.kind < layout.conflicts.kind_count
  require layout.is_inside(id, place), layout.is_legal(place)
  claim is_unbarred(layout.hole_at(id), place, layout.page_size)

  low_bar_has_a_cause(layout, id, place.kind)
  high_bar_has_a_cause(layout, id, place.kind)
}

proof fn unbarred_place_is_legal(layout: Layout, id: Id, place: Place) {
  require layout.is_valid(), 0 <= place.kind < layout.conflicts.kind_count
  require layout.is_inside(id, place)
  claim if is_unbarred(layout.hole_at(id), place, layout.page_size) { layout.is_legal(place) }

  prove every other in 1..layout.nodes.size {
    if is_unbarred(layout.hole_at(id), place, layout.page_size) and layout.is_live(other) {
      not layout.place_of(other).clashes(place, layout.conflicts, layout.page_size)
    }
  } by {
    block_is_beside(layout, id, other)
    block_below_bars(layout, id, other, place.kind)
    block_above_bars(layout, id, other, place.kind)
  }
}

internal proof fn no_blocks_clash(layout: Layout, a: Block, b: Block) {
  require layout.is_valid(), layout.holds(a), layout.holds(b), a != b
  claim 0 < a.size <= layout.size - a.offset
  claim not a.place().clashes(b.place(), layout.conflicts, layout.page_size)

  block_is_beside(layout, layout.nodes[a.id].below, b.id)
  block_is_beside(layout, layout.nodes[b.id].below, a.id)
}

// Each block is wholly below or wholly above each hole.
proof fn block_is_beside(layout: Layout, id: Int, other: Int) {
  require layout.has_valid_ring(), layout.is_live(id), layout.is_live(other), other != wall
  claim layout.place_of(other).size > 0
  claim layout.place_of(other).end() <= layout.nodes[id].low.offset()
    or layout.nodes[id].high.offset() <= layout.place_of(other).offset
}

// Whether block `other` is below the hole, reaches into its first page, and conflicts with a kind.
spec fn Layout.bars_from_below(self, id: Int, other: Int, kind: Int) -> Bool {
  @is_live(id)
    and @is_live(other)
    and other != wall
    and @conflicts.separates(@place_of(other).kind, kind)
    and @place_of(other).end() <= @nodes[id].low.offset()
    and page_of(@place_of(other).end() - 1, @page_size)
      == page_of(@nodes[id].low.offset(), @page_size)
}

spec fn Layout.bars_from_above(self, id: Int, other: Int, kind: Int) -> Bool {
  @is_live(id)
    and @is_live(other)
    and other != wall
    and @conflicts.separates(@place_of(other).kind, kind)
    and @nodes[id].high.offset() <= @place_of(other).offset
    and page_of(@place_of(other).offset, @page_size)
      == page_of(@nodes[id].high.offset() - 1, @page_size)
}

// A block bars a hole however many others lie between them. If the table mixes, its bars are passed
// from hole to hole. If not, the hole's own neighbor shares its page, and so has the same
// conflicts.
proof fn block_below_bars(layout: Layout, id: Int, other: Int, kind: Int) {
  require layout.is_valid(), layout.is_live(id)
  decreases layout.nodes[id].low.offset()
  claim if layout.bars_from_below(id, other, kind) { has_bit(layout.hole_at(id).barred_low, kind) }

  if layout.bars_from_below(id, other, kind) and other != id {
    behind = layout.nodes[id].below
    prove id != wall and layout.nodes[other].low.offset() <= layout.nodes[behind].low.offset()
    if layout.conflicts.mixes() {
      block_below_bars(layout, behind, other, kind)
    } else {
      prove not layout.conflicts.separates(
        layout.nodes[other].low.side(),
        layout.nodes[id].low.side(),
      )
    }
  }
}

proof fn block_above_bars(layout: Layout, id: Int, other: Int, kind: Int) {
  require layout.is_valid(), layout.is_live(id)
  decreases layout.size - layout.nodes[id].high.offset()
  claim if layout.bars_from_above(id, other, kind) { has_bit(layout.hole_at(id).barred_high, kind) }

  behind = layout.nodes[id].above
  if layout.bars_from_above(id, other, kind) and other != behind {
    block_is_beside(layout, behind, other)
    prove behind != wall and layout.nodes[behind].high.offset() <= layout.place_of(other).offset
    if layout.conflicts.mixes() {
      block_above_bars(layout, behind, other, kind)
      prove layout.bars_from_above(behind, other, kind)
      prove has_bit(layout.bars[behind].high, kind)
      prove layout.bars[id].high
        == layout.barred_by[layout.nodes[id].high.side()] | layout.bars[behind].high
    } else {
      prove not layout.conflicts.separates(
        layout.nodes[behind].low.side(),
        layout.nodes[other].low.side(),
      )
    }
  }
}

// No bar outlives the blocks that required it.
proof fn low_bar_has_a_cause(layout: Layout, id: Int, kind: Int) {
  spec gap = layout.hole_at(id)

  require layout.is_valid(), layout.is_live(id)
  decreases layout.nodes[id].low.offset()

  claim if has_bit(gap.barred_low, kind) and not starts_page(gap.start, layout.page_size) {
    any other in 1..layout.nodes.size { layout.bars_from_below(id, other, kind) }
  }

  if id != wall and not layout.bars_from_below(id, id, kind) {
    low_bar_has_a_cause(layout, layout.nodes[id].below, kind)
  }
}

proof fn high_bar_has_a_cause(layout: Layout, id: Int, kind: Int) {
  spec gap = layout.hole_at(id)

  require layout.is_valid(), layout.is_live(id)
  decreases layout.size - layout.nodes[id].high.offset()

  claim if has_bit(gap.barred_high, kind) and not starts_page(gap.end, layout.page_size) {
    any other in 1..layout.nodes.size { layout.bars_from_above(id, other, kind) }
  }

  behind = layout.nodes[id].above
  if behind != wall and not layout.bars_from_above(id, behind, kind) {
    high_bar_has_a_cause(layout, behind, kind)
  }
}

// The holes on each side of a block have all the bars that they would have without it.
proof fn block_cuts_soundly(layout: Layout, cut: Cut) {
  require layout.is_valid(), layout.are_linked(cut.low_id, cut.high_id), cut.high_id != wall
  require cut.low == layout.hole_at(cut.low_id), cut.high == layout.hole_at(cut.high_id)
  require cut.whole == Hole { ..cut.low, end: cut.high.end, barred_high: cut.high.barred_high }
  claim cut.is_sound(layout.page_size)

  (low, high, page_size) = (layout.nodes[cut.low_id], layout.nodes[cut.high_id], layout.page_size)
  own = layout.barred_by[high.low.side()]
  prove page_of(cut.low.end, page_size) <= page_of(cut.high.start - 1, page_size)
  if page_of(cut.low.end - 1, page_size) >= page_of(cut.high.end, page_size) {
    if layout.conflicts.mixes() {
      prove cut.low.barred_high == own | cut.high.barred_high
    } else if high.above != wall {
      prove not layout.conflicts.separates(high.low.side(), high.high.side())
      prove cut.low.barred_high == cut.high.barred_high
    }

    prove (cut.high.barred_high & ~cut.low.barred_high) == 0
  }

  if page_of(cut.low.start - 1, page_size) >= page_of(cut.high.start, page_size) {
    if layout.conflicts.mixes() {
      prove cut.high.barred_low == own | cut.low.barred_low
    } else if cut.low_id != wall {
      prove not layout.conflicts.separates(low.low.side(), low.high.side())
      prove cut.low.barred_low == cut.high.barred_low
    }

    prove (cut.low.barred_low & ~cut.high.barred_low) == 0
  }
}

// Kinds that have the same conflicts have the same room in every hole.
internal proof fn like_kinds_have_like_room(
  layout: Layout,
  id: Id,
  a: Kind,
  b: Kind,
  alignment: PowerOfTwo,
) {
  spec gap = layout.hole_at(id)

  require layout.is_valid(), layout.conflicts.barred_by(a) == layout.conflicts.barred_by(b)

  claim gap.room(only(a), layout.page_size, alignment)
    == gap.room(only(b), layout.page_size, alignment)

  if layout.is_live(id) {
    low_bars_treat_alike(layout, id, a, b)
    high_bars_treat_alike(layout, id, a, b)
  }
}

proof fn low_bars_treat_alike(layout: Layout, id: Id, a: Kind, b: Kind) {
  require layout.is_valid(), layout.is_live(id)
  require layout.conflicts.barred_by(a) == layout.conflicts.barred_by(b)
  decreases layout.nodes[id].low.offset()
  claim has_bit(layout.hole_at(id).barred_low, a) == has_bit(layout.hole_at(id).barred_low, b)

  if id != wall { low_bars_treat_alike(layout, layout.nodes[id].below, a, b) }
}

proof fn high_bars_treat_alike(layout: Layout, id: Id, a: Kind, b: Kind) {
  require layout.is_valid(), layout.is_live(id)
  require layout.conflicts.barred_by(a) == layout.conflicts.barred_by(b)
  decreases layout.size - layout.nodes[id].high.offset()
  claim has_bit(layout.hole_at(id).barred_high, a) == has_bit(layout.hole_at(id).barred_high, b)

  if layout.nodes[id].above != wall { high_bars_treat_alike(layout, layout.nodes[id].above, a, b) }
}

// Each live node but the wall stands for one Block that the layout holds.
internal proof fn legal_among_blocks(layout: Layout, place: Place) {
  spec is_clear = every block: Block {
    not layout.holds(block) or not block.place().clashes(place, layout.conflicts, layout.page_size)
  }

  require layout.is_valid()

  claim layout.is_legal(place) == (0 <= place.offset < place.end() <= layout.size and is_clear)

  prove every id in 1..layout.nodes.size {
    if is_clear and layout.is_live(id) {
      not layout.place_of(id).clashes(place, layout.conflicts, layout.page_size)
    }
  } by {
    prove layout.holds(layout.block_at(id))
  }
}

spec fn Layout.block_at(self, id: Int) -> Block {
  require @is_valid(), @is_live(id), id != wall
  claim @holds(result) and result.id == id

  place = @place_of(id)
  Block {
    offset: place.offset,
    size: place.size,
    kind: place.kind,
    id: Id(id),
    serial: @nodes[id].serial,
  }
}

// A private hole that has any room for its kind doesn't bar it at all.
internal proof fn private_hole_is_unbarred(
  layout: Layout,
  id: Id,
  kind: Kind,
  alignment: PowerOfTwo,
) {
  spec gap = layout.hole_at(id)

  require layout.is_valid(),
    layout.is_live(id),
    layout.conflicts.has(kind),
    layout.is_private(id, kind)
  require layout.room_at(id, only(kind), alignment) > 0

  claim not layout.conflicts.separates(kind, kind)
  claim (gap.barred_low & only(kind)) == 0 and (gap.barred_high & only(kind)) == 0

  if (gap.barred_low & only(kind)) != 0 {
    barred_sliver_has_no_room(gap, only(kind), layout.page_size, alignment)
  }
}

// The hole that a legal place is in.
internal spec fn Layout.hole_around(self, place: Place) -> Id {
  opaque

  require @is_valid(), @is_legal(place)
  claim @is_inside(result, place)

  @walk_up_to(place, wall)
}

spec fn Layout.walk_up_to(self, place: Place, from: Id) -> Id {
  opaque

  require @is_valid(), @is_legal(place), @is_live(from), @hole_at(from).start <= place.offset
  decreases @size - @nodes[from].low.offset()
  claim @is_inside(result, place)

  if @is_inside(from, place) { from } else { @walk_up_to(place, @nodes[from].above) }
}
