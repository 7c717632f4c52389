// Why a hole's bounds and bars say all that there is to say about where a block may go.

part of layout

// A hole allows a block exactly where it clashes with no block in the whole region.
pub proof fn holes_allow_what_is_legal(
  region: Layout,
  id: Id,
  kind: Kind,
  offset: Size,
  size: Size,
  alignment: PowerOfTwo,
) {
  spec place = Place { kind, offset, size }

  require region.is_valid(), region.is_live(id), region.conflicts.has(kind), size > 0

  claim region.hole_at(id).allows(only(kind), region.page_size, alignment, offset, size)
    == (region.is_inside(id, place) and offset % alignment == 0 and region.is_legal(place))

  allows_by_pages(region.hole_at(id), kind, region.page_size, alignment, offset, size)
  if region.is_inside(id, place) {
    if region.is_legal(place) {
      legal_place_is_unbarred(region, id, place)
    } else {
      unbarred_place_is_legal(region, id, place)
    }
  }
}

// The place keeps off each of the hole's shared pages that its kind is barred from.
spec fn is_unbarred(gap: Hole, place: Place, page_size: Int) -> Bool {
  (not has_bit(gap.barred_low, place.kind)
      or page_of(gap.start - 1, page_size) < page_of(place.offset, page_size))
    and (not has_bit(gap.barred_high, place.kind)
      or page_of(place.end() - 1, page_size) < page_of(gap.end, page_size))
}

proof fn allows_by_pages(
  gap: Hole,
  kind: Kind,
  page_size: PowerOfTwo,
  alignment: PowerOfTwo,
  offset: Size,
  size: Size,
) {
  require size > 0
  claim gap.allows(only(kind), page_size, alignment, offset, size)
    == (gap.start <= offset
      and offset + size <= gap.end
      and offset % alignment == 0
      and is_unbarred(gap, Place { kind, offset, size }, page_size))

  prove (offset / page_size * page_size >= gap.start)
    == (page_of(gap.start - 1, page_size) < page_of(offset, page_size))
  prove (((offset + size - 1) / page_size + 1) * page_size <= gap.end)
    == (page_of(offset + size - 1, page_size) < page_of(gap.end, page_size))
}

proof fn legal_place_is_unbarred(region: Layout, id: Id, place: Place) {
  require region.is_valid(), 0 <= place.kind < region.conflicts.kind_count
  require region.is_inside(id, place), region.is_legal(place)
  claim is_unbarred(region.hole_at(id), place, region.page_size)

  low_bar_has_a_cause(region, id, place.kind)
  high_bar_has_a_cause(region, id, place.kind)
}

proof fn unbarred_place_is_legal(region: Layout, id: Id, place: Place) {
  require region.is_valid(), 0 <= place.kind < region.conflicts.kind_count
  require region.is_inside(id, place)
  claim if is_unbarred(region.hole_at(id), place, region.page_size) { region.is_legal(place) }

  prove every other in 1..region.nodes.size {
    if is_unbarred(region.hole_at(id), place, region.page_size) and region.is_live(other) {
      not region.place_of(other).clashes(place, region.conflicts, region.page_size)
    }
  } by {
    block_is_beside(region, id, other)
    block_below_bars(region, id, other, place.kind)
    block_above_bars(region, id, other, place.kind)
  }
}

internal proof fn no_blocks_clash(region: Layout, a: Block, b: Block) {
  require region.is_valid(), region.holds(a), region.holds(b), a != b
  claim 0 < a.size <= region.size - a.offset
  claim not a.place().clashes(b.place(), region.conflicts, region.page_size)

  block_is_beside(region, region.nodes[a.id].below, b.id)
  block_is_beside(region, region.nodes[b.id].below, a.id)
}

// Each block is wholly below or wholly above each hole.
proof fn block_is_beside(region: Layout, id: Int, other: Int) {
  require region.has_valid_ring(), region.is_live(id), region.is_live(other), other != wall
  claim region.place_of(other).size > 0
  claim region.place_of(other).end() <= region.nodes[id].low.offset()
    or region.nodes[id].high.offset() <= region.place_of(other).offset
}

// Whether block `other` is below the hole, reaches into its first page, and conflicts with a kind.
spec fn Layout.bars_from_below(self, id: Int, other: Int, kind: Int) -> Bool {
  @is_live(id)
    and @is_live(other)
    and other != wall
    and @conflicts.separates(@place_of(other).kind, kind)
    and @place_of(other).end() <= @nodes[id].low.offset()
    and page_of(@place_of(other).end() - 1, @page_size)
      == page_of(@nodes[id].low.offset(), @page_size)
}

spec fn Layout.bars_from_above(self, id: Int, other: Int, kind: Int) -> Bool {
  @is_live(id)
    and @is_live(other)
    and other != wall
    and @conflicts.separates(@place_of(other).kind, kind)
    and @nodes[id].high.offset() <= @place_of(other).offset
    and page_of(@place_of(other).offset, @page_size)
      == page_of(@nodes[id].high.offset() - 1, @page_size)
}

// A block bars a hole however many others lie between them. If the table mixes, its bars are passed
// from hole to hole. If not, the hole's own neighbor shares its page, and so has the same
// conflicts.
proof fn block_below_bars(region: Layout, id: Int, other: Int, kind: Int) {
  require region.is_valid(), region.is_live(id)
  decreases region.nodes[id].low.offset()
  claim if region.bars_from_below(id, other, kind) { has_bit(region.hole_at(id).barred_low, kind) }

  if region.bars_from_below(id, other, kind) and other != id {
    behind = region.nodes[id].below
    prove id != wall and region.nodes[other].low.offset() <= region.nodes[behind].low.offset()
    if region.conflicts.mixes() {
      block_below_bars(region, behind, other, kind)
    } else {
      prove not region.conflicts.separates(
        region.nodes[other].low.side(),
        region.nodes[id].low.side(),
      )
    }
  }
}

proof fn block_above_bars(region: Layout, id: Int, other: Int, kind: Int) {
  require region.is_valid(), region.is_live(id)
  decreases region.size - region.nodes[id].high.offset()
  claim if region.bars_from_above(id, other, kind) { has_bit(region.hole_at(id).barred_high, kind) }

  behind = region.nodes[id].above
  if region.bars_from_above(id, other, kind) and other != behind {
    block_is_beside(region, behind, other)
    prove behind != wall and region.nodes[behind].high.offset() <= region.place_of(other).offset
    if region.conflicts.mixes() {
      block_above_bars(region, behind, other, kind)
      prove region.bars_from_above(behind, other, kind)
      prove has_bit(region.bars[behind].high, kind)
      prove region.bars[id].high
        == region.barred_by[region.nodes[id].high.side()] | region.bars[behind].high
    } else {
      prove not region.conflicts.separates(
        region.nodes[behind].low.side(),
        region.nodes[other].low.side(),
      )
    }
  }
}

// No bar outlives the blocks that required it.
proof fn low_bar_has_a_cause(region: Layout, id: Int, kind: Int) {
  spec gap = region.hole_at(id)

  require region.is_valid(), region.is_live(id)
  decreases region.nodes[id].low.offset()

  claim if has_bit(gap.barred_low, kind) and not starts_page(gap.start, region.page_size) {
    any other in 1..region.nodes.size { region.bars_from_below(id, other, kind) }
  }

  if id != wall and not region.bars_from_below(id, id, kind) {
    low_bar_has_a_cause(region, region.nodes[id].below, kind)
  }
}

proof fn high_bar_has_a_cause(region: Layout, id: Int, kind: Int) {
  spec gap = region.hole_at(id)

  require region.is_valid(), region.is_live(id)
  decreases region.size - region.nodes[id].high.offset()

  claim if has_bit(gap.barred_high, kind) and not starts_page(gap.end, region.page_size) {
    any other in 1..region.nodes.size { region.bars_from_above(id, other, kind) }
  }

  behind = region.nodes[id].above
  if behind != wall and not region.bars_from_above(id, behind, kind) {
    high_bar_has_a_cause(region, behind, kind)
  }
}

// The holes on each side of a block have all the bars that they would have without it.
proof fn block_cuts_soundly(region: Layout, cut: Cut) {
  require region.is_valid(), region.are_linked(cut.low_id, cut.high_id), cut.high_id != wall
  require cut.low == region.hole_at(cut.low_id), cut.high == region.hole_at(cut.high_id)
  require cut.whole == Hole { ..cut.low, end: cut.high.end, barred_high: cut.high.barred_high }
  claim cut.is_sound(region.page_size)

  (low, high, page_size) = (region.nodes[cut.low_id], region.nodes[cut.high_id], region.page_size)
  own = region.barred_by[high.low.side()]
  prove page_of(cut.low.end, page_size) <= page_of(cut.high.start - 1, page_size)
  if page_of(cut.low.end - 1, page_size) >= page_of(cut.high.end, page_size) {
    if region.conflicts.mixes() {
      prove cut.low.barred_high == own | cut.high.barred_high
    } else if high.above != wall {
      prove not region.conflicts.separates(high.low.side(), high.high.side())
      prove cut.low.barred_high == cut.high.barred_high
    }

    prove (cut.high.barred_high & ~cut.low.barred_high) == 0
  }

  if page_of(cut.low.start - 1, page_size) >= page_of(cut.high.start, page_size) {
    if region.conflicts.mixes() {
      prove cut.high.barred_low == own | cut.low.barred_low
    } else if cut.low_id != wall {
      prove not region.conflicts.separates(low.low.side(), low.high.side())
      prove cut.low.barred_low == cut.high.barred_low
    }

    prove (cut.low.barred_low & ~cut.high.barred_low) == 0
  }
}

// Kinds that have the same conflicts have the same room in every hole.
internal proof fn like_kinds_have_like_room(
  region: Layout,
  id: Id,
  a: Kind,
  b: Kind,
  alignment: PowerOfTwo,
) {
  spec gap = region.hole_at(id)

  require region.is_valid(), region.conflicts.barred_by(a) == region.conflicts.barred_by(b)

  claim gap.room(only(a), region.page_size, alignment)
    == gap.room(only(b), region.page_size, alignment)

  if region.is_live(id) {
    low_bars_treat_alike(region, id, a, b)
    high_bars_treat_alike(region, id, a, b)
  }
}

proof fn low_bars_treat_alike(region: Layout, id: Id, a: Kind, b: Kind) {
  require region.is_valid(), region.is_live(id)
  require region.conflicts.barred_by(a) == region.conflicts.barred_by(b)
  decreases region.nodes[id].low.offset()
  claim has_bit(region.hole_at(id).barred_low, a) == has_bit(region.hole_at(id).barred_low, b)

  if id != wall { low_bars_treat_alike(region, region.nodes[id].below, a, b) }
}

proof fn high_bars_treat_alike(region: Layout, id: Id, a: Kind, b: Kind) {
  require region.is_valid(), region.is_live(id)
  require region.conflicts.barred_by(a) == region.conflicts.barred_by(b)
  decreases region.size - region.nodes[id].high.offset()
  claim has_bit(region.hole_at(id).barred_high, a) == has_bit(region.hole_at(id).barred_high, b)

  if region.nodes[id].above != wall { high_bars_treat_alike(region, region.nodes[id].above, a, b) }
}

// Each live node but the wall stands for one Block that the layout holds.
internal proof fn legal_among_blocks(region: Layout, place: Place) {
  spec is_clear = every block: Block {
    not region.holds(block) or not block.place().clashes(place, region.conflicts, region.page_size)
  }

  require region.is_valid()

  claim region.is_legal(place) == (0 <= place.offset < place.end() <= region.size and is_clear)

  prove every id in 1..region.nodes.size {
    if is_clear and region.is_live(id) {
      not region.place_of(id).clashes(place, region.conflicts, region.page_size)
    }
  } by {
    prove region.holds(region.block_at(id))
  }
}

spec fn Layout.block_at(self, id: Int) -> Block {
  require @is_valid(), @is_live(id), id != wall
  claim @holds(result) and result.id == id

  place = @place_of(id)
  Block {
    offset: place.offset,
    size: place.size,
    kind: place.kind,
    id: Id(id),
    serial: @nodes[id].serial,
  }
}

// A private hole that has any room for its kind doesn't bar it at all.
internal proof fn private_hole_is_unbarred(
  region: Layout,
  id: Id,
  kind: Kind,
  alignment: PowerOfTwo,
) {
  spec gap = region.hole_at(id)

  require region.is_valid(),
    region.is_live(id),
    region.conflicts.has(kind),
    region.is_private(id, kind)
  require region.room_at(id, only(kind), alignment) > 0

  claim not region.conflicts.separates(kind, kind)
  claim (gap.barred_low & only(kind)) == 0 and (gap.barred_high & only(kind)) == 0

  if (gap.barred_low & only(kind)) != 0 {
    barred_sliver_has_no_room(gap, only(kind), region.page_size, alignment)
  }
}

// The hole that a legal place is in.
internal spec fn Layout.hole_around(self, place: Place) -> Id {
  opaque

  require @is_valid(), @is_legal(place)
  claim @is_inside(result, place)

  @walk_up_to(place, wall)
}

spec fn Layout.walk_up_to(self, place: Place, from: Id) -> Id {
  opaque

  require @is_valid(), @is_legal(place), @is_live(from), @hole_at(from).start <= place.offset
  decreases @size - @nodes[from].low.offset()
  claim @is_inside(result, place)

  if @is_inside(from, place) { from } else { @walk_up_to(place, @nodes[from].above) }
}
