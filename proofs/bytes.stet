// Why a total over the holes is a count of the region's bytes.

part of layout

// Which of the free bytes are counted.
internal spec type Tally = free | padding | barred(Kind)

// The part of a hole that isn't counted.
spec fn Layout.spared_span(self, id: Int, tally: Tally) -> Span {
  match tally {
    :free => Span { start: 0, end: 0 }
    :padding => @hole_at(id).open_span(@kinds_beside(id), @page_size)
    :barred(kind) => @hole_at(id).open_span(only(kind), @page_size)
  }
}

internal spec fn Layout.is_in_hole(self, id: Int, byte: Int) -> Bool {
  @hole_at(id).start <= byte < @hole_at(id).end
}

internal spec fn Layout.counts_in(self, id: Int, tally: Tally, byte: Int) -> Bool {
  @is_in_hole(id, byte) and not @spared_span(id, tally).start <= byte < @spared_span(id, tally).end
}

internal spec fn Layout.counts(self, tally: Tally, byte: Int) -> Bool {
  any id in 0..@nodes.size { @counts_in(id, tally, byte) }
}

// How many bytes below `limit` are counted in one hole.
spec fn Layout.counted_at(self, id: Int, tally: Tally, limit: Int) -> Int {
  (gap, spared) = (@hole_at(id), @spared_span(id, tally))
  end = min(gap.end, limit)
  max(end - gap.start, 0) - max(min(end, spared.end) - max(gap.start, spared.start), 0)
}

// The same, in the holes whose ids are below `count`.
spec fn Layout.counted_below(self, count: Int, tally: Tally, limit: Int) -> Int {
  if count <= 0 { return 0 }
  @counted_below(count - 1, tally, limit) + @counted_at(count - 1, tally, limit)
}

internal spec fn Layout.total_below(self, count: Int, tally: Tally) -> Int {
  match tally {
    :free => @free_below(count)
    :padding => @padding_below(count)
    :barred(kind) => @barred_below(count, kind)
  }
}

internal proof fn totals_count_bytes(layout: Layout, tally: Tally) {
  require layout.is_valid()
  claim layout.total_below(layout.id_count(), tally)
    == range_list(0, layout.size).count(byte => layout.counts(tally, byte))

  whole_holes_are_counted(layout, tally, layout.nodes.size)
  bytes_are_counted(layout, tally, layout.size)
}

proof fn whole_holes_are_counted(layout: Layout, tally: Tally, count: Int) {
  require layout.is_valid(), count >= 0
  claim layout.total_below(count, tally) == layout.counted_below(count, tally, layout.size)
  claim layout.counted_below(count, tally, 0) == 0

  if count > 0 { whole_holes_are_counted(layout, tally, count - 1) }
}

proof fn bytes_are_counted(layout: Layout, tally: Tally, limit: Int) {
  require layout.is_valid(), limit >= 0
  claim layout.counted_below(layout.nodes.size, tally, limit)
    == range_list(0, limit).count(byte => layout.counts(tally, byte))

  if limit > 0 {
    bytes_are_counted(layout, tally, limit - 1)
    byte_is_counted_once(layout, tally, limit - 1, layout.nodes.size)
  }
}

proof fn byte_is_counted_once(layout: Layout, tally: Tally, byte: Int, count: Int) {
  require layout.is_valid(), count >= 0
  claim layout.counted_below(count, tally, byte + 1) - layout.counted_below(count, tally, byte)
    == Int(any id in 0..count { layout.counts_in(id, tally, byte) })

  if count > 0 {
    byte_is_counted_once(layout, tally, byte, count - 1)
    if layout.is_in_hole(count - 1, byte) { byte_has_one_hole(layout, count - 1, byte) }
  }
}

internal proof fn byte_has_one_hole(layout: Layout, id: Int, byte: Int) {
  require layout.is_valid(), layout.is_in_hole(id, byte)
  claim every other in 0..layout.id_count() { other == id or not layout.is_in_hole(other, byte) }
}

// A hole is in the region and clear of every block, and reaches a block or the wall on each side.
internal proof fn hole_lies_between_blocks(layout: Layout, id: Id) {
  spec gap = layout.hole_at(id)

  require layout.is_valid(), layout.is_live(id)

  claim gap.end <= layout.size
  claim every block: Block {
    if layout.holds(block) {
      block.size > 0
        and layout.conflicts.has(block.kind)
        and block.place().end() <= layout.size
        and (block.place().end() <= gap.start or gap.end <= block.offset)
    }
  } by {
    block_is_beside(layout, id, block.id)
  }

  claim gap.start == 0
    or any block: Block { layout.holds(block) and block.place().end() == gap.start }
  claim gap.end == layout.size
    or any block: Block { layout.holds(block) and block.offset == gap.end }

  above = layout.nodes[id].above
  prove id == wall or layout.block_at(id).place().end() == gap.start
  prove above == wall or layout.block_at(above).offset == gap.end
}

internal spec fn Layout.touches(self, id: Int, block: Block) -> Bool {
  @holds(block) and (block.place().end() == @hole_at(id).start or block.offset == @hole_at(id).end)
}

// A hole's padding is what's barred to the kind of either block that touches it.
internal proof fn padding_is_barred_to_a_neighbor(layout: Layout, id: Id, byte: Int) {
  require layout.is_valid(), layout.is_in_hole(id, byte)
  claim layout.counts_in(id, :padding, byte) == any block: Block {
    layout.touches(id, block) and layout.counts_in(id, :barred(block.kind), byte)
  }

  node = layout.nodes[id]
  prove every block: Block {
    if layout.touches(id, block) {
      block.id != wall and (block.id == id or block.id == node.above)
    }
  }

  prove id == wall
    or (layout.touches(id, layout.block_at(id))
      and node.low.kinds() == only(layout.block_at(id).kind))
  prove node.above == wall
    or (layout.touches(id, layout.block_at(node.above))
      and node.high.kinds() == only(layout.block_at(node.above).kind))
  open_to_both(layout.hole_at(id), node.low.kinds(), node.high.kinds(), layout.page_size, byte)
}
