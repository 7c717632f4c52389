// What makes a Layout valid.

part of layout

// The id of no node.
const nobody = -1

// The block that's below this id's hole.
spec fn Layout.place_of(self, id: Int) -> Place {
  require 0 <= id < @nodes.size

  node = @nodes[id]
  offset = if node.below < @nodes.size { @nodes[node.below].high.offset() } else { 0 }
  Place { kind: node.low.side(), offset, size: node.low.offset() - offset }
}

pub spec fn Layout.is_inside(self, id: Int, place: Place) -> Bool {
  @is_live(id) and @nodes[id].low.offset() <= place.offset < place.end() <= @nodes[id].high.offset()
}

spec fn Layout.has_valid_table(self) -> Bool {
  @barred_by[no_kind] == 0
    and every kind in 0..@conflicts.kind_count { @barred_by[kind] == @conflicts.barred_by(kind) }
}

// The two nodes name each other, and agree about the block between their holes.
spec fn Layout.are_linked(self, low: Int, high: Int) -> Bool {
  @is_live(low)
    and @is_live(high)
    and @nodes[low].above == high
    and @nodes[high].below == low
    and @nodes[low].high.side() == @nodes[high].low.side()
    and if high == wall {
      @nodes[low].high.offset() == @size
    } else {
      @nodes[low].high.offset() < @nodes[high].low.offset()
    }
}

spec fn Layout.is_vacant(self, id: Int) -> Bool { 0 <= id < @nodes.size and not @is_live(id) }

spec fn Layout.has_valid_ring(self) -> Bool {
  0 < @nodes.size <= size_index.max_id + 1
    and @bars.size == (if @conflicts.mixes() { @nodes.size } else { 0 })
    and @nodes[wall].serial == no_serial
    and @nodes[wall].low.offset() == 0
    and @nodes[wall].low.side() == no_kind
    and (every node in @nodes { no_serial <= node.serial <= @last_serial })
    and @has_valid_links()
    and @is_in_order()
    and @has_valid_vacancies()
}

spec fn Layout.has_valid_links(self) -> Bool {
  every id, node in @nodes {
    if @is_live(id) {
      @are_linked(id, node.above)
        and @are_linked(node.below, id)
        and node.low.offset() <= node.high.offset() <= @size
        and (id == wall or node.low.side() < @conflicts.kind_count)
    }
  }
}

// No node lies between another and the one that's linked above it.
spec fn Layout.is_in_order(self) -> Bool {
  every a, low in @nodes {
    every b, high in @nodes {
      if @is_live(a) and @is_live(b) and a != b and low.low.offset() <= high.low.offset() {
        wall < low.above < @nodes.size and @nodes[low.above].low.offset() <= high.low.offset()
      }
    }
  }
}

// The list of vacant nodes has no live one, and none twice.
spec fn Layout.has_valid_vacancies(self) -> Bool {
  (@first_vacant == wall or @is_vacant(@first_vacant)) and every a, node in @nodes {
    if @is_vacant(a) and node.below != wall {
      @is_vacant(node.below)
        and node.below != @first_vacant
        and every b, other in @nodes { a == b or @is_live(b) or other.below != node.below }
    }
  }
}

// The block just above a hole shares no page with any block below the hole that it conflicts with.
spec fn Layout.is_separated(self) -> Bool {
  every a, low in @nodes {
    every b, high in @nodes {
      if @is_live(a)
          and @is_live(b)
          and low.low.offset() <= high.low.offset()
          and high.high.side() != no_kind
          and @conflicts.separates(low.low.side(), high.high.side()) {
        page_of(low.low.offset() - 1, @page_size) < page_of(high.high.offset(), @page_size)
      }
    }
  }
}

spec fn starts_page(offset: Int, page_size: Int) -> Bool {
  page_of(offset - 1, page_size) < page_of(offset, page_size)
}

// What's barred at an edge: by its own block, and by those behind that in the same page.
spec fn passed_on(
  barred_by: [KindSet; 128],
  page_size: Int,
  edge: Edge,
  edge_behind: Edge,
  bars_behind: KindSet,
) -> KindSet {
  if starts_page(edge.offset(), page_size) or edge.side() == no_kind { return 0 }
  if page_of(edge.offset(), page_size) != page_of(edge_behind.offset(), page_size) {
    return barred_by[edge.side()]
  }

  barred_by[edge.side()] | bars_behind
}

// Each hole's bars follow from those of the holes beside it. The low bars of `low_gap` and the high
// bars of `high_gap` may be out of date, unless they're at the wall.
spec fn Layout.has_valid_bars(self, low_gap: Int, high_gap: Int) -> Bool {
  not @conflicts.mixes()
    or (@bars.size == @nodes.size and every id, node in @nodes {
      if @is_live(id) {
        node.below < @nodes.size
          and node.above < @nodes.size
          and ((id == low_gap and id != wall)
            or @bars[id].low == passed_on(
              @barred_by,
              @page_size,
              node.low,
              @nodes[node.below].low,
              @bars[node.below].low,
            ))
          and ((id == high_gap and node.above != wall)
            or @bars[id].high == passed_on(
              @barred_by,
              @page_size,
              node.high,
              @nodes[node.above].high,
              @bars[node.above].high,
            ))
      }
    })
}

spec fn Layout.differs_only_in_bars(self, before: Layout) -> Bool {
  @bars.size == before.bars.size
    and identical(self, Layout { ..before, bars: @bars, padding: @padding })
}

// Whether a hole is that of `below`, or lies between that one and the block of `above`.
spec fn Layout.is_between(self, id: Int, below: Int, above: Int) -> Bool {
  @is_live(id)
    and @is_live(below)
    and @is_live(above)
    and @nodes[below].low.offset() <= @nodes[id].low.offset()
    and (above == wall or @nodes[id].low.offset() < @nodes[above].low.offset())
}

// Whether only the bars of the holes beyond two nodes have changed, and the padding with them.
spec fn Layout.has_spread(self, before: Layout, below: Int, above: Int) -> Bool {
  @differs_only_in_bars(before)
    and @has_kept_counts(before)
    and every id, bars in @bars { bars == before.bars[id] or not @is_between(id, below, above) }
}

// Whether an index knows of every hole beyond two nodes.
spec fn Layout.is_followed_by(self, index: HoleIndex, below: Int, above: Int) -> Bool {
  every id in 0..@nodes.size {
    if @is_live(id) and not @is_between(id, below, above) {
      id < index.holes.size and index.knows(id, @hole_at(id))
    }
  }
}

spec fn Layout.has_told_only_beyond(
  self,
  index: HoleIndex,
  before: HoleIndex,
  below: Int,
  above: Int,
) -> Bool {
  index.page_size == before.page_size
    and index.table == before.table
    and index.holes.size == before.holes.size
    and every id, gap in index.holes {
      gap == before.holes[id] or (@is_live(id) and not @is_between(id, below, above))
    }
}

// Whether a block has been linked in above `below`, and no bars have changed.
spec fn Layout.has_linked(self, before: Layout, below: Id, block: Block) -> Bool {
  before.is_live(below)
    and not before.is_live(block.id)
    and @is_live(block.id)
    and @nodes.size == max(before.nodes.size, block.id + 1)
    and block.id <= before.nodes.size
    and @barred_by == before.barred_by
    and @padding == before.padding
    and before.bars.is_prefix_of(@bars)
    and @nodes[block.id] == Node {
      ..before.nodes[below],
      low: Edge.new(min(block.offset + block.size, @size), block.kind),
      serial: block.serial,
      below,
    }
    and every id, node in before.nodes {
      if before.is_live(id) {
        @nodes[id] == Node {
          ..node,
          high: if id == below { Edge.new(block.offset, block.kind) } else { node.high },
          above: if id == below { block.id } else { node.above },
          below: if id == before.nodes[below].above { block.id } else { node.below },
        }
      } else {
        id == block.id or not @is_live(id)
      }
    }
}

// Whether a block has been taken out of the ring, and no bars have changed.
spec fn Layout.has_unlinked(self, before: Layout, block: Block) -> Bool {
  before.is_live(block.id)
    and not @is_live(block.id)
    and @nodes.size == before.nodes.size
    and @barred_by == before.barred_by
    and @padding == before.padding
    and @bars == before.bars
    and every id, node in before.nodes {
      gone = before.nodes[block.id]
      id == block.id
        or @nodes[id] == Node {
          ..node,
          high: if id == gone.below { gone.high } else { node.high },
          above: if id == gone.below { gone.above } else { node.above },
          below: if id == gone.above { gone.below } else { node.below },
        }
    }
}

proof fn linking_keeps_the_ring(before: Layout, after: Layout, below: Id, block: Block) {
  require before.has_valid_ring(), before.is_separated(), before.conflicts.has(block.kind)
  require before.is_inside(below, block.place()), before.is_legal(block.place())
  require after.has_linked(before, below, block), after.has_same_region(before)
  claim after.is_in_order() and after.has_valid_links()
  claim after.is_separated()
  claim every other: Block {
    after.holds(other) == (before.holds(other) or other == block)
  }

  prove every id in 1..before.nodes.size {
    not before.is_live(id) or after.place_of(id) == before.place_of(id)
  }

  prove after.place_of(block.id) == block.place()
  prove every id, node in before.nodes {
    if before.is_live(id)
        and node.above != wall
        and before.conflicts.separates(block.kind, node.high.side())
        and before.nodes[below].low.offset() <= node.low.offset() {
      page_of(block.offset + block.size - 1, before.page_size)
        < page_of(node.high.offset(), before.page_size)
    }
  } by {
    prove not before.place_of(node.above).clashes(block.place(), before.conflicts, before.page_size)
  }

  prove every id, node in before.nodes {
    if before.is_live(id)
        and before.conflicts.separates(node.low.side(), block.kind)
        and node.low.offset() <= block.offset {
      page_of(node.low.offset() - 1, before.page_size) < page_of(block.offset, before.page_size)
    }
  }
}

proof fn linking_keeps_other_bars(
  before: Layout,
  linked: Layout,
  after: Layout,
  below: Id,
  block: Block,
) {
  spec (low, high) = (after.nodes[below], after.nodes[block.id])

  require before.has_valid_ring(), before.has_valid_bars(nobody, nobody), before.conflicts.mixes()
  require linked.has_valid_ring(),
    linked.has_linked(before, below, block),
    linked.has_same_region(before)
  require after.differs_only_in_bars(linked)
  require every id, bars in before.bars { id == below or id == block.id or after.bars[id] == bars }
  require after.bars[below].low == before.bars[below].low,
    after.bars[block.id].high == before.bars[below].high
  require after.bars[block.id].low
    == passed_on(after.barred_by, after.page_size, high.low, low.low, after.bars[below].low)
  require after.bars[below].high
    == passed_on(after.barred_by, after.page_size, low.high, high.high, after.bars[block.id].high)

  claim after.has_valid_bars(high.above, low.below)
}

proof fn unlinking_keeps_other_bars(before: Layout, after: Layout, block: Block) {
  spec gone = before.nodes[block.id]

  require before.has_valid_ring(), before.has_valid_bars(nobody, nobody), before.conflicts.mixes()
  require before.holds(block), after.has_same_region(before)
  require Layout { ..after, bars: before.bars, padding: before.padding }.has_unlinked(before, block)
  require after.bars == before.bars.with_item_at(gone.below, Bars {
    ..before.bars[gone.below],
    high: before.bars[block.id].high,
  })

  claim after.has_valid_bars(gone.above, after.nodes[gone.below].below)
}
