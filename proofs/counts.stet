// The totals that a Layout's running counts stand for.

part of layout

spec fn Layout.free_at(self, id: Int) -> Int { @hole_at(id).end - @hole_at(id).start }

// The bytes of a hole that are closed to at least one of these kinds.
pub spec fn Layout.barred_at(self, id: Int, kinds: KindSet) -> Int {
  if @free_at(id) <= 0 { return 0 }
  @free_at(id) - @hole_at(id).open_span(kinds, @page_size).size()
}

spec fn Layout.kinds_beside(self, id: Int) -> KindSet {
  if @is_live(id) { @nodes[id].low.kinds() | @nodes[id].high.kinds() } else { 0 }
}

spec fn Layout.padding_at(self, id: Int) -> Int { @barred_at(id, @kinds_beside(id)) }

// The totals over the holes whose ids are below `count`.
spec fn Layout.free_below(self, count: Int) -> Int {
  if count <= 0 { 0 } else { @free_below(count - 1) + @free_at(count - 1) }
}

spec fn Layout.padding_below(self, count: Int) -> Int {
  if count <= 0 { 0 } else { @padding_below(count - 1) + @padding_at(count - 1) }
}

internal spec fn Layout.barred_below(self, count: Int, kind: Kind) -> Int {
  if count <= 0 {
    0
  } else {
    @barred_below(count - 1, kind) + @barred_at(count - 1, only(kind))
  }
}

// Whether every hole but two is as it was.
spec fn Layout.has_same_holes(self, before: Layout, a: Int, b: Int) -> Bool {
  @page_size == before.page_size
    and before.nodes.size <= @nodes.size
    and every id in 0..@nodes.size {
      id == a
        or id == b
        or (@hole_at(id) == before.hole_at(id) and @kinds_beside(id) == before.kinds_beside(id))
    }
}

// Whether each count has changed by just as much as its total has.
spec fn Layout.has_kept_counts(self, before: Layout) -> Bool {
  @free_bytes - @free_below(@nodes.size) == before.free_bytes - before.free_below(before.nodes.size)
    and @padding - @padding_below(@nodes.size)
      == before.padding - before.padding_below(before.nodes.size)
}

// If only two holes change, then the totals change as those do.
proof fn totals_follow(before: Layout, after: Layout, a: Int, b: Int) {
  require after.has_same_holes(before, a, b), 0 <= a < after.nodes.size, 0 <= b < after.nodes.size
  claim after.free_below(after.nodes.size) - before.free_below(before.nodes.size)
    == after.free_at(a)
      - before.free_at(a)
      + if a == b { 0 } else { after.free_at(b) - before.free_at(b) }
  claim after.padding_below(after.nodes.size) - before.padding_below(before.nodes.size)
    == after.padding_at(a)
      - before.padding_at(a)
      + if a == b { 0 } else { after.padding_at(b) - before.padding_at(b) }

  partial_totals_follow(before, after, a, b, after.nodes.size)
}

proof fn partial_totals_follow(before: Layout, after: Layout, a: Int, b: Int, count: Int) {
  spec old_count = min(count, before.nodes.size)

  require after.has_same_holes(before, a, b), 0 <= a, 0 <= b, 0 <= count <= after.nodes.size

  claim after.free_below(count) - before.free_below(old_count)
    == (if a < count { after.free_at(a) - before.free_at(a) } else { 0 })
      + (if a != b and b < count { after.free_at(b) - before.free_at(b) } else { 0 })
  claim after.padding_below(count) - before.padding_below(old_count)
    == (if a < count { after.padding_at(a) - before.padding_at(a) } else { 0 })
      + (if a != b and b < count { after.padding_at(b) - before.padding_at(b) } else { 0 })

  if count > 0 { partial_totals_follow(before, after, a, b, count - 1) }
}

proof fn no_padding_among_own_kind(layout: Layout, id: Id, kind: Kind) {
  require layout.has_valid_table(), layout.is_live(id), layout.conflicts.has(kind)
  require layout.nodes[id].low.side() == kind, layout.nodes[id].high.side() == kind
  require not layout.conflicts.mixes(), not layout.conflicts.separates(kind, kind)
  claim layout.padding_at(id) == 0

  prove layout.kinds_beside(id) == only(kind)
  prove (layout.conflicts.barred_by(kind) & only(kind)) == 0
}

// No hole is larger than the count of free bytes.
internal proof fn room_is_free(layout: Layout, id: Id) {
  require layout.is_valid(), layout.has_exact_counts(), layout.is_live(id)
  claim layout.hole_at(id).end - layout.hole_at(id).start <= layout.free_bytes

  prove every count in 0..=layout.nodes.size {
    layout.free_below(count) >= if id < count { layout.free_at(id) } else { 0 }
  }
}
