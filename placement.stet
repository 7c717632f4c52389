// Chooses which end of a hole a block goes at. Either is legal, so this only affects the padding.

import ./conflicts { Kind, KindSet, only }
import ./hole { Hole, PowerOfTwo, Span, both_ends_are_legal }
import ./layout { Id, Layout, private_hole_is_unbarred }

pub type End = low | high

// The kinds of the blocks on each side of a hole. A set is empty at the edge of the region.
pub data Neighbors { low: KindSet, high: KindSet }

// Returns the offset for a new block, in a hole that has room for it.
pub inline fn choose_offset(
  layout: Layout,
  id: Id,
  kind: Kind,
  size: Size,
  alignment: PowerOfTwo,
  at_low_end: Bool,
) -> Size {
  proved require layout.is_valid() and layout.is_live(id) and layout.conflicts.has(kind)
  proved require 0 < size <= layout.room_at(id, only(kind), alignment)
  claim layout.hole_at(id).allows(only(kind), layout.page_size, alignment, result, size)
  claim if at_low_end {
    result == layout.hole_at(id).usable_span(only(kind), layout.page_size, alignment).start
  }

  // A private hole lies between two blocks of this kind, and has no whole page. Neither end skips a
  // byte and neither neighbor is better, so `choose_end` would find a tie, and take the low end.
  if layout.is_private(id, kind) {
    proof private_hole_is_unbarred(layout, id, kind, alignment)
    return offset_at(:low, layout.private_hole(id), only(kind), layout.page_size, size, alignment)
  }

  gap = layout.hole(id)
  end: End = if at_low_end {
    :low
  } else {
    choose_end(gap, layout.neighbors(id), only(kind), layout.page_size, () => layout.idle_end(id))
  }

  offset_at(end, gap, only(kind), layout.page_size, size, alignment)
}

// Takes the end where separation skips fewer bytes. On a tie it takes the better neighbor, so that
// each kind grows in a run of its own, and then the low end.
//
// But if both ends skip some, two kinds could take the cheaper one from each other forever. So a
// kind that conflicts with itself stays at its own end, and otherwise an idle end comes first.
inline fn choose_end(
  gap: Hole,
  neighbors: Neighbors,
  kinds: KindSet,
  page_size: PowerOfTwo,
  idle_end: fn() -> End?,
) -> End {
  open = gap.open_span(kinds, page_size)
  (low_skip, high_skip) = (open.start - gap.start, gap.end - open.end)
  if low_skip > 0 and high_skip > 0 {
    if neighbors.low == kinds { return :low }
    if neighbors.high == kinds { return :high }
    if idle_end() is some(end) { return end }
  }

  low_cost = (low_skip, strangeness(neighbors.low, kinds))
  high_cost = (high_skip, strangeness(neighbors.high, kinds))
  if low_cost <= high_cost { :low } else { :high }
}

// A block of the same kind is the best neighbor, and the edge of the region is the next best.
inline fn strangeness(neighbor: KindSet, kinds: KindSet) -> Int {
  if neighbor == kinds { 0 } else if neighbor == 0 { 1 } else { 2 }
}

// The legal offset that's nearest to one end of a hole.
inline fn offset_at(
  end: End,
  gap: Hole,
  kinds: KindSet,
  page_size: PowerOfTwo,
  size: Size,
  alignment: PowerOfTwo,
) -> Size {
  require 0 < size <= gap.usable_span(kinds, page_size, alignment).size()
  claim gap.allows(kinds, page_size, alignment, result, size)
  claim if end is :low { result == gap.usable_span(kinds, page_size, alignment).start }

  proof both_ends_are_legal(gap, kinds, page_size, alignment, size)
  end.offset_in(gap.usable_span(kinds, page_size, alignment), size, alignment)
}

// The offset of a block that's pushed against this end of an aligned span.
pub inline fn End.offset_in(self, span: Span, size: Size, alignment: PowerOfTwo) -> Size {
  match self {
    :low => span.start
    :high => span.highest_offset(size, alignment)
  }
}
