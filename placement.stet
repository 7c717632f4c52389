// Chooses which end of a hole a block goes at. Either is legal, so this only affects the padding.

import ./conflicts { Kind, KindSet, only }
import ./hole { Hole, PowerOfTwo, Span, both_ends_are_legal }
import ./layout { Id, Layout, private_hole_is_unbarred }

pub type End = low | high

// The kinds of the blocks on each side of a hole. A set is empty at the edge of the region.
pub data Neighbors { low: KindSet, high: KindSet }

// The serial numbers of the two blocks on each side of a hole, the nearest first. A newer block has
// a higher one, and the edge of the region counts as older than any block.
pub data Serials { low: [Int; 2], high: [Int; 2] }

// Returns the offset for a new block, in a hole that has room for it.
pub inline fn choose_offset(
  layout: Layout,
  id: Id,
  kind: Kind,
  size: Size,
  alignment: PowerOfTwo,
  at_low_end: Bool,
) -> Size {
  proved require layout.is_valid() and layout.is_live(id) and layout.conflicts.has(kind)
  proved require 0 < size <= layout.room_at(id, only(kind), alignment)
  claim layout.hole_at(id).allows(only(kind), layout.page_size, alignment, result, size)
  claim if at_low_end {
    result == layout.hole_at(id).usable_span(only(kind), layout.page_size, alignment).start
  }

  // A private hole lies between two blocks of this kind, and has no whole page. Neither end skips a
  // byte and neither neighbor is better, so `choose_end` would find a tie, and take the low end.
  if layout.is_private(id, kind) {
    proof private_hole_is_unbarred(layout, id, kind, alignment)
    return offset_at(:low, layout.private_hole(id), only(kind), layout.page_size, size, alignment)
  }

  gap = layout.hole(id)
  end: End = if at_low_end {
    :low
  } else {
    choose_end(gap, layout.neighbors(id), only(kind), layout.page_size, () => layout.serials(id))
  }

  offset_at(end, gap, only(kind), layout.page_size, size, alignment)
}

// Takes the end where separation skips fewer bytes. On a tie it takes the better neighbor, so that
// each kind grows in a run of its own, and then the low end.
//
// The serials come as a closure because they're in three more nodes, which may not be in the cache,
// and only a block that needs padding at both ends has any use for them.
inline fn choose_end(
  gap: Hole,
  neighbors: Neighbors,
  kinds: KindSet,
  page_size: PowerOfTwo,
  serials: fn() -> Serials,
) -> End {
  open = gap.open_span(kinds, page_size)
  (low_skip, high_skip) = (open.start - gap.start, gap.end - open.end)
  (low, high) = (Neighbor.of(neighbors.low, kinds), Neighbor.of(neighbors.high, kinds))

  // If both ends skip some, two kinds could take the cheaper one from each other forever.
  if low_skip > 0 and high_skip > 0 {
    // Only a kind that conflicts with itself is barred beside its own kind, since no other block
    // that bars it could be in that neighbor's page. It needs a new page wherever it goes, so it
    // stays at its own end, and leaves the other to a kind that can pack.
    if low is :own_kind { return :low }
    if high is :own_kind { return :high }
    if idle_end(serials()) is some(end) { return end }
  }

  if (low_skip, Int(low)) <= (high_skip, Int(high)) { :low } else { :high }
}

// What a new block would have beside it, from the best to the worst.
type Neighbor = own_kind | edge_of_region | other_kind

inline fn Neighbor.of(beside: KindSet, kinds: KindSet) -> Neighbor {
  if beside == kinds { :own_kind } else if beside == 0 { :edge_of_region } else { :other_kind }
}

// An end is idle if its neighbor is older than both of the blocks nearest the other end. Nothing
// has been growing there, so a kind that moves to it can have it to itself.
inline fn idle_end(serials: Serials) -> End? {
  Serials { low, high } = serials
  if low[0] < min(high[0], high[1]) { return End.low }
  if high[0] < min(low[0], low[1]) { return End.high }
  none
}

// The legal offset that's nearest to one end of a hole.
inline fn offset_at(
  end: End,
  gap: Hole,
  kinds: KindSet,
  page_size: PowerOfTwo,
  size: Size,
  alignment: PowerOfTwo,
) -> Size {
  require 0 < size <= gap.usable_span(kinds, page_size, alignment).size()
  claim gap.allows(kinds, page_size, alignment, result, size)
  claim if end is :low { result == gap.usable_span(kinds, page_size, alignment).start }

  proof both_ends_are_legal(gap, kinds, page_size, alignment, size)
  end.offset_in(gap.usable_span(kinds, page_size, alignment), size, alignment)
}

// The offset of a block that's pushed against this end of an aligned span.
pub inline fn End.offset_in(self, span: Span, size: Size, alignment: PowerOfTwo) -> Size {
  match self {
    :low => span.start
    :high => span.highest_offset(size, alignment)
  }
}
