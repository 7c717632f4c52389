// Chooses which end of a hole a block goes at. Either is legal, so this only affects the padding.

import ./conflicts { KindSet }
import ./hole { Hole, PowerOfTwo, both_ends_are_legal }

// The kinds of the blocks on each side of a hole. A set is empty at the edge of the region.
pub data Neighbors { low: KindSet, high: KindSet }

// Takes the end where separation skips fewer bytes. On a tie it takes the better neighbor, so that
// each kind grows in a run of its own, and then the low end.
pub inline fn choose_offset(
  gap: Hole,
  neighbors: Neighbors,
  kinds: KindSet,
  page_size: PowerOfTwo,
  size: Size,
  alignment: PowerOfTwo,
) -> Size {
  require 0 < size <= gap.usable_span(kinds, page_size, alignment).size()
  claim gap.allows(kinds, page_size, alignment, result, size)

  open = gap.open_span(kinds, page_size)
  low_cost = (open.start - gap.start, strangeness(neighbors.low, kinds))
  high_cost = (gap.end - open.end, strangeness(neighbors.high, kinds))

  span = gap.usable_span(kinds, page_size, alignment)
  proof both_ends_are_legal(gap, kinds, page_size, alignment, size)
  if low_cost <= high_cost { span.start } else { span.highest_offset(size, alignment) }
}

// A block of the same kind is the best neighbor, and the edge of the region is the next best.
inline fn strangeness(neighbor: KindSet, kinds: KindSet) -> Int {
  if neighbor == kinds { 0 } else if neighbor == 0 { 1 } else { 2 }
}
