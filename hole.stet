// The arithmetic of one hole: which of its bytes a kind may use, and where a block can go in them.

part proofs/hole

import ./conflicts { Kind, KindSet, max_kinds, only }
import ./rules { page_by_mask, page_of }

pub type PowerOfTwo = Int where 0 < it <= 1 << 62 and it.is_power_of_two()

// The free bytes between two blocks. Only its first and last pages can be shared with a block, so
// two sets say all that its neighbors forbid.
pub data Hole {
  start: Size,
  end: Size,
  // The kinds that must keep off any page that has bytes below `start`.
  barred_low: KindSet,
  // The kinds that must keep off any page that has bytes from `end` up.
  barred_high: KindSet,
}

pub fn Hole.size(self) -> Size { @end - @start }

// The offsets from `start` up to `end`. It's empty if they're equal or crossed.
pub data Span { start: Bound, end: Size }

// Rounding an offset up can take it far beyond any region.
type Bound = Int where 0 <= it <= 1 << 62

pub fn Span.size(self) -> Size { max(@end - @start, 0) }

// The part from the first aligned offset on.
pub inline fn Span.aligned(self, alignment: PowerOfTwo) -> Span {
  Span { start: align_up(@start, alignment), end: @end }
}

// The size of that part, or 0 or less if there's none.
pub inline fn Span.extent(self, alignment: PowerOfTwo) -> Int {
  claim max(result, 0) == @aligned(alignment).size()

  @end - align_up(@start, alignment)
}

// The part of the hole that's open to all of these kinds, from its first aligned offset on. A block
// fits exactly when it's no larger than this span, which is what lets an index compare sizes alone.
pub inline fn Hole.usable_span(
  self,
  kinds: KindSet,
  page_size: PowerOfTwo,
  alignment: PowerOfTwo = 1,
) -> Span {
  @open_span(kinds, page_size).aligned(alignment)
}

// The size of the usable span.
pub spec fn Hole.room(self, kinds: KindSet, page_size: PowerOfTwo, alignment: PowerOfTwo) -> Int {
  opaque

  claim 0 <= result <= max(@end - @start, 0)

  @usable_span(kinds, page_size, alignment).size()
}

// The part of the hole that's open to all of these kinds.
pub inline fn Hole.open_span(self, kinds: KindSet, page_size: PowerOfTwo) -> Span {
  start = if (@barred_low & kinds) != 0 { align_up(@start, page_size) } else { @start }
  end = if (@barred_high & kinds) != 0 { align_down(@end, page_size) } else { @end }
  Span { start, end }
}

// How many of the hole's bytes are closed to at least one of these kinds.
pub inline fn Hole.barred_bytes(self, kinds: KindSet, page_size: PowerOfTwo) -> Size {
  @size() - @open_span(kinds, page_size).size()
}

// Whether a block of these kinds can go at one end or the other without skipping to a new page.
pub inline fn Hole.has_open_end(self, kinds: KindSet, page_size: PowerOfTwo) -> Bool {
  (@barred_low & @barred_high & kinds) == 0
    or (@start & (page_size - 1)) == 0
    or (@end & (page_size - 1)) == 0
}

// The offset of a block that's pushed against the end of a span.
pub fn Span.highest_offset(self, size: Size, alignment: PowerOfTwo) -> Size {
  require size <= @end

  align_down(@end - size, alignment)
}

// These mask, since a division by a number that isn't a constant is far slower.
inline fn align_down(offset: Int, step: PowerOfTwo) -> Int {
  require offset >= 0
  claim result % step == 0 and result <= offset < result + step

  offset & ~(step - 1)
}

inline fn align_up(offset: Bound, step: PowerOfTwo) -> Int {
  claim result % step == 0 and result - step < offset <= result

  (offset + (step - 1)) & ~(step - 1)
}

// Whether a block may lie at this offset, worked out from the first and last pages that it touches.
pub spec fn Hole.allows(
  self,
  kinds: KindSet,
  page_size: PowerOfTwo,
  alignment: PowerOfTwo,
  offset: Int,
  size: Int,
) -> Bool {
  first_page = offset / page_size
  last_page = (offset + size - 1) / page_size
  @start <= offset
    and offset + size <= @end
    and offset % alignment == 0
    and ((@barred_low & kinds) == 0 or first_page * page_size >= @start)
    and ((@barred_high & kinds) == 0 or (last_page + 1) * page_size <= @end)
}

// If a block is no larger than the usable span, then it's legal at either end.
pub proof fn both_ends_are_legal(
  hole: Hole,
  kinds: KindSet,
  page_size: PowerOfTwo,
  alignment: PowerOfTwo,
  size: Size,
) {
  spec span = hole.usable_span(kinds, page_size, alignment)

  require 0 < size <= span.size()

  claim hole.allows(kinds, page_size, alignment, span.start, size)
  claim hole.allows(kinds, page_size, alignment, span.highest_offset(size, alignment), size)
}

// If a block is legal anywhere in a hole, then it's no larger than the usable span, and not below
// it.
pub proof fn no_position_is_missed(
  hole: Hole,
  kinds: KindSet,
  page_size: PowerOfTwo,
  alignment: PowerOfTwo,
  offset: Size,
  size: Size,
) {
  require size > 0, hole.allows(kinds, page_size, alignment, offset, size)
  claim size <= hole.usable_span(kinds, page_size, alignment).size()
  claim hole.usable_span(kinds, page_size, alignment).start <= offset
}
