// The arithmetic of one hole: which of its bytes a kind may use, and where a block can go in them.

import /conflicts { KindSet }

pub type PowerOfTwo = Int where it > 0 and it.is_power_of_two()

// The free bytes between two blocks. Only its first and last pages can be shared with a block, so
// two sets say all that its neighbors forbid.
pub data Hole {
  start: Size,
  end: Size,
  // The kinds that must keep off any page that has bytes below `start`.
  barred_low: KindSet,
  // The kinds that must keep off any page that has bytes from `end` up.
  barred_high: KindSet,
}

pub fn Hole.size(self) -> Size { @end - @start }

// The offsets from `start` up to `end`. It's empty if they're equal or crossed.
pub data Span { start: Int, end: Int }

pub fn Span.size(self) -> Size { max(@end - @start, 0) }

// The part of the hole that's open to all of these kinds, from its first aligned offset on. A block
// fits exactly when it's no larger than this span, which is what lets an index compare sizes alone.
pub fn Hole.usable_span(
  self,
  kinds: KindSet,
  page_size: PowerOfTwo,
  alignment: PowerOfTwo = 1,
) -> Span {
  step = if (@barred_low & kinds) != 0 { max(page_size, alignment) } else { alignment }
  end = if (@barred_high & kinds) != 0 { align_down(@end, page_size) } else { @end }
  Span { start: align_up(@start, step), end }
}

// How many of the hole's bytes are closed to at least one of these kinds.
pub fn Hole.barred_bytes(self, kinds: KindSet, page_size: PowerOfTwo) -> Size {
  @size() - @usable_span(kinds, page_size).size()
}

// The offset of a block that's pushed against the end of a span.
pub fn Span.highest_offset(self, size: Size, alignment: PowerOfTwo) -> Size {
  require size <= @end

  align_down(@end - size, alignment)
}

// These mask, since a division by a number that isn't a constant is far slower.
fn align_down(offset: Int, step: PowerOfTwo) -> Int {
  require offset >= 0

  offset & ~(step - 1)
}

fn align_up(offset: Size, step: PowerOfTwo) -> Int { align_down(offset + (step - 1), step) }
