// The allocator without any of its tuning. The real one has to give the very same answers, so
// change this folder first if a block is to be placed differently. It only takes valid arguments.

import /conflicts { Conflicts, Kind, only }
import ./hole { PowerOfTwo }
import ./hole_index { HoleIndex }
import ./layout { Block, Layout }
import ./placement { choose_offset }

pub type PlainBlock = Block

pub type PlainAllocator { layout: Layout, holes: HoleIndex }

pub fn PlainAllocator.new(size: Size, page_size: PowerOfTwo, table: Conflicts) -> PlainAllocator {
  PlainAllocator { layout: Layout.new(size, page_size, table), holes: HoleIndex.new(page_size) }
}

pub fn PlainAllocator.allocate(
  edit self,
  kind: Kind,
  size: Int,
  step: PowerOfTwo,
  at_low_end: Bool = false,
) -> Block? {
  if size > @layout.free_bytes { return none }

  id = try @holes.find(@layout, kind, size, step)
  chosen = @layout.hole(id)
  (neighbors, serials) = (@layout.neighbors(id), @layout.serials(id))
  offset = if at_low_end {
    chosen.usable_span(only(kind), @layout.page_size, step).start
  } else {
    choose_offset(chosen, neighbors, serials, only(kind), @layout.page_size, size, step)
  }

  @layout.insert(id, kind, offset, size, (changed, gap) => @holes.update(changed, gap))
}

// Returns false if the block isn't here.
pub fn PlainAllocator.free(edit self, block: Block) -> Bool {
  if not @layout.has(block) { return false }
  @layout.remove(block, (changed, gap) => @holes.update(changed, gap))
  true
}

pub fn PlainAllocator.free_bytes(self) -> Size { @layout.free_bytes }

pub fn PlainAllocator.padding(self) -> Size { @layout.padding }

pub fn PlainAllocator.padding_for(self, kind: Kind) -> Size {
  var total = 0
  @layout.each_hole((_, gap) => { total += gap.barred_bytes(only(kind), @layout.page_size) })
  total
}
