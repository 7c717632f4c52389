// A graphics memory allocator that keeps conflicting kinds of resource out of each other's pages.
// It only hands out offsets, and never touches the memory itself.

pub module

import ./conflicts { only }
import ./hole { PowerOfTwo }
import ./hole_index { HoleIndex }
import ./layout { Id, Layout }
import ./placement { Neighbors, choose_offset }

pub type Block = layout.Block
pub type Conflicts = conflicts.Conflicts
pub type Kind = conflicts.Kind
pub type TableError = conflicts.TableError

pub type RegionError = bad_region_size(Int) | bad_page_size(Int)

RegionError is Shown {
  fn text(self) -> Text {
    match self {
      :bad_region_size(size) => "a region has from 0 to 2^56 bytes, and not {size}"
      :bad_page_size(size) => "the page size {size} isn't a power of two"
    }
  }
}

pub type Refusal = no_room | unknown_kind(Int) | bad_size(Int) | bad_alignment(Int)

Refusal is Shown {
  fn text(self) -> Text {
    match self {
      :no_room => "no hole has a legal position for the block"
      :unknown_kind(kind) => "kind {kind} isn't in the table of conflicts"
      :bad_size(size) => "a block has at least one byte, and not {size}"
      :bad_alignment(alignment) => "the alignment {alignment} isn't a power of two"
    }
  }
}

pub data NotAllocated {}

NotAllocated is Shown {
  fn text(self) -> Text { "the block was already freed, or is from another allocator" }
}

// It's unique because a silent copy would hand out the same bytes twice.
pub unique type Allocator { layout: Layout, holes: HoleIndex }

// Manages the offsets from 0 up to `size`. Offset 0 is the start of a page.
pub fn Allocator.new(size: Int, page_size: Int, table: Conflicts) -> Allocator fails RegionError {
  region_size = Size.of(size) else fail :bad_region_size(size)
  page = PowerOfTwo.of(page_size) else fail :bad_page_size(page_size)
  region = Layout.new(region_size, page, table)
  holes = HoleIndex.new(page, table, proof_only(region.hole_at(0)))
  Allocator { layout: region, holes }
}

// Places a block at a multiple of `alignment`, in pages that hold no kind that it conflicts with.
pub fn Allocator.allocate(edit self, kind: Int, size: Int, alignment: Int = 1) -> Block
    fails Refusal {
  if not @layout.conflicts.has(kind) { fail :unknown_kind(kind) }
  if size < 1 { fail :bad_size(size) }
  step = PowerOfTwo.of(alignment) else fail :bad_alignment(alignment)
  if size > @layout.free_bytes { fail :no_room }

  id = @holes.find(@layout, kind, size, step) else fail :no_room
  if @layout.is_private(id, kind) {
    alike = Neighbors { low: only(kind), high: only(kind) }
    offset =
      choose_offset(@layout.private_hole(id), alike, only(kind), @layout.page_size, size, step)
    (block, cut) = @layout.insert_private(id, kind, offset, size)
    @holes.split_private(cut, kind)
    return block
  }

  chosen = @layout.hole(id)
  offset = choose_offset(chosen, @layout.neighbors(id), only(kind), @layout.page_size, size, step)
  (block, cut) = @layout.insert(id, kind, offset, size, edit @holes)
  @holes.split(cut)
  block
}

// Frees a block, along with any padding that only it required.
pub fn Allocator.free(edit self, block: Block) fails NotAllocated {
  if not @layout.has(block) { fail NotAllocated {} }
  if @layout.is_private_around(block) {
    return @holes.merge_private(@layout.remove_private(block), block.kind)
  }

  cut = @layout.remove(block, edit @holes)
  @holes.merge(cut)
}

// The bytes that are in no block, including padding.
pub fn Allocator.free_bytes(self) -> Size { @layout.free_bytes }

// The bytes lost to separation: the free bytes that a block on either side of their hole is barred
// from. Kinds that may share the page can still be placed there.
pub fn Allocator.padding(self) -> Size { @layout.padding }

// The free bytes that this kind is barred from. Unlike `padding`, it looks at every hole.
pub fn Allocator.padding_for(self, kind: Int) -> Size fails Refusal {
  if not @layout.conflicts.has(kind) { fail :unknown_kind(kind) }

  var total = 0
  for at in 0..@layout.id_count() {
    id = Id(at)
    if @layout.has_hole(id) {
      total += @layout.hole(id).barred_bytes(only(kind), @layout.page_size)
    }
  }

  total
}
