// Adds and removes blocks, and keeps a layout and the index of its holes in step.
//
// Each change has a shortcut for a private hole, which `Layout.is_private` defines. It gives the
// same result without the bars, the padding and the other kinds' views. Most holes are private, so
// the second path is there for speed, as are the `_private` methods that it calls.

import ./conflicts { Kind }
import ./hole_index { HoleIndex }
import ./layout { Block, Id, Layout, replacement_fits }
import ./rules { Place }

pub spec fn are_in_step(layout: Layout, holes: HoleIndex) -> Bool {
  layout.is_valid() and layout.has_exact_counts() and holes.is_up_to_date(layout)
}

// Puts a block at a legal offset, in the hole that has this id.
pub inline fn add_block(
  edit layout: Layout,
  edit holes: HoleIndex,
  id: Id,
  kind: Kind,
  offset: Size,
  size: Size,
) -> Block {
  spec place = Place { kind, offset, size }

  proved require are_in_step(layout, holes) and layout.conflicts.has(kind)
  proved require layout.is_inside(id, place) and layout.is_legal(place)
  claim are_in_step(layout, holes)
  claim layout.has_gained(old layout, result) and result.place() == place

  if layout.is_private(id, kind) {
    (block, cut) = layout.insert_private(id, kind, offset, size)
    holes.split_private(cut, kind)
    return block
  }

  (block, cut) = layout.insert(id, kind, offset, size, edit holes)
  holes.split(cut)
  block
}

// Takes a block out, and returns the id of the hole that it leaves.
pub inline fn remove_block(edit layout: Layout, edit holes: HoleIndex, block: Block) -> Id {
  proved require are_in_step(layout, holes) and layout.holds(block)
  claim are_in_step(layout, holes)
  claim layout.has_lost(old layout, block) and layout.is_inside(result, block.place())

  if layout.is_private_around(block) {
    cut = layout.remove_private(block)
    holes.merge_private(cut, block.kind)
    return cut.low_id
  }

  cut = layout.remove(block, edit holes)
  holes.merge(cut)
  cut.low_id
}

// Takes a block out, and puts one of this size at its offset.
pub fn replace_block(
  edit layout: Layout,
  edit holes: HoleIndex,
  block: Block,
  size: Size,
) -> Block {
  spec before = old layout
  spec wanted = Place { ..block.place(), size }

  proved require are_in_step(layout, holes)
  proved require layout.holds(block) and layout.is_legal_without(block, wanted)
  claim are_in_step(layout, holes)
  claim layout.has_same_region(before) and result.place() == wanted
  claim not before.has_issued(result)
  claim every other: Block { layout.has_issued(other) or not before.has_issued(other) }
  claim every other: Block {
    layout.holds(other) == (other == result or (before.holds(other) and other != block))
  }

  id = remove_block(edit layout, edit holes, block)

  // The place that was checked with the block still there is legal, and in this hole.
  proof replacement_fits(before, layout, block, id, wanted)
  add_block(edit layout, edit holes, id, block.kind, block.offset, size)
}
