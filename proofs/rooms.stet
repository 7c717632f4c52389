// Ties the room around a byte, which is worked out from the blocks, to the room in its hole.

part of pagefence

import ../hole { both_ends_are_legal }
import ../hole_index { is_small }

proof fn place_is_in_small_hole(
  memory: Allocator,
  id: Id,
  kind: Kind,
  offset: Size,
  size: Size,
  alignment: PowerOfTwo,
) {
  spec layout = memory.layout

  require layout.conflicts.has(kind), layout.is_in_hole(id, offset), size > 0
  require is_small(id, layout, only(kind), size, alignment)

  claim memory.is_in_small_hole(Place { kind, offset, size }, alignment)

  room_of_its_hole(memory, id, offset, kind, alignment)

  // Each byte with any room has that of a hole.
  prove every byte: Size {
    memory.room_around(byte, kind, alignment) == 0 or any other: Id {
      memory.room_around(byte, kind, alignment) == layout.room_at(other, only(kind), alignment)
    }
  } by {
    free_byte_is_in_a_hole(memory, byte)
    if memory.is_free(byte) {
      room_of_its_hole(memory, memory.hole_of(byte), byte, kind, alignment)  // It's this hole.
    }
  }

  // And each hole with any room has a byte that shows it, and that's barred if any of them is.
  prove every other: Id {
    layout.room_at(other, only(kind), alignment) == 0 or any byte: Size {
      memory.room_around(byte, kind, alignment) == layout.room_at(other, only(kind), alignment)
        and (memory.is_barred(byte, kind) or not layout.is_partly_barred(other, only(kind)))
    }
  } by {
    gap = layout.hole_at(other)
    if layout.room_at(other, only(kind), alignment) > 0 {
      is_low_barred = gap.open_span(only(kind), layout.page_size).start > gap.start
      byte = if is_low_barred { gap.start } else { gap.end - 1 }
      room_of_its_hole(memory, other, byte, kind, alignment)  // Any of its bytes shows its room.
      barred_in_its_hole(memory, other, kind, byte)
      prove memory.is_barred(byte, kind) or not layout.is_partly_barred(other, only(kind))
    }
  }
}

proof fn room_of_its_hole(
  memory: Allocator,
  id: Id,
  byte: Size,
  kind: Kind,
  alignment: PowerOfTwo,
) {
  spec room = memory.layout.room_at(id, only(kind), alignment)

  require memory.layout.is_in_hole(id, byte), memory.layout.conflicts.has(kind)

  claim memory.room_around(byte, kind, alignment) == room

  hole_lies_between_blocks(memory.layout, id)
  prove every size: Size {
    memory.fits_around(byte, kind, size, alignment) == (0 < size <= room)
  } by {
    if 0 < size <= room {
      room_has_a_position(memory, id, byte, kind, size, alignment)
    } else {
      position_needs_room(memory, id, byte, kind, size, alignment)
    }
  }

  prove range_list(0, memory.region().size + 1)[room] == room
}

proof fn room_has_a_position(
  memory: Allocator,
  id: Id,
  byte: Size,
  kind: Kind,
  size: Size,
  alignment: PowerOfTwo,
) {
  spec layout = memory.layout

  require layout.is_in_hole(id, byte), layout.conflicts.has(kind)
  require 0 < size <= layout.room_at(id, only(kind), alignment)

  claim memory.fits_around(byte, kind, size, alignment)

  offset = layout.hole_at(id).usable_span(only(kind), layout.page_size, alignment).start
  both_ends_are_legal(layout.hole_at(id), only(kind), layout.page_size, alignment, size)
  allowed_place_is_legal(memory, id, kind, offset, size, alignment)
  hole_has_free_bytes(memory, id)
}

proof fn position_needs_room(
  memory: Allocator,
  id: Id,
  byte: Size,
  kind: Kind,
  size: Size,
  alignment: PowerOfTwo,
) {
  spec (layout, gap) = (memory.layout, memory.layout.hole_at(id))
  spec has_room = 0 < size <= layout.room_at(id, only(kind), alignment)

  require layout.is_in_hole(id, byte), layout.conflicts.has(kind)

  claim has_room or not memory.fits_around(byte, kind, size, alignment)

  hole_lies_between_blocks(layout, id)
  prove not memory.is_free(gap.start - 1) and not memory.is_free(gap.end)
  prove every offset in gap.start..gap.end {
    if offset % alignment == 0 and memory.is_legal(Place { kind, offset, size }) { has_room }
  } by {
    legal_among_blocks(layout, Place { kind, offset, size })
    holes_allow_what_is_legal(layout, id, kind, offset, size, alignment)
    no_position_is_missed(gap, only(kind), layout.page_size, alignment, offset, size)
  }
}

proof fn span_starts_at_lowest_place(
  memory: Allocator,
  id: Id,
  kind: Kind,
  offset: Size,
  size: Size,
  alignment: PowerOfTwo,
) {
  spec (layout, gap) = (memory.layout, memory.layout.hole_at(id))
  spec start = gap.usable_span(only(kind), layout.page_size, alignment).start

  require layout.is_in_hole(id, offset), layout.conflicts.has(kind), size > 0

  claim if offset == start {
    memory.is_lowest_in_hole(Place { kind, offset, size }, alignment)
  }

  hole_lies_between_blocks(layout, id)
  prove not memory.is_free(gap.start - 1)
  prove every lower in gap.start..offset {
    if lower % alignment == 0 and memory.is_legal(Place { kind, offset: lower, size }) {
      start <= lower
    }
  } by {
    legal_among_blocks(layout, Place { kind, offset: lower, size })
    holes_allow_what_is_legal(layout, id, kind, lower, size, alignment)
    no_position_is_missed(gap, only(kind), layout.page_size, alignment, lower, size)
  }
}
