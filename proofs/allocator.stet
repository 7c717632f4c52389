// Ties the places that are legal among an allocator's blocks to the room in its holes.

part of pagefence

import ../hole { no_position_is_missed, open_byte_is_allowed }
import ../layout {
  byte_has_one_hole, hole_lies_between_blocks, holes_allow_what_is_legal, legal_among_blocks,
  padding_is_barred_to_a_neighbor, room_is_free, totals_count_bytes,
}

proof fn allowed_place_is_legal(
  memory: Allocator,
  id: Id,
  kind: Kind,
  offset: Size,
  size: Size,
  alignment: PowerOfTwo,
) {
  spec (layout, place) = (memory.layout, Place { kind, offset, size })

  require layout.is_live(id), layout.conflicts.has(kind), size > 0
  require layout.hole_at(id).allows(only(kind), layout.page_size, alignment, offset, size)

  claim layout.is_inside(id, place) and layout.is_legal(place) and memory.is_legal(place)

  holes_allow_what_is_legal(layout, id, kind, offset, size, alignment)
}

proof fn room_is_in_a_hole(memory: Allocator, kind: Kind, size: Int, alignment: PowerOfTwo) {
  spec layout = memory.layout
  spec is_in_a_hole = size <= layout.free_bytes
    and any id: Id { size <= layout.room_at(id, only(kind), alignment) }

  require layout.conflicts.has(kind)

  claim is_in_a_hole or not memory.has_room(kind, size, alignment)

  prove every offset: Size {
    if offset % alignment == 0 and memory.is_legal(Place { kind, offset, size }) { is_in_a_hole }
  } by {
    place = Place { kind, offset, size }
    legal_among_blocks(layout, place)
    id = layout.hole_around(place)
    holes_allow_what_is_legal(layout, id, kind, offset, size, alignment)
    no_position_is_missed(layout.hole_at(id), only(kind), layout.page_size, alignment, offset, size)
    room_is_free(layout, id)
  }
}

proof fn free_bytes_are_counted(memory: Allocator) {
  spec (layout, bytes) = (memory.layout, range_list(0, memory.layout.size))

  claim layout.free_bytes == bytes.count(byte => memory.is_free(byte))

  totals_count_bytes(layout, :free)
  prove every byte in 0..layout.size { layout.counts(:free, byte) == memory.is_free(byte) } by {
    free_byte_is_in_a_hole(memory, byte)
    if layout.counts(:free, byte) { hole_has_free_bytes(memory, memory.hole_of(byte)) }
  }
}

proof fn barred_bytes_are_counted(memory: Allocator, kind: Kind) {
  spec (layout, bytes) = (memory.layout, range_list(0, memory.layout.size))

  require layout.conflicts.has(kind)

  claim layout.barred_below(layout.id_count(), kind)
    == bytes.count(byte => memory.is_barred(byte, kind))

  totals_count_bytes(layout, :barred(kind))
  prove every byte in 0..layout.size {
    layout.counts(:barred(kind), byte) == memory.is_barred(byte, kind)
  } by {
    free_byte_is_in_a_hole(memory, byte)
    if layout.counts(:free, byte) { barred_in_its_hole(memory, memory.hole_of(byte), kind, byte) }
  }
}

proof fn padding_is_counted(memory: Allocator) {
  spec (layout, bytes) = (memory.layout, range_list(0, memory.layout.size))

  claim layout.padding == bytes.count(byte => memory.is_padding(byte))

  totals_count_bytes(layout, :padding)
  prove every byte in 0..layout.size {
    layout.counts(:padding, byte) == memory.is_padding(byte)
  } by {
    free_byte_is_in_a_hole(memory, byte)
    if layout.counts(:free, byte) { padding_in_its_hole(memory, memory.hole_of(byte), byte) }
  }
}

spec fn Allocator.hole_of(self, byte: Int) -> Id {
  opaque

  require @layout.counts(:free, byte)
  claim @layout.is_in_hole(result, byte)

  Id(range_list(0, @layout.id_count()).find_where(id => @layout.is_in_hole(id, byte)) else 0)
}

proof fn free_byte_is_in_a_hole(memory: Allocator, byte: Int) {
  claim if memory.is_free(byte) { memory.layout.counts(:free, byte) }

  if memory.is_free(byte) {
    // No kind conflicts with one that doesn't exist.
    place = Place { kind: -1, offset: byte, size: 1 }
    legal_among_blocks(memory.layout, place)
    prove memory.layout.counts_in(memory.layout.hole_around(place), :free, byte)
  }
}

proof fn hole_has_free_bytes(memory: Allocator, id: Id) {
  spec gap = memory.layout.hole_at(id)

  require memory.layout.is_live(id)

  claim every byte in gap.start..gap.end { memory.is_free(byte) }

  hole_lies_between_blocks(memory.layout, id)
}

proof fn barred_in_its_hole(memory: Allocator, id: Id, kind: Kind, byte: Size) {
  spec layout = memory.layout

  require layout.is_in_hole(id, byte), layout.conflicts.has(kind)

  claim layout.counts_in(id, :barred(kind), byte) == memory.is_barred(byte, kind)

  hole_has_free_bytes(memory, id)
  open_byte_is_allowed(layout.hole_at(id), only(kind), layout.page_size, byte)
  holes_allow_what_is_legal(layout, id, kind, byte, 1, 1)
  legal_among_blocks(layout, Place { kind, offset: byte, size: 1 })
}

proof fn padding_in_its_hole(memory: Allocator, id: Id, byte: Size) {
  spec layout = memory.layout

  require layout.is_in_hole(id, byte)

  claim layout.counts_in(id, :padding, byte) == memory.is_padding(byte)

  padding_is_barred_to_a_neighbor(layout, id, byte)
  prove every block: Block {
    if memory.holds(block) {
      layout.touches(id, block) == memory.is_beside(byte, block)
        and layout.counts_in(id, :barred(block.kind), byte) == memory.is_barred(byte, block.kind)
    }
  } by {
    barred_in_its_hole(memory, id, block.kind, byte)
    beside_its_hole(memory, id, byte, block)
  }
}

proof fn beside_its_hole(memory: Allocator, id: Id, byte: Size, block: Block) {
  spec (layout, gap) = (memory.layout, memory.layout.hole_at(id))

  require layout.is_in_hole(id, byte), memory.holds(block)

  claim layout.touches(id, block) == memory.is_beside(byte, block)

  hole_lies_between_blocks(layout, id)
  prove not memory.is_free(gap.start - 1) and not memory.is_free(gap.end)
}
