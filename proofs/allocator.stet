// Ties the places that are legal among an allocator's blocks to the room in its holes.

part of pagefence

proof fn allowed_place_is_legal(
  memory: Allocator,
  id: Id,
  kind: Kind,
  offset: Size,
  size: Size,
  alignment: PowerOfTwo,
) {
  spec (region, place) = (memory.layout, Place { kind, offset, size })

  require region.is_live(id), region.conflicts.has(kind), size > 0
  require region.hole_at(id).allows(only(kind), region.page_size, alignment, offset, size)

  claim region.is_inside(id, place) and region.is_legal(place) and memory.is_legal(place)

  holes_allow_what_is_legal(region, id, kind, offset, size, alignment)
  legal_among_blocks(region, place)
}

proof fn room_is_in_a_hole(memory: Allocator, kind: Kind, size: Int, alignment: PowerOfTwo) {
  spec region = memory.layout
  spec is_in_a_hole = size <= region.free_bytes
    and any id: Id { size <= region.room_at(id, only(kind), alignment) }

  require region.conflicts.has(kind)

  claim is_in_a_hole or not memory.has_room(kind, size, alignment)

  prove every offset: Size {
    if offset % alignment == 0 and memory.is_legal(Place { kind, offset, size }) { is_in_a_hole }
  } by {
    place = Place { kind, offset, size }
    legal_among_blocks(region, place)
    id = region.hole_around(place)
    holes_allow_what_is_legal(region, id, kind, offset, size, alignment)
    no_position_is_missed(region.hole_at(id), only(kind), region.page_size, alignment, offset, size)
    room_is_free(region, id)
    prove size <= region.room_at(id, only(kind), alignment)
  }
}
