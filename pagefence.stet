// A graphics memory allocator that keeps conflicting kinds of resource out of each other's pages.
// It only hands out offsets, and never touches the memory itself.

pub module

part moving, proofs/allocator, proofs/moving, proofs/rooms

import ./clearing { Plan, Request, plan_moves }
import ./conflicts { only }
import ./editing { add_block, remove_block, replace_block }
import ./hole {
  PowerOfTwo, both_ends_are_legal, no_position_is_missed, open_byte_is_allowed,
  open_bytes_are_allowed,
}
import ./hole_index { HoleIndex, is_small }
import ./layout {
  Id, Layout, byte_has_one_hole, hole_lies_between_blocks, padding_is_barred_to_a_neighbor,
  totals_count_bytes, holes_allow_what_is_legal, legal_among_blocks, no_blocks_clash, room_is_free,
  largest_size_is_exact,
}
import ./mobility { Mobility }
import ./placement { choose_offset }
import ./rules { is_just_short, may_pass_over }
import ./survey { Site, Survey }

pub type Block = layout.Block
pub type Conflicts = conflicts.Conflicts
pub type Kind = conflicts.Kind
pub type Place = rules.Place
pub type Region = rules.Region
pub type TableError = conflicts.TableError

pub type RegionError = bad_region_size(Int) | bad_page_size(Int)

RegionError is Shown {
  fn text(self) -> Text {
    match self {
      :bad_region_size(size) => "a region has from 0 to 2^56 bytes, and not {size}"
      :bad_page_size(size) => "the page size {size} isn't a power of two"
    }
  }
}

pub type Refusal =
  | no_room
  | unknown_kind(Int)
  | bad_size(Int)
  | bad_alignment(Int)
  | bad_budget(Int)

Refusal is Shown {
  fn text(self) -> Text {
    match self {
      // Requests and resizes both fail with this, so it has to be true of either.
      :no_room => "no room: either a new block fits nowhere, "
        + "or a resized one can't grow that far where it stands"
      :unknown_kind(kind) => "kind {kind} isn't in the table of conflicts"
      :bad_size(size) => "a block has at least one byte, and not {size}"
      :bad_alignment(alignment) => "the alignment {alignment} isn't a power of two"
      :bad_budget(budget) => "a budget is 0 bytes or more, and not {budget}"
    }
  }
}

pub data NotAllocated {}

NotAllocated is Shown {
  fn text(self) -> Text { "the block was already freed, or is from another allocator" }
}

// A block that the caller has to copy, and the one that replaces it.
pub data Move { from: Block, to: Block }

// It's unique because a silent copy would hand out the same bytes twice.
pub unique type Allocator { layout: Layout, holes: HoleIndex, mobility: Mobility }
  claim @layout.is_valid() and @layout.has_exact_counts() and @holes.is_up_to_date(@layout)
  claim every block: Block {
    not @holds(block) or block.offset % @alignment_of(block) == 0
  }
  claim every method { @region() == (old self).region() }
  claim every method {
    every block: Block { @has_issued(block) or not (old self).has_issued(block) }
  }
  claim every method { @has_kept_alignments(old self) }

// The claims are written in the next few words, and in those of rules.stet. This one is true of
// each block that `allocate` has returned and `free` hasn't taken back.
pub spec fn Allocator.holds(self, block: Block) -> Bool { @layout.holds(block) }

// Whether a block is from this allocator's past, as each that it holds or has freed is.
pub spec fn Allocator.has_issued(self, block: Block) -> Bool { @layout.has_issued(block) }

// Whether a block is alive and pinned.
pub spec fn Allocator.is_pinned(self, block: Block) -> Bool {
  @holds(block) and @mobility.has_pin_at(block.id)
}

// The alignment that a live block was first asked for with.
pub spec fn Allocator.alignment_of(self, block: Block) -> Int {
  claim result > 0

  @mobility.alignment_at(block.id)
}

pub spec fn Allocator.has_kept_alignments(self, before: Allocator) -> Bool {
  every block: Block {
    if @holds(block) and before.holds(block) { @alignment_of(block) == before.alignment_of(block) }
  }
}

// Whether just the same blocks are pinned, which are then all still alive.
pub spec fn Allocator.has_kept_pins(self, before: Allocator) -> Bool {
  every block: Block { @is_pinned(block) == before.is_pinned(block) }
}

// The size, page size and table that it was made with.
pub spec fn Allocator.region(self) -> Region {
  Region { size: @layout.size, page_size: @layout.page_size, table: @layout.conflicts }
}

// Whether a new block may go here.
pub spec fn Allocator.is_legal(self, place: Place) -> Bool {
  @region().contains(place) and every block: Block {
    not @holds(block) or not @region().forbids(block.place(), place)
  }
}

// Whether a block could go here if this one were gone.
pub spec fn Allocator.is_legal_without(self, gone: Block, place: Place) -> Bool {
  @region().contains(place) and every block: Block {
    block == gone or not @holds(block) or not @region().forbids(block.place(), place)
  }
}

// Whether a block would be alive once these moves were made.
pub spec fn Allocator.holds_after(self, moves: [Move], block: Block) -> Bool {
  (@holds(block) or any move in moves { move.to == block })
    and every move in moves { move.from != block }
}

// Whether a block could then go here.
pub spec fn Allocator.is_legal_after(self, moves: [Move], place: Place) -> Bool {
  @region().contains(place) and every block: Block {
    not @holds_after(moves, block) or not @region().forbids(block.place(), place)
  }
}

// Whether these moves can be copied in order. At its turn, each takes an unpinned block that hasn't
// moved yet, and its destination is legal with that block still in its old place.
pub spec fn Allocator.allows(self, moves: [Move]) -> Bool {
  every at, move in moves {
    @holds(move.from)
      and not @is_pinned(move.from)
      and @holds_after(moves[..at], move.from)
      and @is_legal_after(moves[..at], move.to.place())
  }
}

// Whether a move's replacement is a new block, with the kind, size and alignment of the old one.
pub spec fn Allocator.has_replaced(self, before: Allocator, move: Move) -> Bool {
  @holds(move.to)
    and not before.has_issued(move.to)
    and move.to.kind == move.from.kind
    and move.to.size == move.from.size
    and @alignment_of(move.to) == before.alignment_of(move.from)
}

// Whether any multiple of the alignment is a legal offset for such a block.
pub spec fn Allocator.has_room(self, kind: Int, size: Int, alignment: Int) -> Bool {
  require alignment > 0

  any offset: Size {
    offset % alignment == 0 and @is_legal(Place { kind, offset, size })
  }
}

// Whether a byte of the region is in no block.
pub spec fn Allocator.is_free(self, byte: Int) -> Bool {
  0 <= byte < @region().size and every block: Block {
    not @holds(block) or not block.offset <= byte < block.place().end()
  }
}

// Whether a byte is free, and yet no block of this kind may have it.
pub spec fn Allocator.is_barred(self, byte: Int, kind: Int) -> Bool {
  @is_free(byte) and not @is_legal(Place { kind, offset: byte, size: 1 })
}

// Whether a byte is barred to the kind of a block that has only free bytes between it and this one.
pub spec fn Allocator.is_padding(self, byte: Int) -> Bool {
  any block: Block {
    @holds(block) and @is_barred(byte, block.kind) and @is_beside(byte, block)
  }
}

pub spec fn Allocator.is_beside(self, byte: Int, block: Block) -> Bool {
  every between in min(block.place().end(), byte)..max(block.offset, byte) { @is_free(between) }
}

// Whether such a block has a legal position in the hole that this byte is in.
pub spec fn Allocator.fits_around(self, byte: Int, kind: Int, size: Int, alignment: Int) -> Bool {
  opaque

  require alignment > 0

  any offset: Size {
    offset % alignment == 0
      and @is_legal(Place { kind, offset, size })
      and every between in min(offset, byte)..=max(offset, byte) { @is_free(between) }
  }
}

// That hole's room, which is the size of the largest such block. It's 0 if the byte isn't free.
pub spec fn Allocator.room_around(self, byte: Int, kind: Int, alignment: Int) -> Int {
  opaque

  require alignment > 0

  sizes = range_list(0, @region().size + 1)
  sizes.find_last_where(size => @fits_around(byte, kind, size, alignment)) else 0
}

// Whether a request may pass over every other hole for the one that this place is in. It may take
// any, if a hole that fits has a byte that's barred to its kind.
pub spec fn Allocator.is_in_small_hole(self, place: Place, alignment: Int) -> Bool {
  opaque

  require alignment > 0

  Place { kind, offset, size } = place
  is_a_fit_barred = any byte: Size {
    @is_barred(byte, kind) and size <= @room_around(byte, kind, alignment)
  }

  is_one_just_short = any byte: Size { is_just_short(@room_around(byte, kind, alignment), size) }
  taken = @room_around(offset, kind, alignment)
  is_a_fit_barred or every byte: Size {
    may_pass_over(@room_around(byte, kind, alignment), taken, size, is_one_just_short)
  }
}

// Whether each legal position that's below this place is in another hole, beyond some block.
pub spec fn Allocator.is_lowest_in_hole(self, place: Place, alignment: Int) -> Bool {
  opaque

  require alignment > 0

  every offset in 0..place.offset {
    if offset % alignment == 0 and @is_legal(Place { ..place, offset }) {
      any between in offset..place.offset { not @is_free(between) }
    }
  }
}

// Whatever calls have been made, any two blocks are inside the region and don't clash.
pub proof fn blocks_are_kept_apart(memory: Allocator, a: Block, b: Block) {
  require memory.holds(a), memory.holds(b), a != b
  claim memory.region().contains(a.place()) and not memory.region().forbids(a.place(), b.place())

  no_blocks_clash(memory.layout, a, b)
}

// Manages the offsets from 0 up to `size`. Offset 0 is the start of a page.
pub fn Allocator.new(size: Int, page_size: Int, table: Conflicts) -> Allocator fails RegionError {
  claim succeeds == (0 <= size <= 1 << 56 and page_size.is_power_of_two())
  claim if succeeds { result.region() == Region { size, page_size, table } }
  claim if succeeds {
    every block: Block { not result.holds(block) }
  }

  claim terminates

  region_size = Size.of(size) else fail :bad_region_size(size)
  page = PowerOfTwo.of(page_size) else fail :bad_page_size(page_size)
  region = Layout.new(region_size, page, table)
  holes = HoleIndex.new(page, table, proof_only(region.hole_at(0)))
  Allocator { layout: region, holes, mobility: Mobility.new() }
}

// Places a block at a multiple of `alignment`, in pages that hold no kind that it conflicts with.
// With `at_low_end` it takes the lowest such place in its hole, which suits a block to be resized.
pub fn Allocator.allocate(
  edit self,
  kind: Int,
  size: Int,
  alignment: Int = 1,
  at_low_end: Bool = false,
) -> Block fails Refusal {
  spec before = old self
  spec is_well_formed =
    0 <= kind < before.region().table.kind_count and size > 0 and alignment.is_power_of_two()

  // A request is refused only if it's malformed, or has no legal position anywhere in the region.
  claim is_well_formed == (succeeds or fails :no_room)
  claim if fails :no_room { not before.has_room(kind, size, alignment) }

  // The block is as it was asked for, in a legal place, and isn't equal to any earlier one.
  claim if succeeds {
    result.kind == kind and result.size == size and result.offset % alignment == 0
  }

  claim if succeeds { @alignment_of(result) == alignment }
  claim if succeeds {
    before.is_legal(result.place()) and not before.has_issued(result)
  }

  // It doesn't cut a large hole while a small one would do.
  claim if succeeds { before.is_in_small_hole(result.place(), alignment) }

  // If it's asked for at the low end, no lower position in its hole would do.
  claim if succeeds and at_low_end { before.is_lowest_in_hole(result.place(), alignment) }

  // The other blocks stay as they are, and a refusal changes no block and no count.
  claim every block: Block {
    @holds(block) == (before.holds(block) or (succeeds and block == result))
  }

  claim @has_kept_pins(before)
  claim if fails {
    @free_bytes() == before.free_bytes() and @padding() == before.padding()
  }

  claim terminates

  step = @check_request(kind, size, alignment)
  proof room_is_in_a_hole(self, kind, size, step)
  if size > @layout.free_bytes { fail :no_room }

  id = @holes.find(@layout, kind, size, step) else fail :no_room
  offset = choose_offset(@layout, id, kind, size, step, at_low_end)
  proof allowed_place_is_legal(self, id, kind, offset, size, step)
  proof place_is_in_small_hole(before, id, kind, offset, size, step)
  proof span_starts_at_lowest_place(before, id, kind, offset, size, step)
  block = add_block(edit @layout, edit @holes, id, kind, offset, size)
  @mobility.add(block, step)
  block
}

// As `allocate`, but if no hole has room, it moves unpinned blocks of up to `budget` bytes in all.
// Copy each move in order, and then use the new block. A moved block counts as freed. When blocks
// move, `at_low_end` has no effect.
pub fn Allocator.make_room(
  edit self,
  kind: Int,
  size: Int,
  alignment: Int = 1,
  budget: Int,
  at_low_end: Bool = false,
) -> (Block, List<Move>) fails Refusal {
  spec before = old self
  spec is_well_formed = 0 <= kind < before.region().table.kind_count
    and size > 0
    and alignment.is_power_of_two()
    and budget >= 0

  // If an ordinary request would succeed, so does this, in a small hole and with no moves.
  claim is_well_formed == (succeeds or fails :no_room)
  claim if is_well_formed and before.has_room(kind, size, alignment) {
    succeeds and result.1.is_empty() and before.is_in_small_hole(result.0.place(), alignment)
  }

  claim if succeeds and at_low_end and result.1.is_empty() {
    before.is_lowest_in_hole(result.0.place(), alignment)
  }

  // The block is as it was asked for, and its place is legal once the moves have been made.
  claim if succeeds {
    (block, moves) = result
    block.kind == kind
      and block.size == size
      and @alignment_of(block) == alignment
      and before.is_legal_after(moves, block.place())
      and not before.has_issued(block)
  }

  // The moves are safe to copy and within the budget, and each is of a block that's in the way.
  claim if succeeds { before.allows(result.1) }
  claim if succeeds { result.1.sum(move => move.from.size) <= budget }
  claim if succeeds {
    every move in result.1 {
      @has_replaced(before, move) and @region().forbids(move.from.place(), result.0.place())
    }
  }

  // The other blocks stay as they are, and a refusal changes no block, pin or count.
  claim if succeeds {
    every block: Block {
      @holds(block) == (before.holds_after(result.1, block) or block == result.0)
    }
  }

  claim @has_kept_pins(before)
  claim if fails {
    every block: Block { @holds(block) == before.holds(block) }
  }

  claim if fails {
    @free_bytes() == before.free_bytes() and @padding() == before.padding()
  }

  claim terminates

  step = @check_request(kind, size, alignment)
  if budget < 0 { fail :bad_budget(budget) }

  block = @allocate(kind, size, alignment, at_low_end) catch :no_room {
    if budget == 0 or size > @layout.free_bytes { fail :no_room }
    request = Request { kind, size, alignment: step, budget }
    plan = plan_moves(Survey.new(@layout, @mobility), request) else fail :no_room
    return @carry_out(plan, request)
  }

  (block, [])
}

// Refuses a request that's malformed, and otherwise returns its alignment.
inline fn Allocator.check_request(self, kind: Int, size: Int, alignment: Int) -> PowerOfTwo
    fails Refusal {
  if not @layout.conflicts.has(kind) { fail :unknown_kind(kind) }
  if size < 1 { fail :bad_size(size) }
  PowerOfTwo.of(alignment) else fail :bad_alignment(alignment)
}

// Frees a block, along with any padding that only it required. Only give it this allocator's
// blocks, since another's can pass for one of the same offset, size and kind.
pub fn Allocator.free(edit self, block: Block) fails NotAllocated {
  spec before = old self

  claim succeeds == before.holds(block)
  claim if succeeds { @has_issued(block) }
  claim every other: Block { @holds(other) == (before.holds(other) and other != block) }
  claim every other: Block {
    @is_pinned(other) == (before.is_pinned(other) and other != block)
  }

  claim if fails { identical(self, before) }
  claim terminates

  if not @layout.has(block) { fail NotAllocated {} }
  _ = remove_block(edit @layout, edit @holes, block)
}

// Trims or extends a block at its end, and returns its replacement, which has the same offset,
// kind, pin and alignment. The old block then counts as freed, even if the size is the same.
pub fn Allocator.resize(edit self, block: Block, size: Int) -> Block fails NotAllocated | Refusal {
  spec before = old self
  spec wanted = Place { ..block.place(), size }

  // A live block is refused only a size below 1, or one that isn't legal at its offset.
  claim (fails NotAllocated {}) == not before.holds(block)
  claim (fails Refusal.bad_size(_)) == (before.holds(block) and size < 1)
  claim (succeeds or fails Refusal.no_room) == (before.holds(block) and size > 0)
  claim succeeds == (before.holds(block) and before.is_legal_without(block, wanted))

  // The replacement differs only in size, and isn't equal to any earlier block.
  claim if succeeds { @holds(result) and result.place() == wanted }
  claim if succeeds { not before.has_issued(result) }
  claim if succeeds { @alignment_of(result) == before.alignment_of(block) }
  claim if succeeds { @is_pinned(result) == before.is_pinned(block) }

  // The old block counts as freed, the others stay as they are, and a refusal changes nothing.
  claim if succeeds { @has_issued(block) }
  claim if succeeds {
    every other: Block {
      other == result
        or (@holds(other) == (before.holds(other) and other != block)
          and @is_pinned(other) == (before.is_pinned(other) and other != block))
    }
  }

  claim if fails { identical(self, before) }
  claim terminates

  if not @layout.has(block) { fail NotAllocated {} }
  if size < 1 { fail Refusal.bad_size(size) }
  proof largest_size_is_exact(@layout, block, size)
  if size > @layout.largest_size(block) { fail Refusal.no_room }

  (alignment, is_pinned) = (@mobility.alignment(block), @mobility.is_pinned(block))
  resized = replace_block(edit @layout, edit @holes, block, size)
  @mobility.add(resized, alignment)
  @mobility.set_pinned(resized, is_pinned)
  resized
}

// Keeps a block from being moved, until it's unpinned or freed. Pins aren't counted.
pub fn Allocator.pin(edit self, block: Block) fails NotAllocated {
  spec before = old self

  claim succeeds == before.holds(block)
  claim every other: Block { @holds(other) == before.holds(other) }
  claim every other: Block {
    @is_pinned(other) == (before.is_pinned(other) or (succeeds and other == block))
  }

  claim if fails { identical(self, before) }
  claim terminates

  if not @layout.has(block) { fail NotAllocated {} }
  @mobility.set_pinned(block, true)
}

// Lets a block be moved again, however often it was pinned.
pub fn Allocator.unpin(edit self, block: Block) fails NotAllocated {
  spec before = old self

  claim succeeds == before.holds(block)
  claim every other: Block { @holds(other) == before.holds(other) }
  claim every other: Block {
    @is_pinned(other) == (before.is_pinned(other) and other != block)
  }

  claim if fails { identical(self, before) }
  claim terminates

  if not @layout.has(block) { fail NotAllocated {} }
  @mobility.set_pinned(block, false)
}

// The bytes that are in no block, including padding.
pub fn Allocator.free_bytes(self) -> Size {
  claim result == range_list(0, @region().size).count(byte => @is_free(byte))
  claim terminates

  proof free_bytes_are_counted(self)
  @layout.free_bytes
}

// The bytes lost to separation: the free bytes that a block on either side of their hole is barred
// from. Kinds that may share the page can still be placed there.
pub fn Allocator.padding(self) -> Size {
  claim result == range_list(0, @region().size).count(byte => @is_padding(byte))
  claim terminates

  proof padding_is_counted(self)
  @layout.padding
}

// The free bytes that this kind is barred from. Unlike `padding`, it looks at every hole.
pub fn Allocator.padding_for(self, kind: Int) -> Size fails Refusal {
  claim succeeds == (0 <= kind < @region().table.kind_count)
  claim if succeeds {
    result == range_list(0, @region().size).count(byte => @is_barred(byte, kind))
  }

  claim terminates

  if not @layout.conflicts.has(kind) { fail :unknown_kind(kind) }

  var total = 0
  for at in 0..@layout.id_count() {
    invariant total == @layout.barred_below(at, kind)

    id = Id(at)
    if @layout.has_hole(id) {
      total += @layout.hole(id).barred_bytes(only(kind), @layout.page_size)
    }
  }

  proof barred_bytes_are_counted(self, kind)
  total
}
