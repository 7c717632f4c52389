// A graphics memory allocator that keeps conflicting kinds of resource out of each other's pages.
// It only hands out offsets, and never touches the memory itself.
//
// The calls come first, and then the types that they use. The words that their claims are written
// in, such as `holds` and `is_legal`, are in vocabulary.stet.

pub module

part moving, vocabulary, proofs/allocator, proofs/moving, proofs/rooms

import ./clearing { Plan, Request, plan_moves }
import ./conflicts { only }
import ./editing { add_block, remove_block, replace_block }
import ./hole { PowerOfTwo, open_bytes_are_allowed }
import ./hole_index { HoleIndex }
import ./layout { Id, Layout, largest_size_is_exact }
import ./mobility { Mobility }
import ./placement { choose_offset }
import ./rules
import ./survey { Site, Survey }

// Hands out the bytes of one region. It's unique because a silent copy would hand them out twice.
pub unique type Allocator { layout: Layout, holes: HoleIndex, mobility: Mobility }
  claim @layout.is_valid() and @layout.has_exact_counts() and @holes.is_up_to_date(@layout)
  claim every block: Block {
    not @holds(block) or block.offset % @alignment_of(block) == 0
  }
  claim every method { @region() == (old self).region() }
  claim every method {
    every block: Block { @has_issued(block) or not (old self).has_issued(block) }
  }
  claim every method { @has_kept_alignments(old self) }

// Manages the offsets from 0 up to `size`. Offset 0 is the start of a page.
pub fn Allocator.new(size: Int, page_size: Int, table: Conflicts) -> Allocator fails RegionError {
  claim succeeds == (0 <= size <= 1 << 56 and page_size.is_power_of_two())
  claim if succeeds { result.region() == Region { size, page_size, table } }
  claim if succeeds {
    every block: Block { not result.holds(block) }
  }

  claim terminates

  region_size = Size.of(size) else fail :bad_region_size(size)
  page = PowerOfTwo.of(page_size) else fail :bad_page_size(page_size)
  layout = Layout.new(region_size, page, table)
  holes = HoleIndex.new(page, table, proof_only(layout.hole_at(0)))
  Allocator { layout, holes, mobility: Mobility.new() }
}

// Places a block at a multiple of `alignment`, in pages that hold no kind that it conflicts with.
// With `at_low_end` it takes the lowest such place in its hole, which suits a block to be resized.
pub fn Allocator.allocate(
  edit self,
  kind: Int,
  size: Int,
  alignment: Int = 1,
  at_low_end: Bool = false,
) -> Block fails Refusal {
  spec before = old self
  spec is_well_formed =
    0 <= kind < before.region().table.kind_count and size > 0 and alignment.is_power_of_two()

  // A request is refused only if it's malformed, or has no legal position anywhere in the region.
  claim is_well_formed == (succeeds or fails :no_room)
  claim if fails :no_room { not before.has_room(kind, size, alignment) }

  // The block is as it was asked for, in a legal place, and isn't equal to any earlier one.
  claim if succeeds {
    result.kind == kind and result.size == size and result.offset % alignment == 0
  }

  claim if succeeds { @alignment_of(result) == alignment }
  claim if succeeds {
    before.is_legal(result.place()) and not before.has_issued(result)
  }

  // It doesn't cut a large hole while a small one would do.
  claim if succeeds { before.is_in_small_hole(result.place(), alignment) }

  // If it's asked for at the low end, no lower position in its hole would do.
  claim if succeeds and at_low_end { before.is_lowest_in_hole(result.place(), alignment) }

  // The other blocks stay as they are, and a refusal changes no block and no count.
  claim every block: Block {
    @holds(block) == (before.holds(block) or (succeeds and block == result))
  }

  claim @has_kept_pins(before)
  claim if fails {
    @free_bytes() == before.free_bytes() and @padding() == before.padding()
  }

  claim terminates

  step = @check_request(kind, size, alignment)
  proof room_is_in_a_hole(self, kind, size, step)
  if size > @layout.free_bytes { fail :no_room }

  id = @holes.find(@layout, kind, size, step) else fail :no_room
  offset = choose_offset(@layout, id, kind, size, step, at_low_end)
  proof allowed_place_is_legal(self, id, kind, offset, size, step)
  proof place_is_in_small_hole(before, id, kind, offset, size, step)
  proof span_starts_at_lowest_place(before, id, kind, offset, size, step)
  block = add_block(edit @layout, edit @holes, id, kind, offset, size)
  @mobility.add(block, step)
  block
}

// As `allocate`, but if no hole has room, it moves unpinned blocks of up to `budget` bytes in all.
// Copy each move in order, and then use the new block. A moved block counts as freed. When blocks
// move, `at_low_end` has no effect.
pub fn Allocator.make_room(
  edit self,
  kind: Int,
  size: Int,
  alignment: Int = 1,
  budget: Int,
  at_low_end: Bool = false,
) -> (Block, List<Move>) fails Refusal {
  spec before = old self
  spec is_well_formed = 0 <= kind < before.region().table.kind_count
    and size > 0
    and alignment.is_power_of_two()
    and budget >= 0

  // If an ordinary request would succeed, so does this, in a small hole and with no moves.
  claim is_well_formed == (succeeds or fails :no_room)
  claim if is_well_formed and before.has_room(kind, size, alignment) {
    succeeds and result.1.is_empty() and before.is_in_small_hole(result.0.place(), alignment)
  }

  claim if succeeds and at_low_end and result.1.is_empty() {
    before.is_lowest_in_hole(result.0.place(), alignment)
  }

  // The block is as it was asked for, and its place is legal once the moves have been made.
  claim if succeeds {
    (block, moves) = result
    block.kind == kind
      and block.size == size
      and @alignment_of(block) == alignment
      and before.is_legal_after(moves, block.place())
      and not before.has_issued(block)
  }

  // The moves are safe to copy and within the budget, and each is of a block that's in the way.
  claim if succeeds { before.allows(result.1) }
  claim if succeeds { result.1.sum(move => move.from.size) <= budget }
  claim if succeeds {
    every move in result.1 {
      @has_replaced(before, move) and @region().forbids(move.from.place(), result.0.place())
    }
  }

  // The other blocks stay as they are, and a refusal changes no block, pin or count.
  claim if succeeds {
    every block: Block {
      @holds(block) == (before.holds_after(result.1, block) or block == result.0)
    }
  }

  claim @has_kept_pins(before)
  claim if fails {
    every block: Block { @holds(block) == before.holds(block) }
  }

  claim if fails {
    @free_bytes() == before.free_bytes() and @padding() == before.padding()
  }

  claim terminates

  step = @check_request(kind, size, alignment)
  if budget < 0 { fail :bad_budget(budget) }

  block = @allocate(kind, size, alignment, at_low_end) catch :no_room {
    if budget == 0 or size > @layout.free_bytes { fail :no_room }
    request = Request { kind, size, alignment: step, budget }
    plan = plan_moves(Survey.new(@layout, @mobility), request) else fail :no_room
    return @carry_out(plan, request)
  }

  (block, [])
}

// Frees a block, along with any padding that only it required. Only give it this allocator's
// blocks, since another's can pass for one of the same offset, size and kind.
pub fn Allocator.free(edit self, block: Block) fails NotAllocated {
  spec before = old self

  claim succeeds == before.holds(block)
  claim if succeeds { @has_issued(block) }
  claim every other: Block { @holds(other) == (before.holds(other) and other != block) }
  claim every other: Block {
    @is_pinned(other) == (before.is_pinned(other) and other != block)
  }

  claim if fails { identical(self, before) }
  claim terminates

  if not @layout.has(block) { fail NotAllocated {} }
  _ = remove_block(edit @layout, edit @holes, block)
}

// Trims or extends a block at its end, and returns its replacement, which has the same offset,
// kind, pin and alignment. The old block then counts as freed, even if the size is the same.
pub fn Allocator.resize(edit self, block: Block, size: Int) -> Block fails NotAllocated | Refusal {
  spec before = old self
  spec wanted = Place { ..block.place(), size }

  // A live block is refused only a size below 1, or one that isn't legal at its offset.
  claim (fails NotAllocated {}) == not before.holds(block)
  claim (fails Refusal.bad_size(_)) == (before.holds(block) and size < 1)
  claim (succeeds or fails Refusal.no_room) == (before.holds(block) and size > 0)
  claim succeeds == (before.holds(block) and before.is_legal_without(block, wanted))

  // The replacement differs only in size, and isn't equal to any earlier block.
  claim if succeeds { @holds(result) and result.place() == wanted }
  claim if succeeds { not before.has_issued(result) }
  claim if succeeds { @alignment_of(result) == before.alignment_of(block) }
  claim if succeeds { @is_pinned(result) == before.is_pinned(block) }

  // The old block counts as freed, the others stay as they are, and a refusal changes nothing.
  claim if succeeds { @has_issued(block) }
  claim if succeeds {
    every other: Block {
      other == result
        or (@holds(other) == (before.holds(other) and other != block)
          and @is_pinned(other) == (before.is_pinned(other) and other != block))
    }
  }

  claim if fails { identical(self, before) }
  claim terminates

  if not @layout.has(block) { fail NotAllocated {} }
  if size < 1 { fail Refusal.bad_size(size) }
  proof largest_size_is_exact(@layout, block, size)
  if size > @layout.largest_size(block) { fail Refusal.no_room }

  (alignment, is_pinned) = (@mobility.alignment(block), @mobility.is_pinned(block))
  resized = replace_block(edit @layout, edit @holes, block, size)
  @mobility.add(resized, alignment)
  @mobility.set_pinned(resized, is_pinned)
  resized
}

// Keeps a block from being moved, until it's unpinned or freed. Pins aren't counted.
pub fn Allocator.pin(edit self, block: Block) fails NotAllocated {
  spec before = old self

  claim succeeds == before.holds(block)
  claim every other: Block { @holds(other) == before.holds(other) }
  claim every other: Block {
    @is_pinned(other) == (before.is_pinned(other) or (succeeds and other == block))
  }

  claim if fails { identical(self, before) }
  claim terminates

  if not @layout.has(block) { fail NotAllocated {} }
  @mobility.set_pinned(block, true)
}

// Lets a block be moved again, however often it was pinned.
pub fn Allocator.unpin(edit self, block: Block) fails NotAllocated {
  spec before = old self

  claim succeeds == before.holds(block)
  claim every other: Block { @holds(other) == before.holds(other) }
  claim every other: Block {
    @is_pinned(other) == (before.is_pinned(other) and other != block)
  }

  claim if fails { identical(self, before) }
  claim terminates

  if not @layout.has(block) { fail NotAllocated {} }
  @mobility.set_pinned(block, false)
}

// The bytes that are in no block, including padding.
pub fn Allocator.free_bytes(self) -> Size {
  claim result == range_list(0, @region().size).count(byte => @is_free(byte))
  claim terminates

  proof free_bytes_are_counted(self)
  @layout.free_bytes
}

// The bytes lost to separation: the free bytes that a block on either side of their hole is barred
// from. Kinds that may share the page can still be placed there.
pub fn Allocator.padding(self) -> Size {
  claim result == range_list(0, @region().size).count(byte => @is_padding(byte))
  claim terminates

  proof padding_is_counted(self)
  @layout.padding
}

// The free bytes that this kind is barred from. Unlike `padding`, it looks at every hole.
pub fn Allocator.padding_for(self, kind: Int) -> Size fails Refusal {
  claim succeeds == (0 <= kind < @region().table.kind_count)
  claim if succeeds {
    result == range_list(0, @region().size).count(byte => @is_barred(byte, kind))
  }

  claim terminates

  if not @layout.conflicts.has(kind) { fail :unknown_kind(kind) }

  var total = 0
  for at in 0..@layout.id_count() {
    invariant total == @layout.barred_below(at, kind)

    id = Id(at)
    if @layout.has_hole(id) {
      total += @layout.hole(id).barred_bytes(only(kind), @layout.page_size)
    }
  }

  proof barred_bytes_are_counted(self, kind)
  total
}

// Refuses a request that's malformed, and otherwise returns its alignment.
inline fn Allocator.check_request(self, kind: Int, size: Int, alignment: Int) -> PowerOfTwo
    fails Refusal {
  if not @layout.conflicts.has(kind) { fail :unknown_kind(kind) }
  if size < 1 { fail :bad_size(size) }
  PowerOfTwo.of(alignment) else fail :bad_alignment(alignment)
}

// A block that the caller has to copy, and the one that replaces it.
pub data Move { from: Block, to: Block }

// Why `Allocator.new` refused its arguments.
pub type RegionError = bad_region_size(Int) | bad_page_size(Int)

RegionError is Shown {
  fn text(self) -> Text {
    match self {
      :bad_region_size(size) => "a region has from 0 to 2^56 bytes, and not {size}"
      :bad_page_size(size) => "the page size {size} isn't a power of two"
    }
  }
}

// Why a request or a resize was refused.
pub type Refusal =
  | no_room
  | unknown_kind(Int)
  | bad_size(Int)
  | bad_alignment(Int)
  | bad_budget(Int)

Refusal is Shown {
  fn text(self) -> Text {
    match self {
      // Requests and resizes both fail with this, so it has to be true of either.
      :no_room => "no room: either a new block fits nowhere, "
        + "or a resized one can't grow that far where it stands"
      :unknown_kind(kind) => "kind {kind} isn't in the table of conflicts"
      :bad_size(size) => "a block has at least one byte, and not {size}"
      :bad_alignment(alignment) => "the alignment {alignment} isn't a power of two"
      :bad_budget(budget) => "a budget is 0 bytes or more, and not {budget}"
    }
  }
}

pub data NotAllocated {}

NotAllocated is Shown {
  fn text(self) -> Text { "the block was already freed, or is from another allocator" }
}

pub type Block = layout.Block
pub type Conflicts = conflicts.Conflicts
pub type Kind = conflicts.Kind
pub type Place = rules.Place
pub type Region = rules.Region
pub type TableError = conflicts.TableError
