// A model of the region that works on ranges of offsets, so that it can be of any size. Like the
// one that works on bytes, it's written from the spec's words and calls nothing of the package's.
// It keeps only the blocks, and works each answer out from all of them.

import ./model { Placed }

data Range { start: Int, end: Int }

pub type RangeModel {
  size: Int,
  page_size: Int,
  // Has each pair in both orders.
  pairs: Set<(Int, Int)>,
  // In the order of their offsets.
  blocks: List<Placed> = [],
}

pub fn RangeModel.new(size: Int, page_size: Int, pairs: [(Int, Int)]) -> RangeModel {
  RangeModel { size, page_size, pairs: Set.of(pairs + pairs.map(((a, b)) => (b, a))) }
}

pub fn RangeModel.add(edit self, block: Placed) {
  @blocks.insert(@blocks.partition_point(other => other.offset < block.offset), block)
}

pub fn RangeModel.remove(edit self, offset: Int) { @blocks.retain(block => block.offset != offset) }

// The bytes that a block closes to a kind: its own, or all of its pages if the two conflict.
fn RangeModel.closed_by(self, block: Placed, kind: Int) -> Range {
  end = block.offset + block.size
  if not @pairs.has((kind, block.kind)) { return Range { start: block.offset, end } }
  Range { start: block.offset / @page_size * @page_size, end: end.round_up(@page_size) }
}

// For each hole, from the lowest up, the part that no block closes to this kind. It may be crossed.
fn RangeModel.open_ranges(self, kind: Int) -> List<Range> {
  closed = @blocks.map(block => @closed_by(block, kind))
  var open = List.filled(@blocks.size + 1, Range { start: 0, end: @size })
  for at, range in closed { open[at + 1].start = max(open[at].start, range.end) }
  for at, range in reverse closed { open[at].end = min(open[at + 1].end, range.start) }
  open
}

fn Range.size(self) -> Int { max(@end - @start, 0) }

pub fn RangeModel.is_legal(self, block: Placed, alignment: Int) -> Bool {
  end = block.offset + block.size
  0 <= block.offset and end <= @size and block.offset % alignment == 0 and @blocks.all(other => {
    closed = @closed_by(other, block.kind)
    end <= closed.start or closed.end <= block.offset
  })
}

// Whether two blocks overlap, or else conflict and share a page.
pub fn RangeModel.are_clashing(self, a: Placed, b: Placed) -> Bool {
  closed = @closed_by(a, b.kind)
  closed.start < b.offset + b.size and b.offset < closed.end
}

// Every legal offset for a block. A hole that has over 100 gives just its lowest and its highest.
pub fn RangeModel.offsets_to_try(self, kind: Int, size: Int, alignment: Int) -> List<Int> {
  var offsets = List<Int>()
  for open in @open_ranges(kind) {
    (lowest, highest) = (open.start.round_up(alignment), (open.end - size).round_down(alignment))
    if highest < lowest { continue }
    count = (highest - lowest) / alignment + 1
    if count > 100 {
      offsets.extend([lowest, highest])
    } else {
      offsets.append(List.filled_by(count, at => lowest + at * alignment))
    }
  }

  offsets
}

// The lowest legal offset for this block's kind, in the hole that it has been given.
pub fn RangeModel.lowest_offset_around(self, block: Placed, alignment: Int) -> Int {
  hole = @blocks.count(other => other.offset < block.offset)
  @open_ranges(block.kind)[hole].start.round_up(alignment)
}

// A hole as one request sees it. Its room is the largest block that could legally go in it.
data Offer { hole: Range, room: Int, has_barred_byte: Bool }

fn RangeModel.offers(self, kind: Int, alignment: Int) -> List<Offer> {
  var offers = List<Offer>()
  for at, open in @open_ranges(kind) {
    start = if at == 0 { 0 } else { @blocks[at - 1].offset + @blocks[at - 1].size }
    hole = Range { start, end: if at == @blocks.size { @size } else { @blocks[at].offset } }
    room = max(open.end - open.start.round_up(alignment), 0)
    offers.push(Offer { hole, room, has_barred_byte: open.size() < hole.size() })
  }

  offers
}

// The size of the largest block that has a legal position.
pub fn RangeModel.largest_fit(self, kind: Int, alignment: Int) -> Int {
  @offers(kind, alignment).map(offer => offer.room).max() else panic("a region has a hole")
}

// The largest size that the block at this offset could have, with all the others where they are.
pub fn RangeModel.largest_size_at(self, kind: Int, offset: Int) -> Int {
  above = @blocks.filter(block => block.offset > offset)
  (above.map(block => @closed_by(block, kind).start).min() else @size) - offset
}

// Whether a new block is in as small a hole as README.md promises. It's none if a hole that fits
// has a barred byte, since the promise doesn't cover that.
pub fn RangeModel.is_in_small_hole(self, block: Placed, alignment: Int) -> Bool? {
  offers = @offers(block.kind, alignment)
  fitting = offers.filter(offer => offer.room >= block.size)
  if fitting.any(offer => offer.has_barred_byte) { return none }

  is_one_just_short = offers.any(offer => 0 < 16 * (block.size - offer.room) < block.size)
  compared = fitting.filter(offer => {
    not (is_one_just_short and 16 * (offer.room - block.size) < block.size)
  })

  taken = fitting.first_where(offer => offer.hole.start <= block.offset < offer.hole.end)
    else return false

  compared.all(offer => 16 * (taken.room - offer.room) <= offer.room)
}

pub fn RangeModel.free_bytes(self) -> Int { @size - @blocks.sum(block => block.size) }

pub fn RangeModel.padding_for(self, kind: Int) -> Int {
  @free_bytes() - @open_ranges(kind).sum(open => open.size())
}

// Counts the free bytes that are closed to the kind of a block on either side of their hole.
pub fn RangeModel.padding(self) -> Int {
  var open_to = Map<Int, List<Range>>(), total = @free_bytes()
  for block in @blocks {
    _ = open_to.get_or_insert_by(block.kind, () => @open_ranges(block.kind))
  }

  for hole in 0..=@blocks.size {
    var open = Range { start: 0, end: @size }
    for neighbor in @blocks[max(hole - 1, 0)..min(hole + 1, @blocks.size)] {
      range = open_to[neighbor.kind][hole]
      open = Range { start: max(open.start, range.start), end: min(open.end, range.end) }
    }

    total -= open.size()
  }

  total
}
