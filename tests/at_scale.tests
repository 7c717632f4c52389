// Runs the allocator against the model that works on ranges, at the scales that the model of bytes
// can't reach: up to 64 kinds, regions of 2^56 bytes, any page size and thousands of blocks.

import random
import ./mirror { Mirror, placed }
import ./model { Model, Placed }
import ./range_model { RangeModel }
import ./sizes { spread_size }
import ./tables { family_pairs, scattered_pairs }

fn Mirror.allocate(edit self, kind: Int, size: Int, alignment: Int) {
  block = @memory.allocate(kind, size, alignment) catch :no_room {
    expect size > @model.largest_fit(kind, alignment)
    return
  }

  expect block.kind == kind and block.size == size
  if @model.is_in_small_hole(placed(block), alignment) is some(is_small) {
    expect is_small
    @reached.small_hole += 1
  }

  @gain(block, alignment)
}

// Random sizes almost never come within a byte of a large hole's, so this asks for one byte more
// than fits anywhere, and then for exactly what does. It frees that again.
fn Mirror.probe(edit self, kind: Int, alignment: Int) {
  largest = @model.largest_fit(kind, alignment)
  expect @memory.allocate(kind, largest + 1, alignment) fails :no_room
  if largest == 0 { return }
  @allocate(kind, largest, alignment)
  @free(@live.size - 1)
}

// A third of the tables are scattered pairs, and a third are families. The rest differ from those
// by one pair, which is the least that it takes to mix.
fn pairs_of_three_sorts(edit rng: random.Rng, kind_count: Int) -> List<(Int, Int)> {
  sort = rng.below(3)
  if sort == 0 { return scattered_pairs(edit rng, kind_count) }

  var pairs = family_pairs(edit rng, kind_count, family_count: 4)
  if sort == 2 and not pairs.is_empty() { pairs.swap_remove(rng.below(pairs.size)) }
  pairs
}

test "any table and any scale agree with the model of ranges" (seed: u32) {
  set_time_limit(120s)
  var rng = random.new(seed)

  // The sizes are near 2^scale, and the region holds from a few of them to a hundred.
  scale = if rng.below(3) == 0 { rng.below(12) } else { rng.below(52) }
  region_size = min(spread_size(edit rng, scale + 4, scale + 9), 1 << 56)
  page_size = 1 << if rng.below(8) == 0 { rng.below(63) } else { scale + rng.below(7) }
  kind_count = if rng.below(3) == 0 { 64 } else { 1 + rng.below(8) }
  pairs = pairs_of_three_sorts(edit rng, kind_count)
  var mirror = Mirror.new(region_size, page_size, kind_count, pairs)
  kinds = List.filled_by(2 << rng.below(5), _ => rng.below(kind_count))

  for step in 0..400 {
    kind = kinds[rng.below(kinds.size)]
    alignment = 1 << if rng.below(30) == 0 { rng.below(63) } else { rng.below(scale + 4) }

    // The region fills and drains in turn.
    if not mirror.live.is_empty() and rng.below(10) < (if step / 100 == 2 { 7 } else { 3 }) {
      mirror.free(rng.below(mirror.live.size))
    } else if rng.below(4) == 0 {
      mirror.probe(kind, alignment)
    } else {
      // Some blocks end on a page boundary, or a byte from one.
      pages = min(page_size, region_size) * (1 + rng.below(2)) + rng.below(3) - 1
      size = if rng.below(8) == 0 { max(pages, 1) } else { spread_size(edit rng, scale, scale + 3) }
      mirror.allocate(kind, size, alignment)
    }

    mirror.compare_counts(kind)
  }
}

// A power of two up to 2^top, or a number next to one.
fn edge_size(edit rng: random.Rng, top: Int) -> Int {
  max((1 << rng.below(top + 1)) + rng.below(3) - 1, 1)
}

// No proof rules out an overflow, so this mixes the smallest and largest numbers in one region.
test "sizes and alignments of every scale at once agree with the model of ranges" (seed: u32) {
  var rng = random.new(seed)
  region_size = if rng.below(2) == 0 { (1 << 56) - rng.below(2) } else { edge_size(edit rng, 55) }
  var mirror = Mirror.new(region_size, 1 << rng.below(63), 4, pairs_of_three_sorts(edit rng, 4))
  for _ in 0..200 {
    (kind, alignment) = (rng.below(4), 1 << (rng.below(2) * rng.below(63)))
    match rng.below(4) {
      0 => if not mirror.live.is_empty() { mirror.free(rng.below(mirror.live.size)) }
      1 => mirror.probe(kind, alignment)
      else => mirror.allocate(kind, edge_size(edit rng, 62), alignment)
    }

    mirror.compare_counts(kind)
  }
}

// Each probe depends on which of hundreds of similar holes is the largest.
test "a full region of thousands of blocks agrees with the model of ranges" {
  set_time_limit(120s)
  pairs = each([(0, 1), (0, 2), (1, 2)], [(0, 1), (1, 1), (1, 2)])
  scale = each(10, 44)
  var rng = random.new(scale), mirror = Mirror.new(3000 << scale, 4 << scale, 3, pairs)
  for turn in 0..3000 {
    kind = if turn % 16 == 0 { rng.below(3) } else { 0 }
    mirror.allocate(kind, (1 << scale) + rng.below(1 << (scale - 4)), 1)
  }

  for at, live in reverse mirror.live.sorted_by(live => live.block.offset) {
    if at % 2 == 0 {
      mirror.free(mirror.live.find(live) else panic("the block is alive"))
    }
  }

  for turn in 0..1000 {
    kind = if turn % 4 == 0 { rng.below(3) } else { 0 }
    alignment = 1 << (rng.below(4) * scale / 3)
    largest = mirror.model.largest_fit(kind, alignment)
    expect mirror.memory.allocate(kind, largest + 1, alignment) fails :no_room
    if largest > 0 { mirror.allocate(kind, largest, alignment) }
    if turn % 50 == 0 { mirror.compare_counts(kind) }
  }
}

// The rule says nothing once a hole that fits has a barred byte, which is most of the time in the
// runs above. Here nothing conflicts, or else blocks are whole pages, so it covers every request.
test "every request takes a small hole while no byte is barred" (seed: u32) {
  set_time_limit(120s)
  var rng = random.new(seed)
  scale = if rng.below(3) == 0 { rng.below(44) } else { rng.below(10) }
  page_size = 1 << rng.below(scale + 1)
  pairs = if rng.below(2) == 0 { pairs_of_three_sorts(edit rng, 4) } else { [] }
  unit = if pairs.is_empty() { 1 } else { page_size }
  var mirror = Mirror.new(1 << (scale + 9 + rng.below(4)), page_size, 4, pairs)

  // With few doublings, many holes are a little too small or have a little to spare.
  doublings = 1 + rng.below(4)
  var freed_count = 0
  for step in 0..500 {
    if not mirror.live.is_empty() and rng.below(10) < (if step / 100 % 2 == 1 { 6 } else { 2 }) {
      mirror.free(rng.below(mirror.live.size))
      freed_count += 1
      continue
    }

    // Larger alignments come into use as the holes build up.
    alignment = 1 << rng.below(1 + (scale + 3) * step / 500)
    size = spread_size(edit rng, scale, scale + doublings).round_up(unit)
    mirror.allocate(rng.below(4), size, alignment)
  }

  expect mirror.reached.small_hole == mirror.live.size + freed_count
}

test "the model of ranges tells a small hole from a large one" {
  // A request for 320 bytes takes the last of these holes. A sixteenth of it is 20 bytes.
  cases: List<(List<Int>, Bool)> = [
    ([330, 350], true),
    ([330, 351], false),
    ([300, 330, 351], false),
    ([301, 330, 351], true),
    ([301, 330, 340, 361], true),
    ([301, 330, 340, 362], false),
  ]

  (holes, is_small) = each(cases)
  var model = RangeModel.new(holes.sum() + holes.size, 1, []), start = 0, end = 0
  for hole in holes {
    model.add(Placed { kind: 0, offset: end + hole, size: 1 })
    (start, end) = (end, end + hole + 1)
  }

  expect model.is_in_small_hole(Placed { kind: 0, offset: start, size: 320 }, 1) == is_small
}

test "the model of ranges agrees with the model of bytes" (seed: u32) {
  var rng = random.new(seed)
  (size, page_size, pairs) = (rng.below(200), 1 << rng.below(8), pairs_of_three_sorts(edit rng, 4))
  var ranges = RangeModel.new(size, page_size, pairs), bytes = Model { size, page_size, pairs }
  for _ in 0..80 {
    block = Placed { kind: rng.below(4), offset: rng.below(size + 1), size: 1 + rng.below(9) }
    alignment = 1 << rng.below(3)
    expect ranges.largest_fit(block.kind, alignment) == bytes.largest_fit(block.kind, alignment)
    expect ranges.padding_for(block.kind) == bytes.padding_for(block.kind)
    expect ranges.padding() == bytes.padding()
    expect ranges.is_legal(block, alignment) == bytes.is_legal(block, alignment)
    if bytes.is_legal(block, alignment) {
      ranges.add(block)
      bytes.blocks.push(block)
    }
  }
}
