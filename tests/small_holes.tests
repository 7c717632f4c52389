// A request takes a small hole that fits, and leaves the large one for a later picture.

import pagefence { Allocator, Block }
import ./video { buffer, picture, three_kinds }

// Fills the first two of eight pages with buffers, and then frees those at the given offsets.
fn with_holes(sizes: [Int], freed_offsets: [Int], alignment: Int = 1) -> Allocator {
  var memory = Allocator.new(8192, 1024, three_kinds())
  blocks = sizes.map(size => memory.allocate(buffer, size, alignment))
  for offset in freed_offsets {
    memory.free(blocks.first_where(block => block.offset == offset) else panic("no block is there"))
  }

  memory
}

const three_of_256 = [16, 256, 240, 256, 16, 256, 1008]

test "the aligned hole is used among others of its size, whatever came before" {
  freed_offsets = each(
    [16, 512, 784],
    [16, 784, 512],
    [512, 16, 784],
    [512, 784, 16],
    [784, 16, 512],
    [784, 512, 16],
  )

  var memory = with_holes(three_of_256, freed_offsets, alignment: each(1, 16))
  expect memory.allocate(buffer, 256, 256).offset == 512
  expect memory.allocate(picture, 6144).offset == 2048
}

test "the large hole is cut once no small one has an aligned position" {
  var memory = with_holes(three_of_256, [16, 512, 784])
  expect memory.allocate(buffer, 256, 256).offset == 512
  expect memory.allocate(buffer, 256, 256).offset == 2048
  expect memory.allocate(picture, 6144) fails :no_room
}

test "holes of one size are told apart by their room" {
  // At an alignment of 256, the rooms are 80, 320 and 144.
  var memory = with_holes([16, 320, 176, 320, 16, 320, 880], [16, 512, 848])
  expect memory.allocate(buffer, 256, 256).offset == 512
  expect memory.allocate(picture, 6144).offset == 2048
}

test "all 625 aligned holes are found among 10,000 of their size" {
  var memory = Allocator.new(5_898_240, 65_536, three_kinds())
  blocks = List.filled_by(20_000, at => memory.allocate(buffer, if at % 2 == 0 { 256 } else { 16 }))
  for block in blocks {
    if block.size == 256 { memory.free(block) }
  }

  offsets = List.filled_by(625, _ => memory.allocate(buffer, 256, 256).offset)
  expect offsets.sorted() == List.filled_by(625, at => at * 4352)
  expect memory.allocate(picture, 3_145_728, 4096).offset == 2_752_512
}

test "a request stops looking for a hole that needs no padding after four that need some" {
  (hole_count, offset) = each((3, 1_047_552), (4, 1024))
  var memory = Allocator.new(1 << 20, 1024, three_kinds()), fillers = List<Block>()
  _ = memory.allocate(buffer, 100)
  for size in [2048, 3072, 4096, 5120].first_items(hole_count) {
    fillers.push(memory.allocate(buffer, size))
    _ = memory.allocate(buffer, 1024)
  }

  for filler in fillers { memory.free(filler) }
  expect memory.allocate(picture, 1024).offset == offset
}
