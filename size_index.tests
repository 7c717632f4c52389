import random

const max_size = 1 << 56

// An index, and the size that each id is filed under.
type Filing { index: SizeIndex, sizes: List<Size> }

fn Filing.new(count: Int) -> Filing {
  Filing { index: SizeIndex.new(count), sizes: List.filled(count, 0) }
}

fn Filing.set(edit self, id: Int, size: Size) {
  @index.move(u32(id), @sizes[id], size)
  @sizes[id] = size
}

fn Filing.find(edit self, size: Size, accepts: fn(u32) -> Bool) -> u32? {
  @index.search(
    size,
    1,
    id => @sizes[id],
    id => if @sizes[id] >= size and accepts(id) { :good } else { :unfit },
  )
}

fn Filing.find_any(edit self, size: Size) -> u32? { @find(size, _ => true) }

test "bins rise with the size, one at a time from 16 up, and all fit in the bitmap" {
  for size in 2..=16 { expect bin_of(size) > bin_of(size - 1) }
  for size in 17..5000 { expect 0 <= bin_of(size) - bin_of(size - 1) <= 1 }
  for exponent in 5..=56 {
    expect bin_of(1 << exponent) == bin_of((1 << exponent) - 1) + 1
  }

  expect bin_of(max_size) + 1 < bitmap_words * 64
}

test "the smallest bin that's large enough is offered first" {
  var filing = Filing.new(4)
  for id, size in [max_size, 100, 5000, 1 << 30] { filing.set(id, size) }
  expect filing.find_any(1) == 1 and filing.find_any(101) == 2 and filing.find_any(max_size) == 0
  expect filing.find(101, id => id != 2) == 3
  expect filing.find(1, _ => false) is none
}

test "the last entry of a ring takes the place of any that leaves" {
  count = each(1..5)
  leaver = each(0..count)
  var filing = Filing.new(count), expected = List.filled_by(count, id => u32(id))
  for id in 0..count { filing.set(id, 100) }
  filing.set(leaver, 0)
  expected.swap_remove(leaver)

  var slot = Slot(bin_of(100))
  for next in expected.map(id => slot_of(id)) + [Slot(bin_of(100))] {
    expect filing.index.links[slot].after == next and filing.index.links[next].before == slot
    slot = next
  }
}

test "the one entry that's large enough is found in a crowded bin" {
  var filing = Filing.new(1000)
  for id in 0..1000 {
    filing.set(id, if id == 500 { 4200 } else { 4096 + id % 100 })
  }

  expect filing.find_any(4200) == 500 and filing.find_any(4201) is none

  for id in 0..1000 {
    if id != 99 { filing.set(id, 0) }
  }

  expect filing.find_any(4195) == 99 and filing.find_any(4196) is none
}

test "it agrees with a plain list of sizes" (seed: u32) {
  var rng = random.new(seed), filing = Filing.new(40)

  // The sizes either crowd into a few bins, or are spread over all of them.
  is_crowded = rng.below(2) == 0
  for _ in 0..400 {
    size = if is_crowded { 1024 + rng.below(150) } else { 1 + rng.below(1 << rng.below(57)) }
    filing.set(rng.below(40), if rng.below(3) == 0 { 0 } else { size })

    largest = filing.sizes.max() else 0
    for wanted in [1, size, max(largest, 1), largest + 1] {
      found = filing.find_any(wanted)
      expect (found is not none) == (wanted <= largest)
      if found is some(chosen) { expect filing.sizes[chosen] >= wanted }
    }

    expect filing.index.heap_count == filing.index.heaps.count(heap => heap.entries.size > 0)
    for heap in filing.index.heaps {
      for at in 1..heap.entries.size {
        expect heap.entries[at].size <= heap.entries[(at - 1) / 2].size
      }
    }
  }
}
