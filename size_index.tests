import random

const max_size = 1 << 56

fn SizeIndex.find_any(edit self, size: Size) -> u32? { @find(size, _ => true) }

test "bins rise one at a time with the size, and all fit in the bitmap" {
  for size in 1..5000 { expect 0 <= bin_of(size) - bin_of(size - 1) <= 1 }
  for exponent in 0..=56 {
    expect bin_of(1 << exponent) == bin_of((1 << exponent) - 1) + 1
  }

  expect bin_of(max_size) + 1 < bitmap_words * 64
}

test "the smallest bin that's large enough is offered first" {
  var index = SizeIndex.new(max_size)
  for id, size in [max_size, 100, 5000, 1 << 30] { index.set(u32(id), size) }
  expect index.find_any(1) == 1 and index.find_any(101) == 2 and index.find_any(max_size) == 0
  expect index.find(101, id => id != 2) == 3
  expect index.find(1, _ => false) is none
}

test "the one entry that's large enough is found in a crowded bin" {
  var index = SizeIndex.new(8192)
  for id in 0..1000 {
    index.set(u32(id), if id == 500 { 4200 } else { 4096 + id % 100 })
  }

  expect index.find_any(4200) == 500 and index.find_any(4201) is none

  for id in 0..1000 {
    if id != 99 { index.set(u32(id), 0) }
  }

  expect index.find_any(4195) == 99 and index.find_any(4196) is none
  expect index.bins[bin_of(4096)].peak <= small_bin
}

test "it agrees with a plain list of sizes" (seed: u32) {
  var rng = random.new(seed), index = SizeIndex.new(max_size), sizes = List.filled(40, 0)

  // The sizes either crowd into a few bins, or are spread over all of them.
  is_crowded = rng.below(2) == 0
  for _ in 0..400 {
    id = rng.below(sizes.size)
    size = if is_crowded { 1024 + rng.below(150) } else { 1 + rng.below(1 << rng.below(57)) }
    sizes[id] = if rng.below(3) == 0 { 0 } else { size }
    index.set(u32(id), sizes[id])

    largest = sizes.max() else 0
    for wanted in [1, size, max(largest, 1), largest + 1] {
      found = index.find_any(wanted)
      expect (found is not none) == (wanted <= largest)
      if found is some(chosen) { expect sizes[chosen] >= wanted }
    }

    for bin in index.bins {
      if not bin.is_heap { continue }
      for at in 1..bin.entries.size {
        expect bin.entries[at].size <= bin.entries[(at - 1) / 2].size
      }
    }
  }
}
